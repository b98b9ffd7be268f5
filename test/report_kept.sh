#!/bin/sh
# Wherever --out and standard error lead, a run keeps both the copy and the report, or saves nothing.
. "$(dirname "$0")/helpers.sh"

body_sheet > house
echo a > ad
cleaned='<para Body>a'
report='Overrides: 0 before, 0 after.'
refusal='styleclean: --out would overwrite the report'
ln -s log link
ln -s /dev/stderr stream-link

# expect_log MORE_ARGUMENTS EXIT_CODE LINE...
# The file named log has to be left with just those lines.
expect_log() {
  ending=$1 expected_code=$2
  shift 2
  echo earlier > log
  ln -f log hard-link
  run "-s house ad $ending" "$expected_code"
  if [ -s "$stdout" ] || ! printf '%s\n' "$@" | cmp -s - log; then
    fail "$ending: it left: $(cat log "$stdout")"
  fi
}

for name in log ./log "$PWD/log" link hard-link; do
  expect_log "-o '$name' 2> log" 2 "$refusal"
  expect_log "-o '$name' 2>> log" 2 earlier "$refusal"
  expect_log "-o '$name' > log 2>&1" 2 "$refusal"
  expect_log "-o log 2> '$name'" 2 "$refusal"
  cmp log hard-link
done

# A stream is written in order, and isn't replaced.
for name in /dev/stdout /dev/stderr /dev/fd/1 /dev/fd/2 stream-link; do
  expect_log "-o $name > log 2>&1" 0 "$cleaned" "$report"
  expect_log "-o $name 2>&1 | cat > log" 0 "$cleaned" "$report"
done

expect_log '> log 2>&1' 0 "$cleaned" "$report"
expect_log '2>&1 | cat > log' 0 "$cleaned" "$report"

expect_log '-o /dev/null 2> log' 0 "$report"
expect_log '-o /dev/null 2> /dev/null' 0 earlier
expect_log '-o log 2> /dev/null' 0 "$cleaned"
expect_log '-o saved 2> log' 0 "$report"
echo "$cleaned" | cmp - saved
