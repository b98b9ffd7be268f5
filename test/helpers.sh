# What the scripts share. Each starts in an empty folder, with the built program in $PROGRAM.
set -eu

# These files have what the latest run printed.
readonly stdout="$PWD/stdout" stderr="$PWD/stderr"

fail() {
  echo "$1"
  exit 1
}

# Prints the smallest sheet.
body_sheet() {
  printf '[paragraph Body]\nfont = Garamond\nsize = 10\nweight = regular\ncolor = #000\n'
}

# run ARGUMENTS EXIT_CODE
# A shell reads the arguments, so they can have redirections.
run() {
  code=0
  sh -c "\"\$0\" $1" "$PROGRAM" > "$stdout" 2> "$stderr" || code=$?
  [ "$code" = "$2" ] || fail "$1: it exited with $code, and not $2: $(cat "$stderr")"
}

# expect_refusal ARGUMENTS MESSAGE
expect_refusal() {
  run "$1" 2
  expect_text "$stderr" "$2"
}

# expect_text FILE TEXT
expect_text() {
  grep -qF -- "$2" "$1" || fail "expected '$2' in $1, but got: $(cat "$1")"
}
