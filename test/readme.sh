#!/bin/sh
# Runs each example in README.md as it's shown. All that it prints has to be shown there too.
. "$(dirname "$0")/helpers.sh"

project=$(dirname "$0")/..
cp -R "$project/examples" .
sed -n 's/^    //p' "$project/README.md" > shown
sed -n 's|^out/styleclean ||p' shown > commands
[ -s commands ]

while read -r arguments; do
  run "$arguments" 0
  if grep -h . "$stdout" "$stderr" | grep -vxFf shown; then
    fail "$arguments: README.md doesn't show those lines"
  fi
done < commands
