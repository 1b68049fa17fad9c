#!/bin/sh
# Runs each example in README.md as a new user would, and compares what it prints with the text
# that follows it there.
set -eu

package=$(cd "$(dirname "$0")/.." && pwd)
project=$(mktemp -d)
trap 'rm -rf "$project"' EXIT
cd "$project"

stet new . tool empty >/dev/null
stet add "$package" you/treefold >/dev/null
awk '
  /^```stet$/ { count += 1; file = count ".example"; next }
  /^```text$/ { file = count ".expected"; next }
  /^```$/ { file = "" }
  file != "" { print >file }
' "$package/README.md"

for example in *.example; do
  cp "$example" src/main.stet
  stet run >printed
  diff "${example%.example}.expected" printed
done
