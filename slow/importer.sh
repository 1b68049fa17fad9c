#!/bin/sh
# Releases and runs each program that has operations of its own, as a project that imports the
# package. Such a project proves the package's claims again at its own types, and a proof that
# passes here can still fail there. Each program is copied alone, so it has to be one file.
set -eu

package=$(cd "$(dirname "$0")/.." && pwd)
project=$(mktemp -d)
trap 'rm -rf "$project"' EXIT
cd "$project"

stet new . tool empty >/dev/null
stet add "$package" you/treefold >/dev/null
rm -f src/main.tests
for program in "$package"/test/importer_*.stet "$package/demo/main.stet"; do
  sed 's|^import treefold|import you/treefold|' "$program" >src/main.stet
  stet release
  out/main
done

# The same lawful operations, with a faster member that ignores its operation, have to be refused.
awk '
  /^import parallel/ { print "import you/treefold/cell { AsIs }" }
  /^  fn apply\(/ { print "  fn apply_packed(self, _: AsIs<Gap>, value: Text) -> Text { value }" }
  { print }
' src/main.stet >wrong && mv wrong src/main.stet
stet check --fix
if stet prove >said 2>&1 || ! grep -q 'algebra.stet:[0-9]*: not proved' said; then
  cat said
  echo "a wrong apply_packed wasn't refused" >&2
  exit 1
fi

echo "importer: passed"
