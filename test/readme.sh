#!/bin/sh
# Builds each program in README.md as an importer would, and checks that it prints just what's shown
# under it.
set -eu
package=$PWD
folder=$(mktemp -d)
trap 'rm -rf "$folder"' EXIT

# Writes the first program to 1.stet and the output that's shown under it to 1.text, and so on.
awk -v folder="$folder" '
  /^```stet$/ { file = folder "/" ++count ".stet"; next }
  /^```text$/ { file = folder "/" count ".text"; next }
  /^```/ { file = "" }
  file { print > file }
' README.md

stet new "$folder/game" tool empty
cd "$folder/game"
stet add "$package" game/ticks
echo '  may use Random' >> package.stet

for program in "$folder"/*.stet; do
  cp "$program" src/main.stet
  stet build
  tmp/main > printed
  diff "${program%.stet}.text" printed
done
