#!/bin/sh
# Releases a new program that adds the package as README.md says. Its code is the file that's named,
# or else README.md's first example. A caller's release proves the package's claims afresh, and can
# fail where `stet prove` passes in this project.
set -eu

package=$(pwd)
caller=$(mktemp -d)
trap 'rm -rf "$caller"' EXIT
cd "$caller"

first_block() {
  awk -v fence='```'"$1" '$0 == fence { found = 1; next } found && /^```/ { exit } found' \
    "$package/README.md"
}

stet new . tool empty
stet add "$package" local/dither
if [ $# -gt 0 ]; then
  sed 's|^import dither|import local/dither|' "$package/$1"
else
  first_block stet
fi > src/main.stet

stet release

# README.md's example must also print the chart that's shown under it.
if [ $# -eq 0 ]; then
  out/main > printed.txt
  first_block text | diff - printed.txt
fi
