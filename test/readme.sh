#!/bin/sh
# Runs README.md's release check, with the package's own name in its import. slow/readme.sh passes
# `added`, to run it unchanged in a new project.
set -eu

package=$PWD
if [ "${1-}" = added ]; then
  work=$(mktemp -d)
else
  mkdir -p tmp
  work=$(mktemp -d "$package/tmp/readme_XXXXXX")
fi
trap 'rm -rf "$work"' EXIT

# Prints the nth block of code under the heading.
block() {
  awk -v wanted="$1" '
    /^## / { here = ($0 == "## Checking a release") }
    here && /^```/ { fences++; next }
    here && fences == 2 * wanted - 1
  ' "$package/README.md"
}

# Checks the exit code and the output for a new version.
expect() {
  echo "$1" >new.schema
  code=0
  ./check old.schema new.schema >printed || code=$?
  if [ "$code" != "$2" ] || [ "$(cat printed)" != "$3" ]; then
    echo "for $1, it exited with $code and printed:"
    cat printed
    exit 1
  fi
}

cd "$work"
if [ "${1-}" = added ]; then
  stet new . tool empty --name release_check
  stet add "$package" vendor/schemanote
  block 1 >src/main.stet
  stet needs --fix
  stet build src/main.stet -o check
else
  block 1 | sed 's|^import vendor/|import |' >main.stet
  stet build main.stet --dev -o check
fi

echo 'record A { 1 id: u32; 2 note: text?; }' >old.schema
expect 'record A { 1 id: u64; }' 1 "$(block 2)"
expect 'record A { 1 id: u64; reserved 2; }' 0 "$(block 2 | head -n 1)"
expect 'record A { 1 id: u32; reserved 2; }' 0 ''
expect '' 1 'old.schema:1:8: the new version has no type for `A`, which hurts old data'
expect 'record A { 1 id: u33; }' 1 ''
