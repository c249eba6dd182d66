#!/bin/sh
# Runs README.md's two programs, with the package's own name in their imports. slow/readme.sh passes
# `added`, to run them unchanged in a new project, by README.md's own commands.
set -eu

package=$PWD
mode=${1-}
if [ "$mode" = added ]; then
  work=$(mktemp -d)
else
  mkdir -p tmp
  work=$(mktemp -d "$package/tmp/readme_XXXXXX")
fi
trap 'rm -rf "$work"' EXIT

# Prints the nth block of code under a heading.
block() {
  awk -v heading="## $1" -v wanted="$2" '
    /^## / { here = ($0 == heading) }
    here && /^```/ { fences++; next }
    here && fences == 2 * wanted - 1
  ' "$package/README.md"
}

first_program() { block 'A first program' "$1"; }
release_check() { block 'Checking a release' "$1"; }

# Saves its input as the project's program.
save_program() {
  if [ "$mode" = added ]; then cat; else sed 's|^import vendor/|import |'; fi >src/main.stet
}

# Runs some of README.md's commands, and checks their exit code and their output. Inside the
# package, `stet needs` would edit the package's own limits, so it's left out.
expect_run() {
  commands=$1
  if [ "$mode" != added ]; then commands=$(echo "$1" | grep -v '^stet needs'); fi
  code=0
  sh -ec "$commands" >output || code=$?
  sed '/^package.stet:/d' output >printed # `stet needs` says what it changed.
  if [ "$code" != "$2" ] || [ -z "$3" ] || [ "$(cat printed)" != "$3" ]; then
    echo "$commands exited with $code and printed:"
    cat output
    exit 1
  fi
}

# Checks the exit code and the output for a new version.
expect() {
  echo "$1" >new.schema
  code=0
  ./check old.schema new.schema >printed || code=$?
  if [ "$code" != "$2" ] || [ "$(cat printed)" != "$3" ]; then
    echo "for $1, it exited with $code and printed:"
    cat printed
    exit 1
  fi
}

# Writes a record that has that many fields of a type, each on a line of its own.
record_of() {
  echo 'record A {'
  seq "$1" | sed "s/.*/& f&: $2;/"
  echo '}'
}

# Lists the mistakes in such a record, in new.schema, if its fields' type is `Nope`.
unknown_types() {
  seq "$1" | awk '{
    printf "new.schema:%d:%d: nothing named `Nope` is in scope\n", $1 + 1, 5 + 2 * length($1)
  }'
}

# Checks that two files give exit code 1, no output, and the file `wanted` on standard error.
expect_refusal() {
  code=0
  ./check "$1" "$2" >printed 2>errors || code=$?
  if [ "$code" != 1 ] || [ -s printed ] || ! cmp -s wanted errors; then
    echo "for $1 and $2, it exited with $code and printed:"
    head -n 5 printed errors
    exit 1
  fi
}

cd "$work"
if [ "$mode" = added ]; then
  ln -s "$package" schemanote
  eval "$(first_program 1)"
else
  mkdir src
fi

first_program 2 | save_program
expect_run "$(first_program 3)" 0 "$(first_program 4)"

release_check 1 | save_program
expect_run "$(release_check 2)" 1 "$(release_check 3)"

if [ "$mode" = added ]; then
  stet build src/main.stet -o check
else
  stet build src/main.stet --dev -o check
fi

echo 'record A { 1 id: u32; 2 note: text?; }' >old.schema
expect 'record A { 1 id: u64; }' 1 "$(release_check 3)"
expect 'record A { 1 id: u64; reserved 2; }' 0 "$(release_check 3 | head -n 1)"
expect 'record A { 1 id: u32; reserved 2; }' 0 ''
expect '' 1 'old.schema:1:8: the new version has no type for `A`, which hurts old data'
expect 'record A { 1 id: u33; }' 1 ''

# Every mistake of a refused schema is on a line of its own, whichever version it is.
echo 'record A { 1 id: u32; }' >old.schema
for count in 30 5000; do
  record_of "$count" Nope >new.schema
  unknown_types "$count" >wanted
  expect_refusal old.schema new.schema
  expect_refusal new.schema old.schema
done

# If both are refused, only the first is reported.
record_of 1 Other >old.schema
expect_refusal new.schema old.schema

# A long mistake is printed whole.
long=$(seq 2000 | tr -d '\n')x
echo "record A { 1 a: u8 = $long; }" >old.schema
echo "old.schema:1:22: \`$long\` isn't a number" >wanted
expect_refusal old.schema new.schema
