#!/bin/sh
# Runs 10 MB printouts through the built demo, with and without their last bracket.
set -eu

mkdir -p tmp
work=$(mktemp -d tmp/large.XXXXXX)
trap 'rm -rf "$work"' EXIT
stet build demo/main.stet -o "$work/demo" >/dev/null

# Prints $2 on each of $1 lines.
repeat() { yes "$2" | head -n "$1"; }

# Checks how many of the lines that the demo prints for the input match $2.
expect_lines() {
  "$work/demo" <"$work/input" >"$work/output"
  found=$(grep -c -- "$2" "$work/output" || true)
  if [ "$found" != "$1" ]; then
    echo "expected $1 lines that match '$2', and found $found" >&2
    exit 1
  fi
}

order='Order(id=7, to=L"Smith, Jo]", items=[Item(sku=a, n=2)], owner=<User 0x1f>),'
{ echo '['; repeat 132000 "$order"; } >"$work/input"
expect_lines 132000 '^    to=L"Smith, Jo]"$'
expect_lines 1 'cut off'

echo ']' >>"$work/input"
expect_lines 0 '//'

# Color changes nothing, however many codes there are.
colored=$(printf '\033[1;35mOrder\033[0m(\033[33mid\033[0m=1\033[0m2, to=\033[32m"a]"\033[0m),')
{ echo '['; repeat 170000 "$colored"; echo ']'; } >"$work/input"
expect_lines 170000 '^  Order(id=12, to="a]")$'

# Every level of a deep printout is marked, and so is its last value.
{ repeat 500000 'Node(id=7, next=' | tr -d '\n'; printf 1; } >"$work/input"
expect_lines 500001 'cut off'
