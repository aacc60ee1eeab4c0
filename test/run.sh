#!/bin/sh
# Tests the output and exit codes of the built program, $PROGRAM. It runs in an empty folder.
set -eu

# Runs a command, saves what it prints in the files out and err, and checks its exit code.
expect_exit() {
  expected_code=$1
  shift
  code=0
  "$@" > out 2> err || code=$?
  if [ "$code" != "$expected_code" ]; then
    echo "$*: expected exit code $expected_code, but got $code: $(cat err)"
    exit 1
  fi
}

expect_text() {
  grep -qF -- "$2" "$1" || { echo "expected '$2' in $1, but got: $(cat "$1")"; exit 1; }
}

printf 'wall 5\nshrink 12\n0 30\n80 40\n' > cup.txt
expect_exit 0 "$PROGRAM" cup.txt cup.svg
expect_text out '80.0 mm tall'
expect_text cup.svg '</svg>'

# Each example makes a picture, and the same one every time.
for drawing in "$(dirname "$0")"/../examples/*.txt; do
  expect_exit 0 "$PROGRAM" "$drawing" first.svg
  expect_exit 0 "$PROGRAM" "$drawing" second.svg
  cmp first.svg second.svg
done

# A browser shows nothing of an SVG file that isn't well-formed XML.
if command -v python3 > /dev/null; then
  printf 'name <Tom & "Ann">\n' | cat - cup.txt > odd.txt
  expect_exit 0 "$PROGRAM" odd.txt odd.svg
  python3 -c 'import sys, xml.dom.minidom as xml; list(map(xml.parse, sys.argv[1:]))' ./*.svg
fi

printf 'wall thick\n' > wrong.txt
expect_exit 1 "$PROGRAM" wrong.txt wrong.svg
expect_text err 'line 1: wall must be a number'
[ ! -e wrong.svg ]

expect_exit 2 "$PROGRAM" cup.txt no-folder/cup.svg

expect_exit 2 "$PROGRAM" missing cup.svg
expect_text err 'no such file or folder'

expect_exit 0 "$PROGRAM" --help
expect_text out usage
