#!/bin/sh
# Tests the output and exit codes of the built program, $PROGRAM. It runs in an empty folder.
set -eu

# Runs a command, saves what it prints in the files out and err, and checks its exit code.
expect_exit() {
  expected_code=$1
  shift
  code=0
  "$@" > out 2> err || code=$?
  if [ "$code" != "$expected_code" ]; then
    echo "$*: expected exit code $expected_code, but got $code: $(cat err)"
    exit 1
  fi
}

expect_text() {
  grep -qF -- "$2" "$1" || { echo "expected '$2' in $1, but got: $(cat "$1")"; exit 1; }
}

printf 'wall 5\nshrink 12\n0 30\n80 40\n' > cup.txt
expect_exit 0 "$PROGRAM" cup.txt cup.svg
expect_text out '80.0 mm tall'
expect_text cup.svg '</svg>'

# Each example makes a picture, and the same one every time.
for drawing in "$(dirname "$0")"/../examples/*.txt; do
  expect_exit 0 "$PROGRAM" "$drawing" first.svg
  expect_exit 0 "$PROGRAM" "$drawing" second.svg
  cmp first.svg second.svg
done

# A browser shows nothing of an SVG file that isn't well-formed XML.
if command -v python3 > /dev/null; then
  printf 'name <Tom & "Ann">\n' | cat - cup.txt > odd.txt
  expect_exit 0 "$PROGRAM" odd.txt odd.svg
  python3 -c 'import sys, xml.dom.minidom as xml; list(map(xml.parse, sys.argv[1:]))' ./*.svg
fi

printf 'wall thick\n' > wrong.txt
expect_exit 1 "$PROGRAM" wrong.txt wrong.svg
expect_text err 'line 1: wall must be a number'
[ ! -e wrong.svg ]

# A file that isn't a picture is spared, even by way of a link or a descriptor.
echo notes > notes
ln -s notes link
for name in notes link /dev/fd/3; do
  expect_exit 2 "$PROGRAM" cup.txt "$name" 3>> notes
  expect_text err "$name is not a picture, so it was left alone"
  [ "$(cat notes)" = notes ]
done

# So is one that turns up during the run. The drawing comes through a pipe, to hold the run up.
mkfifo pipe
timeout 20 sh -c '{ echo notes > late; cat cup.txt; } > pipe' &
expect_exit 2 "$PROGRAM" pipe late
wait
[ "$(cat late)" = notes ]

# Devices and streams still take the picture, and a named pipe is refused without being read.
expect_exit 0 "$PROGRAM" cup.txt /dev/null
"$PROGRAM" cup.txt /dev/stdout | cat > piped
expect_text piped '</svg>'
"$PROGRAM" cup.txt /dev/stdout >> notes
expect_text notes '</svg>'
[ "$(head -n 1 notes)" = notes ]
expect_exit 2 timeout 20 "$PROGRAM" cup.txt pipe
expect_text err "it's a pipe"

expect_exit 2 "$PROGRAM" cup.txt no-folder/cup.svg

expect_exit 2 "$PROGRAM" missing cup.svg
expect_text err 'no such file or folder'

expect_exit 0 "$PROGRAM" --help
expect_text out usage
