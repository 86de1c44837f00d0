#!/bin/sh
# Tests the output and exit codes of the built program, $PROGRAM. It runs in an empty folder.
set -eu

# Runs a command, saves what it prints in the files out and err, and checks its exit code.
expect_exit() {
  expected_code=$1
  shift
  code=0
  "$@" > out 2> err || code=$?
  if [ "$code" != "$expected_code" ]; then
    echo "$*: expected exit code $expected_code, but got $code: $(cat err)"
    exit 1
  fi
}

expect_text() {
  grep -qF -- "$2" "$1" || { echo "expected '$2' in $1, but got: $(cat "$1")"; exit 1; }
}

here=$(dirname "$0")
triple=$here/../examples/triple.json

expect_exit 0 "$PROGRAM" compare "$triple"
diff "$here/triple.out" out

expect_exit 1 "$PROGRAM" run "$triple" --order steel,hay,cattle --speed 100 --move swerve
expect_text out 'FAILED: cattle lifts a wheel at 3.05 s.'

# Only the lead trailer takes the tanker's small kingpin, and the hay has no hitch, so it goes last.
expect_exit 0 "$PROGRAM" compare "$here/../examples/quad.json"
expect_text out 'Showing 2 of 2 orders'

# The order that's suggested for the yard can be given to run as it's spelled.
yard=$here/../examples/yard.json
expect_exit 0 "$PROGRAM" compare "$yard" --top 3
expect_text out 'Suggested: cattle,long+hay,tri+steel at up to 80 km/h'
expect_text out 'Left out 16 orders that overload a dolly.'
expect_exit 0 "$PROGRAM" run "$yard" --order cattle,long+hay,tri+steel --speed 80
expect_exit 2 "$PROGRAM" run "$yard" --order cattle,long+hay,single+steel --speed 80
expect_text err 'dolly single carries 12779 kg under steel, which is over its limit of 9000 kg'

# Its dollies may be left out. The single is first in the file, but can't carry the steel.
expect_exit 0 "$PROGRAM" run "$yard" --order cattle,hay,steel --speed 70
expect_text out 'cattle,single+hay,long+steel: lane-change at 70 km/h'
expect_exit 0 "$PROGRAM" run "$yard" --order cattle,steel,tri+hay --speed 70
expect_text out 'cattle,long+steel,tri+hay: lane-change at 70 km/h'
expect_exit 0 "$PROGRAM" run "$yard" --order cattle,steel,hay --speed 70
expect_text out 'cattle,long+steel,single+hay: lane-change at 70 km/h'

# The longest move, at the slowest speed.
sed 's/\[125, 0\]/[5000, 0]/' "$triple" > long.json
expect_exit 0 "$PROGRAM" run long.json --order cattle,hay,steel --speed 10 --move kangaroo
expect_text out 'Passed.'

expect_exit 2 "$PROGRAM" run missing --order a --speed 80
expect_text err 'no such file or folder'

if [ -w /dev/full ]; then
  expect_exit 3 sh -c '"$0" compare "$1" --move flick > /dev/full' "$PROGRAM" "$triple"
  expect_text err 'the output is incomplete'
fi

expect_exit 0 "$PROGRAM" --help
expect_text out usage
expect_exit 0 "$PROGRAM" run --help
expect_text out 'or a,b to be given a dolly'
