#!/bin/sh
# Tests that orders which are left out don't use up the memory of the built program, $PROGRAM.
set -eu

if ! env time -f %M true 2> /dev/null; then
  echo "this needs GNU time" > "$SKIP_FILE"
  exit 0
fi

# The steel of examples/yard.json, with this number in its name.
steel() {
  echo '{"name": "steel'"$1"'", "kingpin": "90mm", "tail_m": 12.6, "axles_m": [8.2, 9.5, 10.8],
    "tare": {"mass_kg": 7000, "at_m": 6.8, "height_m": 1.0},
    "load": {"mass_kg": 25000, "at_m": 5.4, "height_m": 1.6},
    "hitch": {"kind": "drawbar", "size": "50mm", "at_m": 12.2}}'
}

# Its single, which can't carry the steel, with this number in its name and added to its tare.
single() {
  echo '{"name": "single'"$1"'", "max_load_kg": 9000, "eye": "50mm", "axles_m": [2.8],
    "tare": {"mass_kg": '$((1500 + $1))', "at_m": 2.5, "height_m": 0.8},
    "hitch": {"kind": "fifth_wheel", "size": "90mm", "at_m": 2.75}}'
}

# Prints this many of a vehicle, with commas between them.
several() {
  for number in $(seq "$1"); do
    [ "$number" = 1 ] || echo ,
    "$2" "$number"
  done
}

cat > study.json <<END
{"grip": 0.8,
  "truck": {"drive_axles_m": [4.6, 5.95], "tare": {"mass_kg": 10500, "at_m": 2.4, "height_m": 1.1},
    "hitch": {"kind": "fifth_wheel", "size": "90mm", "at_m": 5.1}},
  "dollies": [$(several 20 single)],
  "trailers": [$(several 5 steel)]}
END

# That makes nearly 14 million orders.
code=0
env time -q -f %M -o peak_kb "$PROGRAM" compare study.json > out || code=$?
echo 'Every order overloads a dolly.' | diff - out
[ "$code" = 1 ] || { echo "expected exit code 1, but got $code"; exit 1; }
[ "$(cat peak_kb)" -lt 97000 ] || { echo "expected under 100 MB, but used $(cat peak_kb) KB"; exit 1; }
