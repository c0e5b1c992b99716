#!/bin/sh
# Tests the output and exit codes of the built program, $PROGRAM. It runs in an empty folder.
set -eu

# Runs a command, saves what it prints in the files out and err, and checks its exit code.
expect_exit() {
  expected_code=$1
  shift
  code=0
  "$@" > out 2> err || code=$?
  if [ "$code" != "$expected_code" ]; then
    echo "$*: expected exit code $expected_code, but got $code: $(cat err)"
    exit 1
  fi
}

expect_text() {
  grep -qF -- "$2" "$1" || { echo "expected '$2' in $1, but got: $(cat "$1")"; exit 1; }
}

mkdir north
printf 'stop_id,stop_lat,stop_lon\nA,0,0\nB,0,0.01\n' > north/stops.txt
printf 'route_id,service_id,trip_id\n1,daily,t\n' > north/trips.txt
printf 'service_id,date,exception_type\ndaily,20270104,1\n' > north/calendar_dates.txt
cat > north/stop_times.txt <<END
trip_id,stop_sequence,stop_id,arrival_time,departure_time
t,1,A,08:00:00,08:00:00
t,2,B,08:03:00,08:03:00
END
expect_exit 0 "$PROGRAM" north
expect_text out 'north: no findings in 1 trip'

# A link that leads nowhere isn't taken for a file that the feed doesn't have.
ln -s gone north/vehicle_assignments.txt
expect_exit 2 "$PROGRAM" north
expect_text err 'vehicle_assignments.txt is a link to a missing file'

# The example in README.md.
project=$(dirname "$0")/..
cp -R "$project/example" example
expect_exit 1 "$PROGRAM" example
diff "$project/test/example.out" out

# And its listing, accepting, checking again and checking one route.
expect_exit 1 "$PROGRAM" --list example
head -3 out > known.csv
sed 's/^/    /' out > shown
expect_exit 1 "$PROGRAM" --accept known.csv example
expect_text out 'Note: 2 accepted faults not shown'
sed 's/^./    &/' out >> shown
expect_exit 1 "$PROGRAM" --route 2 example
expect_text out 'in 1 trip on route 2'
sed 's/^./    &/' out >> shown
if grep -vxFf "$project/README.md" shown; then
  echo "README.md doesn't show those lines"
  exit 1
fi

expect_exit 2 "$PROGRAM" missing
expect_text err 'no such folder'

expect_exit 0 "$PROGRAM" --help
expect_text out usage
