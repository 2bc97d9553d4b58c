#!/bin/sh
# Tests the output and exit codes of the built program, $PROGRAM. It runs in an empty folder.
set -eu

# Runs a command, saves what it prints in the files out and err, and checks its exit code.
expect_exit() {
  expected_code=$1
  shift
  code=0
  "$@" > out 2> err || code=$?
  if [ "$code" != "$expected_code" ]; then
    echo "$*: expected exit code $expected_code, but got $code: $(cat err)"
    exit 1
  fi
}

expect_text() {
  grep -qF -- "$2" "$1" || { echo "expected '$2' in $1, but got: $(cat "$1")"; exit 1; }
}

mkdir in
printf 'id,title,speakers,minutes,topics\nA,Ants,Ann,30,Bugs\nB,Bees,Ann,30,Bugs\n' > in/talks.csv
printf 'room,seats\nHall,10\nNook,5\n' > in/rooms.csv
printf 'date,start,end\n2027-03-04,9:00,10:05\n' > in/slots.csv
printf 'attendee,talks\ncy,A;B\n' > in/interests.csv
printf 'speaker,date,start,end\n' > in/availability.csv

expect_exit 0 "$PROGRAM" in
expect_text out 'Thu 2027-03-04 09:00-10:05, Hall: Bugs'
expect_text out 'Marks that can be followed  2 of 2'

# There's a free room, but Ann no longer has the time to give both talks.
expect_exit 1 "$PROGRAM" in --changeover 6
expect_text out 'Talks placed                1 of 2'

# A place that can't be saved to isn't bad input.
ln -s loop loop
expect_exit 3 "$PROGRAM" in --save loop
expect_text err "the program wasn't saved"

expect_exit 2 "$PROGRAM" missing
expect_text err 'no such file or folder'

expect_exit 0 "$PROGRAM" --help
expect_text out usage
