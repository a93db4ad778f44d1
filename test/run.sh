#!/bin/sh
# Tests the output and exit codes of the built program, $PROGRAM. It runs in an empty folder.
set -eu

# Runs a command, saves what it prints in the files out and err, and checks its exit code.
expect_exit() {
  expected_code=$1
  shift
  code=0
  "$@" > out 2> err || code=$?
  if [ "$code" != "$expected_code" ]; then
    echo "$*: expected exit code $expected_code, but got $code: $(cat err)"
    exit 1
  fi
}

expect_text() {
  grep -qF -- "$2" "$1" || { echo "expected '$2' in $1, but got: $(head -n 40 "$1")"; exit 1; }
}

example="$(dirname "$0")/../examples/match.txt"

expect_exit 0 "$PROGRAM" "$example"
expect_text out 'Set 1: Hawks 2, Owls 1 (playing to 25)'
expect_text out 'Next server: Hawks 2'

{ cat "$example"; echo 'sub Hawks 3 for 4'; } > refused
expect_exit 1 "$PROGRAM" refused
expect_text err 'line 18: 3 may only return to her original place in the order, which 7 holds'

expect_exit 2 "$PROGRAM" missing
expect_text err 'no such file or folder'

expect_exit 2 "$PROGRAM" --bogus
expect_text err 'unknown option --bogus'

# Not every system has this device.
if [ -c /dev/full ]; then
  expect_exit 3 sh -c '"$0" "$1" > /dev/full' "$PROGRAM" "$example"
  expect_text err 'the output is incomplete'
fi

# Nothing limits a set's length, so this one has a million rallies and 100,000 substitutions.
{
  echo 'substitutions unlimited'
  echo "team Hawks $(seq -s ' ' 1 10000)"
  echo 'team Owls 1 2 3 4 5 6'
  echo 'lineup Hawks 1 2 3 4 5 6'
  echo 'lineup Owls 1 2 3 4 5 6'
  echo 'serve Owls'
  awk 'BEGIN {
    for (i = 0; i < 500000; i++) print "rally Hawks\nrally Owls"
    for (i = 0; i < 50000; i++) print "sub Hawks 7 for 1\nsub Hawks 1 for 7"
  }'
} > long
expect_exit 0 "$PROGRAM" long
expect_text out 'Set 1: Hawks 500000, Owls 500000'
expect_text out 'Next server: Owls 3'
expect_text out 'sub 10000 for 1, 2, 3, 4, 5 or 6'

expect_exit 0 "$PROGRAM" --sheet long
expect_text out '  1: sets 1, rallies 1000000, serves 83334'
expect_text out '  10000: sets 0, rallies 0, serves 0'
subs=$(grep -c '^  Sub . for . at 500000-500000$' out)
[ "$subs" = 100000 ] || { echo "expected 100000 substitutions, but got $subs"; exit 1; }

# Only the roster limits injuries. Here the whole bench is hurt in turn, but for one player.
{
  echo 'pairs strict'
  echo "team Hawks $(seq -s ' ' 1 10000)"
  echo 'team Owls 1 2 3 4 5 6'
  echo 'lineup Hawks 1 2 3 4 5 6'
  echo 'lineup Owls 1 2 3 4 5 6'
  echo 'serve Owls'
  awk 'BEGIN { for (i = 7; i < 10000; i++) print "injury Hawks " i " for " (i - 1) }'
} > hurt
expect_exit 0 "$PROGRAM" hurt
expect_text out 'Substitutions left: 18'
expect_text out '9998 for 9997, 9999 for 9998'
expect_text out 'sub 10000 for 1, 2, 3, 4 or 5'

expect_exit 0 "$PROGRAM" --sheet hurt
injuries=$(grep -c '^  Injury [0-9]* for [0-9]* at 0-0$' out)
[ "$injuries" = 9993 ] || { echo "expected 9993 injuries, but got $injuries"; exit 1; }
