#!/bin/sh
# Runs the built program on long procedures, through a file and through a pipe.
set -e

# Prints a procedure with $1 observed tasks of 5 to 9 minutes, each 1 to 20 minutes after the last.
# It may need 10 minutes for each, and its deadline allows $2 more.
relay() {
  echo "start end0"
  for i in $(seq "$1"); do
    echo "event begin$i end$i"
    echo "gap end$((i - 1)) -> begin$i: 1 to 20"
    echo "observe begin$i -> end$i: 5 to 9"
  done
  echo "deadline end$1: $(($1 * 10 + $2))"
}

expect_line() {
  grep -qxF -- "$1" out || { echo "expected the line '$1'"; head out; exit 1; }
}

# 1,001 events, with no time to spare
relay 500 0 > procedure
"$PROGRAM" procedure > out
expect_line 'begin1: do at minute 1'
expect_line 'begin500: do from minute 2995 to 4991'
expect_line '  1 to 20 minutes after end499'

# 201 events, a minute short, where every line is to blame
code=0
relay 100 -1 | "$PROGRAM" - > out || code=$?
test "$code" = 1
test "$(grep -c '^  line ' out)" = 201
expect_line '  line 302: deadline end100: 999'

# 451 events, where each flight is read near its end, and the next leaves soon after the reading.
# The plan's check has to get through 150 waits, at the largest times allowed.
flights() {
  echo "start reading0"
  for i in $(seq "$1"); do
    echo "event release$i burst$i reading$i"
    echo "gap reading$((i - 1)) -> release$i: 0 to 5"
    echo "observe release$i -> burst$i: 1 to 999999999"
    echo "gap burst$i -> reading$i: -15 to 10"
  done
}

flights 150 | "$PROGRAM" - > out
test "$(grep -c '^  wait for ' out)" = 150
expect_line '  wait for burst150 or until 999999984 minutes after release150, whichever is first'

# The first flight has left at the largest minute, so every number in the plan is larger still.
printf 'release1 at 999999999\n' > log
code=0
flights 150 | "$PROGRAM" - --log log --now 999999999 > out || code=$?
test "$code" = 1
expect_line 'Missed: line 3: gap reading0 -> release1: 0 to 5'
expect_line '  wait for burst1 or until minute 1999999983, whichever is first'

# Prints the log of a relay whose first $1 tasks each took their longest.
relay_log() {
  for i in $(seq "$1"); do
    echo "begin$i at $((i * 10 - 9))"
    echo "end$i at $((i * 10))"
  done
}

relay_log 100 | "$PROGRAM" procedure --log - --now 1001 > out
expect_line 'Ready now: begin101'
expect_line 'begin500: do from minute 3395 to 4991'

relay_log 500 | "$PROGRAM" procedure --log - --now 5000 > out
expect_line 'Minute 5000: every event has happened.'

# A minute late with 100 tasks to go, where every line after the late one is to blame
code=0
relay_log 400 | "$PROGRAM" procedure --log - --now 4002 > out || code=$?
test "$code" = 1
test "$(grep -c '^  line ' out)" = 200

# Waiving the deadline gives those 100 tasks a plan.
relay_log 400 | "$PROGRAM" procedure --log - --now 4002 --waive 1502 > out
expect_line 'Waived: line 1502: deadline end500: 5000'
expect_line 'Ready now: begin401'

# Every line that can be waived, last first
"$PROGRAM" procedure $(seq 1502 -1 3 | awk '$1 % 3 != 2 || $1 == 1502 { print "--waive", $1 }') > out
test "$(grep -c '^Waived: ' out)" = 1001
test "$(head -n 1 out)" = 'Waived: line 3: gap end0 -> begin1: 1 to 20'
expect_line 'begin500: do at minute 0 or later'

# Every task is waived, with the deadline, so each is waited for.
"$PROGRAM" procedure $(seq -f '--waive %g' 4 3 1501) --waive 1502 > out
test "$(grep -c '^  observed, any time after ' out)" = 500
expect_line 'end500: expect at minute 500 or later'
expect_line '  1 to 20 minutes after end499'

# The first of 100 tasks is waived, and every line after it stands in the way.
code=0
relay 100 0 | "$PROGRAM" - --waive 4 2> out || code=$?
test "$code" = 2
test "$(grep -c '^  line ' out)" = 199
expect_line '  line 302: deadline end100: 1000'
