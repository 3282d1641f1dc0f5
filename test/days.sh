#!/bin/sh
# Plans whole days with the built program, and replays what it prints in exact fractions.
set -eu
here=$(dirname "$0")

# Takes a day's file, and the percentages of fresh water and of heating that its plan has to save.
check_day() {
  "$PROGRAM" "$1" > report
  saved=$(python3 "$here/replay.py" "$1" report)
  water=${saved% *} heat=${saved#* }
  echo "$1: saved $water% of the water and $heat% of the heat"
  [ "$water" -ge "$2" ]
  [ "$heat" -ge "$3" ]
}

check_day "$here/../examples/morning.json" 40 29
check_day "$here/../examples/two_jets.json" 33 10

python3 "$here/make_day.py" 1 2 1 > one-machine.json
check_day one-machine.json 44 28

# The same day always gets the same plan.
"$PROGRAM" - < one-machine.json | cmp - report

# A planner that ignores heat saves more water on this day, but only 33% of the heat.
python3 "$here/make_day.py" 12 4 3 > twelve-machines.json
check_day twelve-machines.json 52 34

# Six jets share three pumps of 800 liters a minute. With slower ones, there's less to save.
python3 "$here/make_day.py" 6 3 1 800 > six-jets.json
check_day six-jets.json 54 36
python3 "$here/make_day.py" 6 4 5 300 > slow-pumps.json
check_day slow-pumps.json 41 30

# Steps of 50 liters cost little. With none, these days save 55% of the water.
python3 "$here/make_day.py" 6 3 1 800 50 > six-jets-in-steps.json
check_day six-jets-in-steps.json 53 35
python3 "$here/make_day.py" 6 3 1 0 50 > steps-without-pumps.json
check_day steps-without-pumps.json 53 35

# Two more tanks make no difference, if they can only be run dry and no bath can take all they hold.
idle='"capacity": 6000, "step": 10000, "holds": {"liters": 6000, "color": 4, "salt": 480, "temp": 60}'
sed "s/\"tanks\": \[/&{\"name\": \"A\", $idle}, {\"name\": \"B\", $idle}, /" six-jets-in-steps.json > idle-tanks.json
check_day idle-tanks.json 53 35

# A plan that couldn't be written is a failure.
if [ -c /dev/full ]; then
  code=0
  "$PROGRAM" one-machine.json > /dev/full 2> errors || code=$?
  [ "$code" = 3 ]
fi
