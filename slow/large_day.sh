#!/bin/sh
# Plans 1,661 baths on 60 machines, which takes about 90 seconds. PROGRAM is the built program.
set -eu
helpers=$(dirname "$0")/../test
work=$(mktemp -d)
trap 'rm -r "$work"' EXIT

python3 "$helpers/make_day.py" 60 6 5 > "$work/day.json"
start=$(date +%s)
"$PROGRAM" "$work/day.json" > "$work/report"
saved=$(python3 "$helpers/replay.py" "$work/day.json" "$work/report")
water=${saved% *} heat=${saved#* }
echo "saved $water% of the water and $heat% of the heat in $(( $(date +%s) - start )) s"
[ "$water" -ge 55 ]

# A planner that ignores heat only saves 36% of it.
[ "$heat" -ge 37 ]
