#!/bin/sh
# Checks that the hour-long game takes under two minutes and 500 MB with a hold of 8. That's over a
# minute on one core, so the gate doesn't run it. It needs GNU time.
#
#   stet build && slow/hold.sh tmp/main
set -eu

program=$1
work=$(mktemp -d)
trap 'rm -r "$work"' EXIT

awk -v width=224 -v height=288 -v frames=216000 -v scale=1 -v seed=1 \
  -f "$(dirname "$0")/../test/game.awk" > "$work/stage"
env time -o "$work/cost" -f '%e %M' \
  timeout 120 "$program" check "$work/stage" --hold 8 --record "$work/inputs" > "$work/report"

read -r seconds kilobytes < "$work/cost"
echo "It took $seconds s and $((kilobytes / 1000)) MB."
[ "$kilobytes" -le 500000 ]
grep -xF "  frame 45315: 4000 positions, within 0,0 to 223,287" "$work/report"
"$program" replay "$work/stage" "$work/inputs" --hold 8
