#!/bin/sh
# Two plants link to one library, and accept edits at the same moment.
set -eu

mkdir library
for part in lid tub; do
  echo "$part: melt = 0" > "library/$part.set"
  mkdir -p "$part-hall/machines/p1"
  (
    cd "$part-hall"
    ln -s ../library library
    printf 'machine,slots\np1,1\n' > machines.csv
    printf 'shift,machine,job,setup\n2999-01-07 06:00,p1,J1,%s.set\n' "$part" > schedule.csv
    "$PROGRAM" apply --shift '2999-01-07 06:00' > /dev/null
  )
done

accept() (
  cd "$1-hall"
  code=$(printf 'p1\n%s.set\n%s: melt = %s\n' "$1" "$1" "$round" | sha256sum | cut -c1-8)
  "$PROGRAM" accept "$code" > /dev/null
)

for round in $(seq 100); do
  echo "lid: melt = $round" > lid-hall/machines/p1/LID.SET
  echo "tub: melt = $round" > tub-hall/machines/p1/TUB.SET
  failed=0
  accept lid &
  accept tub || failed=1
  wait $! || failed=1
  test "$failed" = 0
  for part in lid tub; do
    test "$(cat "library/$part.set")" = "$part: melt = $round"
    test "$(cat "$part-hall/history/$part.set.$round")" = "$part: melt = $((round - 1))"
  done
done
