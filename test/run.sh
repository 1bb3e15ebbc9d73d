#!/bin/sh
# Runs the built program, $PROGRAM, on a real disk. It starts in an empty folder.
set -eu

# p1's folder is a link to somewhere else, as a mounted share would be.
mkdir -p plant/library plant/machines mounts/p1
ln -s "$PWD/mounts/p1" plant/machines/p1
export MACHINE_MOUNTS="$PWD/mounts"
cd plant

printf 'melt = 205\n' > library/lid.set
printf 'melt = 240\n' > library/tub.set
printf 'machine,slots\np1,1\n' > machines.csv
cat > schedule.csv <<END
shift,machine,job,setup
2999-01-07 06:00,p1,J1,lid.set
2999-01-07 14:00,p1,J2,tub.set
END

"$PROGRAM" --help | grep -q usage
"$PROGRAM" sheet | grep -q 'LID.SET  lid.set  J1'

code=0
"$PROGRAM" apply 2> err || code=$?
test "$code" = 2
grep -q 'over an hour away' err

morning='2999-01-07 06:00'
"$PROGRAM" apply --shift "$morning" > /dev/null
cmp library/lid.set ../mounts/p1/LID.SET
printf 'melt = 209\n' > ../mounts/p1/LID.SET
"$PROGRAM" apply --shift '2999-01-07 14:00' > /dev/null
test "$(ls -A ../mounts/p1)" = TUB.SET
grep -q 'melt = 209' review/p1/2999-01-07T1400_LID.SET

# The saved edit becomes the master, which keeps its permissions. A refusal makes no history/.
edit=$(printf 'p1\nlid.set\nmelt = 209\n' | sha256sum | cut -c1-8)
"$PROGRAM" review | grep -q "^$edit  p1  lid.set  saved as review/p1/2999-01-07T1400_LID.SET$"
code=0
"$PROGRAM" accept 00000000 2> /dev/null || code=$?
test "$code" = 2
test ! -e history
chmod 640 library/lid.set
"$PROGRAM" accept "$edit" > /dev/null
cmp library/lid.set review/p1/2999-01-07T1400_LID.SET
test "$(ls -l library/lid.set | cut -c1-10)" = -rw-r-----
test "$(cat history/lid.set.1)" = 'melt = 205'
test "$("$PROGRAM" review)" = 'No edits are waiting.'

# Either folder may be on a share, and is reported while that's down.
for folder in review records; do
  mv "$folder" ../share
  ln -s ../share "$folder"
  test "$("$PROGRAM" review)" = 'No edits are waiting.'
  mv ../share ../unmounted
  code=0
  "$PROGRAM" review > out 2> err || code=$?
  test "$code" = 3
  test ! -s out
  grep -q "$folder/ is a link that leads nowhere" err
  rm "$folder"
  mv ../unmounted "$folder"
done

# A link can't lead a rescue into the library, and the edit stays on the machine until it's saved.
printf 'melt = 244\n' > ../mounts/p1/TUB.SET
rm -r review/p1
ln -s ../library review/p1
code=0
"$PROGRAM" apply --shift "$morning" > /dev/null 2>&1 || code=$?
test "$code" = 3
test "$(ls -A library | tr '\n' ' ')" = 'lid.set tub.set '
grep -q 'melt = 244' '../mounts/p1/TUB.~RM'

# A link that makes the library a machine's folder is refused, or its masters would be unloaded.
rm machines/p1
ln -s ../library machines/p1
code=0
MACHINE_MOUNTS="$PWD/library" "$PROGRAM" apply --shift "$morning" 2> err || code=$?
test "$code" = 3
grep -q 'its folder is also in the library' err
