#!/bin/sh
# A large plant: 40 machines of 20 slots, 2,000 setups, and a year of shifts with two jobs each.
set -eu

mkdir library machines
awk 'BEGIN {
  srand(1)
  for (s = 0; s < 2000; s++) {
    file = "library/bottle-cap-" s ".set"
    for (n = 0; n < 200; n++) print "setting_" n " = " s > file
    close(file)
  }

  print "machine,slots" > "machines.csv"
  for (m = 0; m < 40; m++) print "p" m ",20" > "machines.csv"

  print "shift,machine,job,setup" > "schedule.csv"
  for (shift = 0; shift < 12 * 28 * 3; shift++) {
    start = sprintf("2999-%02d-%02d %02d:00", int(shift / 84) + 1, int(shift / 3) % 28 + 1, shift % 3 * 8)
    for (job = 0; job < 80; job++) {
      m = int(job / 2)
      print start ",p" m ",J" shift "-" job ",bottle-cap-" (m * 45 + int(rand() * 200)) ".set" > "schedule.csv"
    }
  }
}'
for m in $(seq 0 39); do mkdir "machines/p$m"; done

"$PROGRAM" plan > plan.txt
test "$(grep -c '^  2999-' plan.txt)" = 40320

# Replays the printed swaps, and checks that no machine goes over its slots.
awk '
  /slots in use$/ { used = 0 }
  $1 == "unload" { used-- }
  $1 == "load" && ++used > 20 { exit 1 }
' plan.txt

# Each setup has a chosen name from here on, and those whose numbers end in 0 have one that's too long.
awk 'BEGIN {
  print "setup,name"
  for (s = 0; s < 2000; s++) print "bottle-cap-" s ".set," (s % 10 ? "m" : "mold-number-") s
}' > names.csv
"$PROGRAM" sheet > sheet.txt
test "$(grep -c '^  Not named as in names.csv: ' sheet.txt)" = 40
awk '
  /^Name lookup/ { lacking = "" }
  $2 ~ /0\.set$/ { lacking = lacking (lacking ? ", " : "") $2 }
  $2 ~ /[1-9]\.set$/ && $1 != "M" toupper(substr($2, 12)) { exit 1 }
  /^  Not named/ && $0 != "  Not named as in names.csv: " lacking { exit 1 }
' sheet.txt

first='2999-01-01 00:00'
"$PROGRAM" apply --shift "$first" > apply.txt
test "$(grep -c '^  Ready.$' apply.txt)" = 40

# A plan that's left open in a pager doesn't hold up a swap. It's far more than a pipe holds, so
# `plan` is still printing while `apply` runs.
"$PROGRAM" plan | {
  read -r _first_line
  timeout 60 "$PROGRAM" apply --shift "$first" > again.txt
  cat > /dev/null
}
test "$(grep -c '^  Ready.$' again.txt)" = 40

# Years of saved edits: 250 for each machine, as an earlier version left them.
for m in $(seq 0 39); do mkdir -p "review/p$m"; done
awk 'BEGIN {
  for (edit = 0; edit < 10000; edit++) {
    s = edit % 2000
    file = "review/p" edit % 40 "/2998-01-01T0000-" edit "_CAP.SET"
    for (n = 0; n < 200; n++) print "setting_" n " = " (n == 7 ? "edit " edit : s) > file
    close(file)
    printf "Setup:    bottle-cap-%d.set\nMachine:  p%d, as CAP.SET\n", s, edit % 40 > (file ".notes.txt")
    close(file ".notes.txt")
  }
}'
"$PROGRAM" review > review.txt
test "$(grep -c '  saved as ' review.txt)" = 10000
"$PROGRAM" accept "$(head -n 1 review.txt | cut -c1-8)" --overwrite > /dev/null
"$PROGRAM" reject "$(grep '  saved as ' review.txt | tail -n 1 | cut -c1-8)" > /dev/null
test "$("$PROGRAM" review | grep -c '  saved as ')" = 9998
