# Reviews

## 2027-01-08, of f94aab7

Tried on the built program: some 30 odd names.csv files, odd paths and shift times, chosen names that
meet other files, final names and a lowered `name_length`, links, pipes, open and cut-short files,
damaged records, time zones, and runs that wait their turn. A swap with two rescues was killed at 74
system calls, and each time it kept within its slots, lost no edit and was finished by a second
`apply`. The slowest large run took 7.5 s: 40 machines of 100 slots, with new setups in every shift of
a year. Nothing was tried on a network share or a disk that ignores case. There are two bugs.

Each begins in a new folder, with:

```sh
mkdir -p library machines/p1
echo 'melt = 205' > library/lid.set
echo 'melt = 240' > library/tub.set
printf 'shift,machine,job,setup\n2030-01-07 06:00,p1,J1,lid.set\n' > schedule.csv
```

### Bug 1. An `apply` that waited its turn goes by an old schedule, and undoes a newer `apply`

```sh
printf 'machine,slots\np1,1\n' > machines.csv
flock machines sleep 5 &                      # stands for a slow run, as when a share hangs
sleep 0.2
recipes apply --shift '2030-01-07 06:00' &    # waits
sleep 4
sed -i 's/J1,lid/RUSH,tub/' schedule.csv      # a rush job replaces J1
recipes apply --shift '2030-01-07 06:00'
wait
ls machines/p1
```

**Right:** TUB.SET. The schedule was changed before either run had its turn, and RUSH was called Ready,
so its setup has to be there (SPEC.md, and rule 1 of NOTES.md). Run one after the other, in either
order, the two leave TUB.SET.

**Seen,** in 8 runs of 10: LID.SET. The newer run loaded TUB.SET and said Ready for RUSH. The older one
then unloaded it, and said Ready for J1, which was no longer scheduled. Neither gave a warning. It also
happened with a real `plan`, of 4 s, in place of `flock`.

The other two files go stale too. With the slots lowered from 2 to 1 during the wait, `apply` loaded a
second file and said Ready. With `lid.set,M58` put in names.csv during it, `apply` made LID.SET final.

### Bug 2. With names that differ only in case, a file that "stays" is run or removed, even a rejected one

This needs a folder that tells LID.SET from lid.set.

```sh
printf 'machine,slots\np1,2\n' > machines.csv
printf '2030-01-07 14:00,p1,J2,tub.set\n2030-01-07 22:00,p1,J3,lid.set\n' >> schedule.csv
cp library/lid.set machines/p1/lid.set        # copied by hand, and taken to be the setup
recipes apply --shift '2030-01-07 06:00'
echo 'melt = 999' > machines/p1/lid.set
recipes reject b6d85600
cp library/lid.set machines/p1/LID.SET        # somebody puts a good copy under the sheet's name
recipes apply --shift '2030-01-07 06:00'
recipes plan
recipes apply --shift '2030-01-07 14:00'
recipes apply --shift '2030-01-07 22:00'
```

**Right:** J3 runs on the master, since `apply` never says Ready for a rejected copy (rule 12), and
nobody touched that file after its rejection. `plan` showed that too: it said that lid.set "wasn't
loaded from the library. It stays", and that 22:00 would load LID.SET.

**Seen:** 22:00 loaded nothing, and said "lid.set will run with an operator's edits. Ready." J3 has
`melt = 999`, and `review` lists the rejected edit as waiting again.

It doesn't take a rejection. With LID.SET loaded in one of two slots, save any lid.set beside it. `plan`
says that it stays, and calls a later shift with two other setups IMPOSSIBLE. But once LID.SET has been
unloaded, `apply` moves lid.set to review/ and calls that shift Ready. If a job needs the lid first, it
runs on that file.

### Gaps for the owner to decide

README.md or NOTES.md names these. Each was tried, and could hurt.
- **An unmounted share is called Ready** if its mount point has one file, such as .keep. A rejected copy
  on the real share then ran, as "an operator's edits", once the share was back.
- **A late `apply` in a staggered plant exits with 0.** Two minutes after p1's shift began, and four
  before p2's, it loaded p2 and said "p1: no jobs at …". p1 never got its setup, and `plan` no longer
  showed that job.
- **An `apply` 59 minutes early unloads the running job's setup,** and doesn't say that it's in use.
- **A typo in names.csv can't be mended after an `apply`.** With `Lid.set,M58` for lid.set, neither
  `sheet` nor `apply` warned, and LID.SET became final. Correcting the row renamed nothing.
- **A mold's number can't pass to its replacement setup,** though the ticket allows that once the old one
  has left the folder and the schedule. This is the open question in NOTES.md. The sheet says so, but
  `apply` makes the other name final without a word.
- **Choosing a name disowns a copy that was put there by hand.** On a one-slot machine with an exact copy
  as LID.SET and no records, adding `lid.set,M58` made the shift impossible.
- **A file that's saved under a recorded name is taken to be that setup,** even if it was never loaded.
  An operator's own M58.SET was said to have "a newer master", and was moved to review/ and replaced.
  Mold numbers make that likelier than codes did.
- **Lost records hide an edit.** Once a damaged names.json was deleted, `review` said "No edits are
  waiting." The edited LID.SET stayed as somebody else's, and lid.set was loaded again as LIDJY5.SET.

Neither file named these.
- **A master that's still being saved is loaded as far as it goes.** With `melt = 2` of `melt = 205`
  written and the file still open, `apply` loaded that and said Ready. It loads an empty master too.
- **`sheet` leaves out a job whose setup has no master and no name yet,** and exits with 0.
- **Runs on two computers may not take turns.** `stet doc io.lock` says that on NFS and SMB, a lock on a
  folder may only keep out programs on the same computer. This one wasn't tried.

## 2027-01-08, of 2df12b7

A second review, of what the first left out. Tried on the built program: linked library/, review/ and
records/, two plants with one library, a plant inside `MACHINE_MOUNTS`, file names that aren't UTF-8,
renamed masters and machines, and setups that are binary, UTF-16 or 200,000 lines long. In 800 random
histories of two machines, with `name_length` changed and some 5,800 swaps and decisions stopped by a
kill or a disk error, no edit or master was lost, no folder was left overfull and no rejected copy was
called Ready. A program that appended to a setup during 1,500 swaps lost none of its 10,000 writes.
Loading 500 machines took 2 s. Nothing was tried on a network share or a disk that ignores case.

There are two more bugs. The code hasn't changed, so the two above are still open.

### Bug 3. Where two plants share a library, `accept` can put one setup's edit in another's master

In a new folder, two halls link to one library, and each accepts an edit at the same moment:

```sh
for try in $(seq 1000); do
  mkdir -p $try/library && cd $try
  echo 'lid: melt = 205' > library/lid.set
  echo 'tub: melt = 240' > library/tub.set
  for part in lid tub; do (
    mkdir -p $part-hall/machines/p1 && cd $part-hall
    ln -s ../library library
    printf 'machine,slots\np1,1\n' > machines.csv
    printf 'shift,machine,job,setup\n2030-01-07 06:00,p1,J1,%s.set\n' $part > schedule.csv
    recipes apply --shift '2030-01-07 06:00' > /dev/null
  ) done
  echo 'lid: melt = 209' > lid-hall/machines/p1/LID.SET
  echo 'tub: melt = 244' > tub-hall/machines/p1/TUB.SET
  (cd lid-hall && recipes accept 831616f2 > said 2>&1) &
  (cd tub-hall && recipes accept 4343472f > said 2>&1) &
  wait
  if grep -H tub library/lid.set || grep -H lid library/tub.set; then cat */said; break; fi
  cd ..
done
```

**Right:** each master has its own edit, or is unchanged if its `accept` failed. `accept` changes the
library "only to the bytes that its code stands for" (rule 10). Nothing rules out a linked library, and
every command takes one.

**Seen:** library/lid.set held the tub's edit, and the lid's `accept` said "Accepted" and exited with 0.
The tub's exited with 3, and only said "library/.accepting: no such file or folder. Run the command
again". Nothing says that the lid's master now has a tub's settings. It happens the other way round too.
The runs have to overlap: of 300 pairs that were started together, 5 ended this way, and in 253 both
failed and changed no master.

### Bug 4. `review` says "No edits are waiting." when review/ or records/ is a link to a share that's down

Begin as for bugs 1 and 2.

```sh
printf 'machine,slots\np1,1\n' > machines.csv
echo '2030-01-07 14:00,p1,J2,tub.set' >> schedule.csv
mkdir -p share/review && ln -s share/review review    # rescues go to the engineers' share
recipes apply --shift '2030-01-07 06:00'
echo 'melt = 209' > machines/p1/LID.SET
recipes apply --shift '2030-01-07 14:00'
recipes review                                        # lists 9c52c12c
mv share unmounted
recipes review
recipes reject 9c52c12c
```

**Right:** an error that names review/, and exit code 3. A saved edit stays listed until it's decided
(rule 11), and NOTES.md says that one that can't be read is reported. A machine's folder or a names.csv
whose link leads nowhere is reported already.

**Seen:** "No edits are waiting.", with exit code 0 and no warning. `reject` said "nothing waits under
that code", just as it does of an edit that has been decided.

With records/ linked that way, `review` hid an edit that was on the machine, again with exit code 0.
`plan` exited with 0 too. It said that LID.SET "wasn't loaded from the library", and its sheet gave
LIDJY5.SET, as not final, for lid.set, whose final name is LID.SET. `apply` did fail, with exit code 3.

### More gaps for the owner to decide

README.md or NOTES.md names these. Each was tried, and could hurt.
- **A rejection is forgotten if `apply` meets the copy while it's being saved.** The rejected LID.SET
  was being written again with the same bytes, and was open and still empty. `apply` said that it "will
  run with an operator's edits. Ready." So did the next `apply`, when it was whole.
- **A swap that was refused turns off the check for an unmounted share,** even if it changed nothing on
  the machine. After a NOT READY for an open file, the share dropped, and `apply` loaded the bare mount
  point and said Ready.
- **A column headed `Name Length` is ignored without a word.** A machine that takes four characters got
  BOTTLVN1.SET, and was called Ready.
- **Filing decided edits in review/done/ brings them back.** A rejected one waited again, under a new
  code, as an edit from a machine named "done".
- **One old row stops the whole plant.** A job from 2020, on a machine that machines.csv no longer has,
  made `apply` load no machine.

Neither file names these.
- **An emptied setup is called Ready.** With LID.SET cut to 0 bytes on the machine, as a power cut might
  leave it, `apply` said that it would run with an operator's edits. `accept` made it the master too.
- **`apply --machine p1 --machine p2` loads only p2,** doesn't mention p1, and exits with 0.
- **Ditto marks in a hand-written schedule drop a job.** Two adjacent rows whose job is `"` are one row
  in CSV. `apply` left out the first one's setup, printed a garbled job name and said Ready.
- **An edit can be described misleadingly.** With one value to a line, changing 200, 200, 210, 220, 220
  to 200, 210, 220, 220, 220 was shown as `- line 1: 200` and `+ line 5: 220`, though lines 2 and 3 were
  adjusted. In a binary setup with no zero byte, a last byte that went from 9 to 32 was shown as "Only
  the line endings or trailing spaces differ."
- **`review` can take six times as much memory as review/ holds.** It took 5.9 GB and 10 s for 2,000
  waiting edits of 500 KB.
