# Reviews

## 2027-01-08, of f94aab7

Tried on the built program: some 30 odd names.csv files, odd paths and shift times, chosen names that
meet other files, final names and a lowered `name_length`, links, pipes, open and cut-short files,
damaged records, time zones, and runs that wait their turn. A swap with two rescues was killed at 74
system calls, and each time it kept within its slots, lost no edit and was finished by a second
`apply`. The slowest large run took 7.5 s: 40 machines of 100 slots, with new setups in every shift of
a year. Nothing was tried on a network share or a disk that ignores case. There are two bugs.

Each begins in a new folder, with:

```sh
mkdir -p library machines/p1
echo 'melt = 205' > library/lid.set
echo 'melt = 240' > library/tub.set
printf 'shift,machine,job,setup\n2030-01-07 06:00,p1,J1,lid.set\n' > schedule.csv
```

### Bug 1. An `apply` that waited its turn goes by an old schedule, and undoes a newer `apply`

```sh
printf 'machine,slots\np1,1\n' > machines.csv
flock machines sleep 5 &                      # stands for a slow run, as when a share hangs
sleep 0.2
recipes apply --shift '2030-01-07 06:00' &    # waits
sleep 4
sed -i 's/J1,lid/RUSH,tub/' schedule.csv      # a rush job replaces J1
recipes apply --shift '2030-01-07 06:00'
wait
ls machines/p1
```

**Right:** TUB.SET. The schedule was changed before either run had its turn, and RUSH was called Ready,
so its setup has to be there (SPEC.md, and rule 1 of NOTES.md). Run one after the other, in either
order, the two leave TUB.SET.

**Seen,** in 8 runs of 10: LID.SET. The newer run loaded TUB.SET and said Ready for RUSH. The older one
then unloaded it, and said Ready for J1, which was no longer scheduled. Neither gave a warning. It also
happened with a real `plan`, of 4 s, in place of `flock`.

The other two files go stale too. With the slots lowered from 2 to 1 during the wait, `apply` loaded a
second file and said Ready. With `lid.set,M58` put in names.csv during it, `apply` made LID.SET final.

### Bug 2. With names that differ only in case, a file that "stays" is run or removed, even a rejected one

This needs a folder that tells LID.SET from lid.set.

```sh
printf 'machine,slots\np1,2\n' > machines.csv
printf '2030-01-07 14:00,p1,J2,tub.set\n2030-01-07 22:00,p1,J3,lid.set\n' >> schedule.csv
cp library/lid.set machines/p1/lid.set        # copied by hand, and taken to be the setup
recipes apply --shift '2030-01-07 06:00'
echo 'melt = 999' > machines/p1/lid.set
recipes reject b6d85600
cp library/lid.set machines/p1/LID.SET        # somebody puts a good copy under the sheet's name
recipes apply --shift '2030-01-07 06:00'
recipes plan
recipes apply --shift '2030-01-07 14:00'
recipes apply --shift '2030-01-07 22:00'
```

**Right:** J3 runs on the master, since `apply` never says Ready for a rejected copy (rule 12), and
nobody touched that file after its rejection. `plan` showed that too: it said that lid.set "wasn't
loaded from the library. It stays", and that 22:00 would load LID.SET.

**Seen:** 22:00 loaded nothing, and said "lid.set will run with an operator's edits. Ready." J3 has
`melt = 999`, and `review` lists the rejected edit as waiting again.

It doesn't take a rejection. With LID.SET loaded in one of two slots, save any lid.set beside it. `plan`
says that it stays, and calls a later shift with two other setups IMPOSSIBLE. But once LID.SET has been
unloaded, `apply` moves lid.set to review/ and calls that shift Ready. If a job needs the lid first, it
runs on that file.

### Gaps for the owner to decide

README.md or NOTES.md names these. Each was tried, and could hurt.
- **An unmounted share is called Ready** if its mount point has one file, such as .keep. A rejected copy
  on the real share then ran, as "an operator's edits", once the share was back.
- **A late `apply` in a staggered plant exits with 0.** Two minutes after p1's shift began, and four
  before p2's, it loaded p2 and said "p1: no jobs at …". p1 never got its setup, and `plan` no longer
  showed that job.
- **An `apply` 59 minutes early unloads the running job's setup,** and doesn't say that it's in use.
- **A typo in names.csv can't be mended after an `apply`.** With `Lid.set,M58` for lid.set, neither
  `sheet` nor `apply` warned, and LID.SET became final. Correcting the row renamed nothing.
- **A mold's number can't pass to its replacement setup,** though the ticket allows that once the old one
  has left the folder and the schedule. This is the open question in NOTES.md. The sheet says so, but
  `apply` makes the other name final without a word.
- **Choosing a name disowns a copy that was put there by hand.** On a one-slot machine with an exact copy
  as LID.SET and no records, adding `lid.set,M58` made the shift impossible.
- **A file that's saved under a recorded name is taken to be that setup,** even if it was never loaded.
  An operator's own M58.SET was said to have "a newer master", and was moved to review/ and replaced.
  Mold numbers make that likelier than codes did.
- **Lost records hide an edit.** Once a damaged names.json was deleted, `review` said "No edits are
  waiting." The edited LID.SET stayed as somebody else's, and lid.set was loaded again as LIDJY5.SET.

Neither file named these.
- **A master that's still being saved is loaded as far as it goes.** With `melt = 2` of `melt = 205`
  written and the file still open, `apply` loaded that and said Ready. It loads an empty master too.
- **`sheet` leaves out a job whose setup has no master and no name yet,** and exits with 0.
- **Runs on two computers may not take turns.** `stet doc io.lock` says that on NFS and SMB, a lock on a
  folder may only keep out programs on the same computer. This one wasn't tried.
