# recipes

Keeps the right setup files on molding machines that have only a few memory slots. It looks ahead
through the job schedule, and at each shift change unloads the setups whose next use is furthest
away. A setup that an operator has edited is saved for review before it goes.

Build it with `stet release -o out/recipes`, and put that folder on your PATH. Run it in the plant's
folder:

    recipes plan         # every coming shift's swaps, operators' edits, and the name lookup sheets
    recipes apply        # carry out the swaps for the next shift
    recipes sheet        # just the name lookup sheets
    recipes review       # the operators' edits that wait for a decision, each with its code
    recipes accept CODE  # make an edit the master
    recipes reject CODE  # turn an edit down

The first four take `--machine NAME`. The first three take `--shift "2030-01-07 14:00"` to begin at
another shift than the next by the local clock. Run `apply` at the shift change. It's safe to run
again, and that's also how to finish one that was interrupted. If the next shift is over an hour
away, `apply` changes nothing and asks for `--shift`, since an earlier one may be running.

One `apply` loads one start time. For a machine that has no jobs then, it gives that machine's next
shift, if there is one. With `--machine`, the next shift is that machine's own, so where shifts are
staggered, run `apply --machine NAME` for each. It exits with 2 if the machine has none to come.

Runs in one plant take turns. Each goes by the CSV files as they are when its turn begins.

A short name is only final once an `apply` on that machine has recorded it. Until then a rush job
can take it, so the lookup sheet ends with a line such as
`Not final until applied: LID.SET, TUB.SET`. Print that sheet again after the next `apply`.

The exit code is 1 if a shift is impossible, 2 for bad input or a refusal, and 3 if a machine was
found empty or couldn't be read or changed, records or saved edits couldn't be read, a decision couldn't
be written, or the report couldn't be printed. The other machines still get their turn after a 1 or a 3.

## The plant's folder

| Name | What it holds |
|-|-|
| machines.csv | The columns `machine`, `slots` and, optionally, `name_length` (before the dot; 8 by default) |
| schedule.csv | The columns `shift` (its start), `machine`, `job` and `setup` (a path in library/). List a job in every shift that it runs in |
| names.csv | Optional. The columns `setup` and `name`, to [choose a setup's short name](#choose-the-short-names) |
| library/ | The master setups, in any format. Only `accept` changes it |
| history/ | Written by `accept`: each master that it replaced, as SETUP.1, SETUP.2 and so on |
| machines/NAME/ | Each machine's folder. Mount it here, or link to it and set `MACHINE_MOUNTS` to a folder that holds the links' targets, such as /mnt |
| review/NAME/ | Written by `apply`: each rescued edit, with a note of what changed |
| records/NAME/ | The short names, a copy of what was loaded, whether a swap is unfinished, where each saved edit came from, and the decisions. Keep it |

A share that isn't mounted looks like a wiped machine. So if a machine's last swap ended Ready and
its folder now has no entry at all, `plan`, `apply`, `sheet` and `review` report it with exit code 3
and leave it alone. Mount it, or if it really was wiped, give `plan`, `apply` or `sheet` the options
`--machine NAME --emptied`.

That can't catch an unmounted share, which `apply` then loads and calls Ready, if:
- the machine was never loaded, or its records are lost
- its last swap didn't end Ready, as when the share dropped in the middle of it
- the bare mount point has anything in it, such as files that an earlier `apply` put there.

So where you can, link to a folder inside the share, which is then reported as missing. Mount shares
so that they time out, since one that hangs holds up the other machines.

review/ and records/ may be links to a share. If either, or anything that's read from it, is a link that
leads nowhere, the command names that link and exits with 3. It prints no plan or sheet that rests on it,
doesn't say that no edits are waiting, and decides no edit of a machine that the link affects. Link to a
folder inside the share, since a bare mount point looks like a folder with nothing in it yet.

A setup is empty if it has exactly 0 bytes. An empty master counts as unreadable, so its shifts are
impossible. An empty copy is treated as a rejected edit: `plan` says that it's empty, `review` doesn't
list it, and `apply` replaces it when it's next needed. Seeing a copy empty doesn't end a decision on it.
A partly written setup isn't detected. Such a master is loaded as far as it goes, and such a copy runs as
an operator's edit.

If two entries on a machine differ only in case and have a setup's final name, such as LID.SET and
lid.set, that machine is reported with exit code 3 until one is moved. Its decisions stay in force.

## Try it

In an empty folder:

```sh
mkdir -p library machines/press-1
echo 'melt = 220' > library/bottle-cap-28mm.set
echo 'melt = 205' > library/lid.set
echo 'melt = 240' > library/tub.set
printf 'machine,slots\npress-1,2\n' > machines.csv
cat > schedule.csv <<END
shift,machine,job,setup
2030-01-07 06:00,press-1,J1,bottle-cap-28mm.set
2030-01-07 06:00,press-1,J2,lid.set
2030-01-07 14:00,press-1,J3,tub.set
2030-01-07 22:00,press-1,J4,bottle-cap-28mm.set
END

recipes apply --shift '2030-01-07 06:00'
echo 'melt = 209' > machines/press-1/LID.SET    # an operator's adjustment
recipes plan
recipes apply --shift '2030-01-07 14:00'
```

The last two commands print:

```text
press-1: 2 of 2 slots in use
  LID.SET (lid.set) was edited on the machine:
    - line 1: melt = 205
    + line 1: melt = 209
  2030-01-07 06:00, for J1, J2
    no swaps
  2030-01-07 14:00, for J3
    unload  LID.SET  lid.set  (edited: will be saved for review)
    load    TUB.SET  tub.set
  2030-01-07 22:00, for J4
    no swaps

Name lookup sheet for press-1
  File          Setup                Jobs
  BOTTL8W7.SET  bottle-cap-28mm.set  J1, J4
  LID.SET       lid.set              J2
  TUB.SET       tub.set              J3
press-1: 2030-01-07 14:00, for J3
  rescued   LID.SET  to review/press-1/2030-01-07T1400_LID.SET
  unloaded  LID.SET  lid.set
  loaded    TUB.SET  tub.set
  Ready.
```

## Review the edits

The lid's edit is now in review/. Make another, to the cap that's still on the machine:

```sh
echo 'melt = 260' > machines/press-1/BOTTL8W7.SET
recipes review
```

```text
dc90b556  press-1  bottle-cap-28mm.set  on the machine as BOTTL8W7.SET
  - line 1: melt = 220
  + line 1: melt = 260
86f8f351  press-1  lid.set  saved as review/press-1/2030-01-07T1400_LID.SET
  - line 1: melt = 205
  + line 1: melt = 209
```

Each is compared with today's master. Decide them by their codes:

```sh
recipes accept 86f8f351
recipes reject dc90b556
recipes apply --shift '2030-01-07 22:00'
recipes review
```

```text
Accepted 86f8f351 from press-1. The old lid.set is history/lid.set.1
Rejected dc90b556 from press-1.
press-1: 2030-01-07 22:00, for J4
  rescued   BOTTL8W7.SET  to review/press-1/2030-01-07T2200_BOTTL8W7.SET
  unloaded  BOTTL8W7.SET  bottle-cap-28mm.set
  loaded    BOTTL8W7.SET  bottle-cap-28mm.set
  Ready.
No edits are waiting.
```

- A decision changes no machine and removes nothing from review/. `apply` loads the new master, or
  replaces the rejected copy, when that setup is next needed.
- A code stands for exact bytes, so it's refused if the file has changed since it was listed.
- An edit that's marked `Made from an older or unknown master.` could undo somebody's revision, so
  `accept` needs `--overwrite` for it. Edits that earlier versions saved are always marked. One
  whose master can't be read can only be rejected.
- A decision covers the copies that exist, and the one that's saved when the machine's is unloaded.
  If an operator changes that copy further, or repeats the edit after a reload, it waits as a new one.
  The exception is a reload that replaces an empty copy. The decision outlasts that, until a later swap
  or decision sees other bytes there.
- After exit code 3, run the command again. It finishes, or says that nothing waits under that code.
  A killed `accept` may leave a file named .accepting beside the master, which the next one in that
  folder removes.
- Plants may link to one library, so long as their `accept`s run on one computer. On two computers, they
  could put one setup's edit in another's master. If two plants accept edits of one setup at the same
  moment, the later may exit with 3 and change no master. An old master is kept in the history/ of the
  plant that replaced it.

## Choose the short names

Left to itself, the program calls part-58-mold.set PART57Z2.SET. To call it M58.SET, put this in
names.csv before the first `apply` whose machine has it in the schedule:

```csv
setup,name
part-58-mold.set,M58
```

The setup is written as in schedule.csv. The name is the part before the dot, and is put in capitals.
The extension still comes from the setup. A listed setup gets its name on every machine, unless there:
- it already has a final name, which it keeps
- the name is over `name_length`
- somebody else's file has the name. An exact copy of a scheduled setup's master is taken to be the
  setup
- another setup has the name, because it comes earlier in the schedule or the name is final for it.
  A final name isn't given out again, even once its setup has left the folder and the schedule.

It's then named as if it had no row, and that machine's sheet says so below its table:

```text
  Not named as in names.csv: part-58-mold.set, tub.set
```

A bad row stops any command with exit code 2, and gives its line, as in `names.csv:3`. A row is bad if:
- a field is empty
- the name has anything but A to Z in either case, digits, - and _, or is a device's, such as CON
- an earlier row has that setup, or that name in either case.

A row for a setup that the library lacks is no error, so a misspelled one is just ignored.

## Other limits

- `sheet` leaves out a job whose setup has no readable master and no name yet, and exits with 0. `plan`
  shows its shift as impossible.
- If `--machine` is given twice, only the last counts, and the other isn't mentioned.
- Don't use ditto marks in a CSV file. Two adjacent rows whose job is `"` are read as one, so the first
  one's setup isn't loaded, and the machine is still called Ready.
- An edit's description can mislead, so compare the files if in doubt. Where lines repeat, it may name
  other lines than those that were adjusted. A binary setup with no zero byte is compared as text, so a
  changed byte may be called a line ending or a trailing space.
- `review` can take six times as much memory as review/ holds: 5.9 GB for 2,000 edits of 500 KB.
  `accept` and `reject` read the same files.

## What's proved, and what's only tested

The proofs are about the files as a run read them.

Proved of a plan:
- Each shift is planned once, in order, with its own jobs. It's called impossible, with a reason,
  only if a job has no master or no short name, or its setups don't fit beside the other files.
- After its swaps, each possible shift has all its setups, within the slots that the other files
  leave.
- A shift loads just those of its setups that are missing or outdated. It unloads a setup only to
  reload it or to make room, and no more than it has to.
- A copy that differs from today's master is outdated if it's empty, was rejected, or isn't known to
  come from that master. Any other undecided edit of today's master isn't outdated.
- When room is needed, the setups whose next use is furthest away go first, and in a tie an unedited
  one does. A use in an impossible shift doesn't count. An outdated copy counts as never needed, so
  it ties with a setup that has no job left.
- Every entry that a folder lists takes a slot. One that's said to stay doesn't have a setup's name,
  in any case.
- A copy counts as edited if, and only if, it matches neither the record of what was loaded nor its
  master, whether or not a job needs it.
- The next shift is the earliest whose first minute isn't over.

Proved of short names:
- The names are saved before any setup is loaded. Saving them drops none that was read from the
  records, and changes no name's meaning.
- A setup keeps a final name that's within `name_length`, whatever names.csv says. What's proved is
  that a choice never replaces the name that was found for a setup. Finding its final name is only
  tested.
- A sheet shows each of its setups that has a chosen name under that name, or lists it as "Not named
  as in names.csv". If the name that a setup is loaded under now is on the sheet, the setup is listed
  if, and only if, that isn't its chosen name. Picking and printing the rows, and printing the list,
  are only tested.

Proved of every command:
- It doesn't read the CSV files until it has waited for the plant's other runs.
- No empty setup is ever loaded or made a master.
- Only a swap or a decision changes any file, so `plan`, `sheet` and `review` write none.
- No report is printed during a run's turn, so one that's left in a pager can't hold up a swap.

Proved of `apply`:
- It carries out the swaps that it planned for a machine's first shift, and if it succeeds, it has
  left none out.
- A setup is removed only if what was just read from it matches the record of what was loaded, or
  has been saved for review. Only a master is ever put in that record. The only other file that's
  removed from a machine is a setup's temporary copy, NAME.~IN.
- An edit isn't saved over a different file that was seen in review/.
- A file is added to a machine only after a new listing showed a free slot. It's the setup's master,
  written in full as NAME.~IN before it gets its real name.
- Nothing on a machine is renamed but such a file or a setup that's being unloaded, and only to a
  name that was just seen to be free.
- Each of the shift's setups whose copy was found empty is reloaded. So is one that was found to be
  rejected, unless it has its master's bytes.
- A machine's swap counts as done only if a last listing of its folder is within the slots, and has
  just one entry with the file name of each of the shift's setups.
- A swap is marked as unfinished before it removes anything. The mark only goes once that last
  listing has passed, and before Ready is said.
- No swap begins on a folder that was listed as empty, unless `--emptied` was given for that machine
  or its records don't say that it was left Ready. Only an empty folder is refused for this.
- Without `--shift`, no machine is loaded unless the time until its shift was found to be an hour or
  less. Working that time out, across a change of the clocks too, is only tested.
- With `--machine` and no `--shift`, it picks a shift in which that machine has a job.

Proved of `review`, `accept` and `reject`:
- `review` lists just the undecided edits that aren't empty and differ from their masters, among the
  copies that were found. Finding them, and telling which are decided, is only tested.
- `accept` and `reject` wait for their turn before they look for the edit, and act only if just one
  has the given code.
- Only `accept` opens the library for writing. Neither it nor `reject` opens a machine's folder for
  that.
- `accept` writes the edit's bytes to disk in full, and then puts them in the master's place in one
  step. It only does so once what it has just read from the master is saved in history/, under a new
  name. It records the decision after that.
- `accept` refuses a waiting edit in just two cases, and writes nothing then: its master couldn't be
  read, or it isn't known to come from that master and `--overwrite` wasn't given.

Checked on every run:
- Nothing outside machines/, `MACHINE_MOUNTS`, records/, review/, library/ and history/ can be
  written. A link in one of those can't lead into another, apart from machines/ into the mounts.
- Where a rule above rests on a look at a folder, what's proved is that the look is made and obeyed.
  It may still find something wrong, and the folder may change afterward.

Only tested:
- What feeds the proofs: reading the CSV files, the local clock and the masters, opening the right
  machine's folder, and reading back the records that were saved.
- That a link that leads nowhere is reported, at each path in records/ and review/ but an edit's note.
- How names and paths are spelled, which the claims share with the code: that short names are legal,
  that temporary names differ from real ones, and that records and rescues go in their own folders.
- That a sheet warns of just the unrecorded names, and that no other name changes its meaning,
  through random changes to the plant.
- That a setup gets a short name while any is left, and the same one whichever shift a run begins
  at.
- That a setup gets its chosen name wherever that fits and is free, and is otherwise named as if it
  had no row. A model checks the names and the sheet through random changes to the plant.
- Telling our files from somebody else's, in both directions.
- That `apply` picks the earliest of the chosen machines' coming shifts, and isn't refused within
  the hour, on random staggered schedules.
- That the records say rightly whether a machine was left Ready, through random runs and wipes and
  after a kill at each file operation, and that `plan` and `sheet` refuse an empty machine too.
- That an undisturbed swap succeeds, that every machine gets its turn, and that `plan` shows what
  `apply` will do. A model of a plant checks one machine's swaps through random shifts, edits and
  revisions.
- Which copies a decision covers and for how long, which master a copy came from, the codes, the
  list's order and the numbers in history/. A model checks them through random edits, revisions,
  emptied files, swaps and decisions.
- That no master is lost or torn, no waiting edit is hidden and no rejected copy runs, after a
  simulated kill, power cut or disk failure, and that decisions take turns with other runs.
- What's printed, which reason is given for an impossible shift, and the exit code.
- A plan makes the fewest loads possible, by comparison with a search of every choice. The name
  settles a tie that's left.
- The slot count holds, no edit is lost and no half-written setup shows, at each file operation of a
  swap and after a simulated kill, power cut or disk failure.
- That two runs on one computer take turns. Runs on two computers that share the plant's folder may
  not.
- That plants that share a library give each master only its own edits, and lose none, at whichever
  file operation two `accept`s overlap. The proofs about `accept` rest on this.

What can't be ruled out:
- A machine doesn't wait for its turn. So a file that an operator adds during a swap can overfill the
  folder, and one that's saved under a name in the instant that a setup is renamed to it is replaced.
- A master that's saved by hand in the instant that `accept` replaces it is lost.
- An unmounted share that's loaded by mistake counts as reloaded, so a rejected copy on it is a new
  edit when it comes back.
- If `apply` is stopped while it saves the names, and the power then fails before the disk catches
  up, a sheet printed in between may have lacked its "Not final" warning.

Nothing has been tried on a real controller or network share.
