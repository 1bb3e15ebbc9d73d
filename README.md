# recipes

`recipes` keeps the right setup files on molding machines that have only a few memory slots. It looks
ahead through the job schedule, and at each shift change it loads what the shift needs and unloads the
setups whose next use is furthest away. If an operator has edited a setup, it's saved before it goes, so
that an engineer can accept or reject the edit.

## Try it

Build the program with `stet release -o out/recipes`, and put the folder out/ on your PATH. You run it in
a plant's folder, which holds the master setups, a list of machines, the schedule and each machine's own
folder. `recipes plan` previews the swaps, and `recipes apply` carries them out for one shift.

This makes a plant with one machine of two slots, and takes it through two shifts. Run it in an empty
folder:

```sh
mkdir -p library machines/press-1
echo 'melt = 220' > library/bottle-cap-28mm.set
echo 'melt = 205' > library/lid.set
echo 'melt = 240' > library/tub.set
printf 'machine,slots\npress-1,2\n' > machines.csv
cat > schedule.csv <<END
shift,machine,job,setup
2030-01-07 06:00,press-1,J1,bottle-cap-28mm.set
2030-01-07 06:00,press-1,J2,lid.set
2030-01-07 14:00,press-1,J3,tub.set
2030-01-07 22:00,press-1,J4,bottle-cap-28mm.set
END

recipes apply --shift '2030-01-07 06:00'
echo 'melt = 209' > machines/press-1/LID.SET    # an operator's adjustment
recipes plan
recipes apply --shift '2030-01-07 14:00'
```

The last two commands print:

```text
press-1: 2 of 2 slots in use
  LID.SET (lid.set) was edited on the machine:
    - line 1: melt = 205
    + line 1: melt = 209
  2030-01-07 06:00, for J1, J2
    no swaps
  2030-01-07 14:00, for J3
    unload  LID.SET  lid.set  (edited: will be saved for review)
    load    TUB.SET  tub.set
  2030-01-07 22:00, for J4
    no swaps

Name lookup sheet for press-1
  File          Setup                Jobs
  BOTTL8W7.SET  bottle-cap-28mm.set  J1, J4
  LID.SET       lid.set              J2
  TUB.SET       tub.set              J3
press-1: 2030-01-07 14:00, for J3
  rescued   LID.SET  to review/press-1/2030-01-07T1400_LID.SET
  unloaded  LID.SET  lid.set
  loaded    TUB.SET  tub.set
  Ready.
```

In a real plant, run `recipes apply` at each shift change, and it finds the shift by the clock.

## What's proved, and what's only tested

A rule that's proved holds for every input, and is about the files as a run read them. Where it rests
on a look at a folder, it's proved that the look is made and obeyed on every run, but the folder may change
afterward. Nothing has been tried on a real controller, a network share or a real disk that ignores case.
The known gaps are under [Limits](#limits).

### The three promises

1. **Every job's setup is there before its shift, or the shift is reported as impossible.** This is proved
   of the plan, and it's proved that `apply` carries out the plan's first shift. Every run checks the folder
   again before it says Ready. That an undisturbed swap succeeds is only tested.
2. **A folder never exceeds its slots, even midway through a swap.** It's proved that the plan fits, that
   every entry is counted, and that a file is only added after a new listing has shown a free slot. That
   the count holds after a kill, a power cut or a disk failure is only tested.
3. **An edited setup is saved for review before it's removed.** It's proved that a setup is only removed if
   the bytes just read from it have been saved, or match the record of what was loaded, which only ever
   gets a master. That no edit is lost in a crash is only tested.

### What else is proved

- **Plans.** A shift is only called impossible if a job has no master or no short name, or its setups don't
  fit. A shift loads just the setups that are missing or need a reload, and unloads no more than it has
  to, taking those whose next use is furthest away. A copy counts as edited just when it matches neither
  what was loaded nor its master.
- **Swaps.** Only a master is loaded, and it's written in full before it gets its real name. Nothing is
  renamed or removed but a setup or its temporary file, and a rename is only to a name that was just seen
  to be free. No edit is saved over a different file that was seen in review/. A needed copy is reloaded
  if it was found empty, or found rejected and unlike its master.
- **Refusals.** Without `--emptied`, no swap begins on an empty folder whose records say that it was left
  Ready. Without `--shift`, none begins unless its shift was found to be at most an hour away.
- **Short names.** They're saved before any setup is loaded, and no recorded name is dropped or changes its
  meaning. names.csv never replaces the name that was found for a setup. Each setup on a sheet has its
  chosen name there, if it has one, or is in the list of those that don't.
- **Reviews.** Of the copies that were found, `review` lists just the undecided edits that aren't empty and
  differ from their masters. A decision is only made if exactly one of those has the given code. `accept`
  replaces the master in one step, once the old one is in history/. It refuses an edit just when the master
  can't be read, or when the edit isn't known to come from it and `--overwrite` wasn't given.
- **Every command.** It waits for its turn before it goes by the CSV files, and prints no report during
  that turn. No empty setup is loaded or made a master. `plan`, `sheet` and `review` write no file, only
  `accept` opens the library for writing, and no decision opens a machine's folder for that.

Every run also checks that nothing is written outside machines/, `MACHINE_MOUNTS`, records/, review/,
library/ and history/. A link in one of those can't lead into another, apart from machines/ into the mounts.

### What else is only tested

- **What feeds the proofs.** That covers reading the CSV files, the masters, the records and the clock,
  even as the clocks change. It covers opening the right folder, telling our files from other people's,
  and whether the records say rightly that a machine was left Ready. A link that leads nowhere is tested
  at each path in records/ and review/ but an edit's note.
- **What's printed.** That covers the exit code, the reason for an impossible shift, a sheet's rows and
  warnings, and that `plan` shows what `apply` will do.
- **Names and paths.** That covers how they're spelled, which the proofs share with the code, finding a
  setup's final name, and that a setup gets its chosen name, or another, whichever shift a run begins at.
- **The choice of shift and swaps.** That covers picking the selected machines' earliest shift, giving every
  machine its turn, refusing an empty machine in `plan` and `sheet`, and making the fewest loads possible.
- **Edits and decisions.** That covers finding the copies, which of them a decision covers and for how
  long, which master each came from, the codes, the list's order and the numbers in history/.
- **Crashes.** After a simulated kill, power cut or disk failure, no setup or master is half written, no
  master is lost, no waiting edit is hidden and no rejected copy runs.
- **Runs at the same time.** Runs on one computer take turns, and plants that share a library give each
  master only its own edits and lose none. The proofs about `accept` rest on this.

## The commands

    recipes plan         # every coming shift's swaps, operators' edits, and the name lookup sheets
    recipes apply        # carry out the swaps for the next shift
    recipes sheet        # just the name lookup sheets
    recipes review       # the operators' edits that wait for a decision, each with its code
    recipes accept CODE  # make an edit the master
    recipes reject CODE  # turn an edit down

The first four take `--machine NAME`. The first three take `--shift "2030-01-07 14:00"` to begin at
another shift than the next by the local clock. Run `apply` at the shift change. It's safe to run
again, and that's also how to finish one that was interrupted. If the next shift is over an hour
away, `apply` changes nothing and asks for `--shift`, since an earlier one may be running.

One `apply` loads one start time. For a machine that has no jobs then, it gives that machine's next
shift, if there is one. With `--machine`, the next shift is that machine's own, so where shifts are
staggered, run `apply --machine NAME` for each. It exits with 2 if the machine has none to come.

Runs in one plant take turns. Each goes by the CSV files as they are when its turn begins.

A short name is only final once an `apply` on that machine has recorded it. Until then a rush job
can take it, so the lookup sheet ends with a line such as
`Not final until applied: LID.SET, TUB.SET`. Print that sheet again after the next `apply`.

The exit code is 1 if a shift is impossible, 2 for bad input or a refusal, and 3 if a machine was
found empty or couldn't be read or changed, records or saved edits couldn't be read, a decision couldn't
be written, or the report couldn't be printed. The other machines still get their turn after a 1 or a 3.

## The plant's folder

| Name | What it holds |
|-|-|
| machines.csv | The columns `machine`, `slots` and, optionally, `name_length` (before the dot; 8 by default) |
| schedule.csv | The columns `shift` (its start), `machine`, `job` and `setup` (a path in library/). List a job in every shift that it runs in |
| names.csv | Optional. The columns `setup` and `name`, to [choose a setup's short name](#choose-the-short-names) |
| library/ | The master setups, in any format. Only `accept` changes it |
| history/ | Written by `accept`: each master that it replaced, as SETUP.1, SETUP.2 and so on |
| machines/NAME/ | Each machine's folder. Mount it here, or link to it and set `MACHINE_MOUNTS` to a folder that holds the links' targets, such as /mnt |
| review/NAME/ | Written by `apply`: each rescued edit, with a note of what changed |
| records/NAME/ | The short names, a copy of what was loaded, whether a swap is unfinished, where each saved edit came from, and the decisions. Keep it |

## Review the edits

After the example above, the lid's edit is in review/. Make another, to the cap that's still on the machine:

```sh
echo 'melt = 260' > machines/press-1/BOTTL8W7.SET
recipes review
```

```text
dc90b556  press-1  bottle-cap-28mm.set  on the machine as BOTTL8W7.SET
  - line 1: melt = 220
  + line 1: melt = 260
86f8f351  press-1  lid.set  saved as review/press-1/2030-01-07T1400_LID.SET
  - line 1: melt = 205
  + line 1: melt = 209
```

Each is compared with today's master. Decide them by their codes:

```sh
recipes accept 86f8f351
recipes reject dc90b556
recipes apply --shift '2030-01-07 22:00'
recipes review
```

```text
Accepted 86f8f351 from press-1. The old lid.set is history/lid.set.1
Rejected dc90b556 from press-1.
press-1: 2030-01-07 22:00, for J4
  rescued   BOTTL8W7.SET  to review/press-1/2030-01-07T2200_BOTTL8W7.SET
  unloaded  BOTTL8W7.SET  bottle-cap-28mm.set
  loaded    BOTTL8W7.SET  bottle-cap-28mm.set
  Ready.
No edits are waiting.
```

- A decision changes no machine and removes nothing from review/. `apply` loads the new master, or
  replaces the rejected copy, when that setup is next needed.
- A code stands for exact bytes, so it's refused if the file has changed since it was listed.
- An edit that's marked `Made from an older or unknown master.` could undo somebody's revision, so
  `accept` needs `--overwrite` for it. Edits that earlier versions saved are always marked. One
  whose master can't be read can only be rejected.
- A decision covers the copies that exist, and the one that's saved when the machine's is unloaded.
  If an operator changes that copy further, or repeats the edit after a reload, it waits as a new one.
  The exception is a reload that replaces an empty copy. The decision outlasts that, until a later swap
  or decision sees other bytes there.
- After exit code 3, run the command again. It finishes, or says that nothing waits under that code.
  A killed `accept` may leave a file named .accepting beside the master, which the next one in that
  folder removes.
- Plants may link to one library, so long as their `accept`s run on one computer. On two computers, they
  could put one setup's edit in another's master. If two plants accept edits of one setup at the same
  moment, the later may exit with 3 and change no master. An old master is kept in the history/ of the
  plant that replaced it.

## Choose the short names

Left to itself, the program calls part-58-mold.set PART57Z2.SET. To call it M58.SET, put this in
names.csv before the first `apply` whose machine has it in the schedule:

```csv
setup,name
part-58-mold.set,M58
```

The setup is spelled just as in schedule.csv, in the same case. The name is the part before the dot,
and is put in capitals. The extension still comes from the setup. A listed setup gets its name on every
machine, unless there:
- it already has a final name, which it keeps
- the name is over `name_length`
- somebody else's file has the name. An exact copy of a scheduled setup's master is taken to be the
  setup
- another setup has the name, because it comes earlier in the schedule or the name is final for it.
  A final name isn't given out again, even once its setup has left the folder and the schedule.

It's then named as if it had no row, and that machine's sheet says so below its table:

```text
  Not named as in names.csv: part-58-mold.set, tub.set
```

A bad row stops any command with exit code 2, and gives its line, as in `names.csv:3`. A row is bad if:
- a field is empty
- the name has anything but A to Z in either case, digits, - and _, or is a device's, such as CON
- an earlier row has that setup, or that name in either case.

A row for a setup that the library lacks is no error, so a misspelled one is just ignored.

## Limits

### Shares and links

A share that isn't mounted looks like a wiped machine. So if a machine's last swap ended Ready and
its folder now has no entry at all, `plan`, `apply`, `sheet` and `review` report it with exit code 3
and leave it alone. Mount it, or if it really was wiped, give `plan`, `apply` or `sheet` the options
`--machine NAME --emptied`.

That can't catch an unmounted share, which `apply` then loads and calls Ready, if:
- the machine was never loaded, or its records are lost
- its last swap didn't end Ready, as when the share dropped in the middle of it, or a file was open
- the bare mount point has anything in it, such as a .keep file, or files that an earlier `apply` put there.

Such a share counts as reloaded, so a rejected copy on it is a new edit when it comes back.

Where you can, link to a folder inside the share, which is then reported as missing. Mount shares
so that they time out, since one that hangs holds up the later machines and every run that waits its turn.

Runs on two computers that share the plant's folder may not take turns.

review/ and records/ may be links to a share. If either, or anything that's read from it, is a link that
leads nowhere, the command names that link and exits with 3. It prints no plan or sheet that rests on it,
doesn't say that no edits are waiting, and decides no edit of a machine that the link affects. Link to a
folder inside the share, since a bare mount point looks like a folder with nothing in it yet.

### When to run `apply`

Within the hour before a shift, `apply` goes ahead even if it unloads a running job's setup, and doesn't say
that the setup is in use.

Where shifts are staggered, a late `apply` may pass a machine over. If p1's shift has begun and p2's is
within the hour, it loads p2, says that p1 has no jobs then, and exits with 0. `plan` no longer shows p1's
job either. Use `--shift` to load a shift that has begun.

### Short names

- If names.csv misspells a setup, `apply` makes another name final with no warning, and correcting the row
  renames nothing. Nor does `apply` warn when a chosen name is passed over, so read the sheet first.
- Choosing a name disowns a copy that was put on a machine by hand under the usual one, unless an `apply`
  has recorded that. The copy then keeps its slot as somebody else's file.
- Any file that's saved under a setup's final name, in either case, is taken to be that setup, even if it
  was never loaded. So an operator's own M58.SET may be moved to review/ and replaced.
- If records/ is lost, an edited setup stays on its machine as somebody else's file, and `review` doesn't
  list it. The setup is loaded again under another name.

### Files on a machine

A setup is empty if it has exactly 0 bytes. An empty master counts as unreadable, so its shifts are
impossible. An empty copy is treated as a rejected edit: `plan` says that it's empty, `review` doesn't
list it, and `apply` replaces it when it's next needed. Seeing a copy empty doesn't end a decision on it.
A partly written setup isn't detected. Such a master is loaded as far as it goes, and such a copy runs as
an operator's edit.

If two entries on a machine differ only in case and have a setup's final name, such as LID.SET and
lid.set, that machine is reported with exit code 3 until one is moved. Its decisions stay in force.

A machine doesn't wait for its turn. So a file that an operator adds during a swap can overfill the folder,
and one that's saved under a name in the instant that a setup is renamed to it is replaced.

### Other limits

- A bad row in any CSV file stops every command for the whole plant, even if it's a past job on a machine
  that machines.csv no longer has.
- A column with an unknown name is ignored with no warning, so `Name Length` leaves names at 8 characters.
- Every folder in review/ counts as a machine's. Decided edits that are filed in review/done/ wait again,
  under new codes, as those of a machine named "done".
- `sheet` leaves out a job whose setup has no readable master and no name yet, and exits with 0. `plan`
  shows its shift as impossible.
- If `--machine` is given twice, only the last counts, and the other isn't mentioned.
- Don't use ditto marks in a CSV file. Two adjacent rows whose job is `"` are read as one, so the first
  one's setup isn't loaded, and the machine is still called Ready.
- An edit's description can mislead, so compare the files if in doubt. Where lines repeat, it may name
  other lines than those that were adjusted. A binary setup with no zero byte is compared as text, so a
  changed byte may be called a line ending or a trailing space.
- `review` can take six times as much memory as review/ holds: 5.9 GB for 2,000 edits of 500 KB.
  `accept` and `reject` read the same files.
- A master that's saved by hand in the instant that `accept` replaces it is lost.
- If `apply` is stopped while it saves the names, and the power then fails before the disk catches
  up, a sheet printed in between may have lacked its "Not final" warning.
