# recipes

Keeps the right setup files on molding machines that have only a few memory slots. It looks ahead
through the job schedule, and at each shift change unloads the setups whose next use is furthest
away. A setup that an operator has edited is saved for review before it goes.

Build it with `stet release -o out/recipes`, and put that folder on your PATH. Run it in the plant's
folder:

    recipes plan     # every coming shift's swaps, operators' edits, and the name lookup sheets
    recipes apply    # carry out the swaps for the next shift
    recipes sheet    # just the name lookup sheets

Each takes `--machine NAME`, and `--shift "2030-01-07 14:00"` to begin at another shift than the next
by the local clock. Run `apply` at the shift change. It's safe to run again, and that's also how to
finish one that was interrupted. If the next shift is over an hour away and an earlier one may be
running, it asks for `--shift`.

The exit code is 1 if a shift is impossible, 2 for bad input, and 3 if a machine couldn't be read or
changed. The other machines still get their turn after a 1 or a 3.

## The plant's folder

| Name | What it holds |
|-|-|
| machines.csv | The columns `machine`, `slots` and, optionally, `name_length` (before the dot; 8 by default) |
| schedule.csv | The columns `shift` (its start), `machine`, `job` and `setup` (a path in library/). List a job in every shift that it runs in |
| library/ | The master setups, in any format. It's only ever read |
| machines/NAME/ | Each machine's folder. Mount it here, or link to it and set `MACHINE_MOUNTS` to a folder that holds the links' targets, such as /mnt |
| review/NAME/ | Written by `apply`: each rescued edit, with a note of what changed |
| records/NAME/ | Written by `apply`: the short names, and a copy of what was loaded. Keep it |

## Try it

In an empty folder:

```sh
mkdir -p library machines/press-1
echo 'melt = 220' > library/bottle-cap-28mm.set
echo 'melt = 205' > library/lid.set
echo 'melt = 240' > library/tub.set
printf 'machine,slots\npress-1,2\n' > machines.csv
cat > schedule.csv <<END
shift,machine,job,setup
2030-01-07 06:00,press-1,J1,bottle-cap-28mm.set
2030-01-07 06:00,press-1,J2,lid.set
2030-01-07 14:00,press-1,J3,tub.set
2030-01-07 22:00,press-1,J4,bottle-cap-28mm.set
END

recipes apply
echo 'melt = 209' > machines/press-1/LID.SET    # an operator's adjustment
recipes plan
recipes apply --shift '2030-01-07 14:00'
```

The last two commands print:

```text
press-1: 2 of 2 slots in use
  LID.SET (lid.set) was edited on the machine:
    - line 1: melt = 205
    + line 1: melt = 209
  2030-01-07 06:00, for J1, J2
    no swaps
  2030-01-07 14:00, for J3
    unload  LID.SET  lid.set  (edited: will be saved for review)
    load    TUB.SET  tub.set
  2030-01-07 22:00, for J4
    no swaps

Name lookup sheet for press-1
  File          Setup                Jobs
  BOTTL8W7.SET  bottle-cap-28mm.set  J1, J4
  LID.SET       lid.set              J2
  TUB.SET       tub.set              J3
press-1: 2030-01-07 14:00, for J3
  rescued   LID.SET  to review/press-1/2030-01-07T1400_LID.SET
  unloaded  LID.SET  lid.set
  loaded    TUB.SET  tub.set
  Ready.
```

## What's proved, and what's only tested

Proved, for all inputs:
- The check of a shift passes if, and only if, each of its jobs has a master and a short name, and
  they fit in the room that's left for setups.
- The planner's batches, taken in order, leave each shift with all its setups, within that room.
- A batch unloads a setup that its shift doesn't need only to make room, and never keeps a spare one
  that's needed later than one that goes. A copy whose master was revised counts as never needed.
- Giving out a short name never changes what an earlier one means.
- The code that unloads a setup deletes it only if what it just read matches the record of what was
  loaded, or has been saved for review.
- `plan` and `sheet` write no file.

Checked on every run:
- The folder is listed just before each load, which goes ahead only if a slot is free. It's listed
  again before the machine is called ready.
- Nothing outside machines/, `MACHINE_MOUNTS`, records/ and review/ can be written.

Only tested:
- What feeds the proved parts: reading the schedule and the folders, counting other files against
  the slots, telling an edit from a revised master, giving each batch the shifts that follow it, and
  keeping the records between runs.
- What uses their answers: carrying out the batch, and what's printed.
- A plan makes the fewest loads possible, by comparison with a search of every choice.
- The slot count holds, no edit is lost and no half-written setup shows, at each file operation of a
  swap and after a simulated kill, power cut or disk failure. Two runs at once take turns.

A machine takes no lock, so two things can't be ruled out. A file that an operator adds during a swap
can overfill the folder, and one that's saved under a setup's name in the instant that setup is
renamed into place is replaced. Nothing has been tried on a real controller or network share.
