# Notes

## Open questions about the spec
None.

## Rules that must always hold
1. Every job's setup is on its machine before its shift starts, or I'm told that the shift is
   impossible, and why.
2. A machine's folder never holds more files than it has slots, even midway through a swap or after
   a crash.
3. An operator's edit is never lost: it's saved for review before it's removed. Rule 2 outranks this
   for the instant between a load's look and its rename, since on NFS doing both in one step takes
   an extra slot. An edit that's saved under that name just then is replaced.
4. When room is needed, the setups that go are those whose next use is furthest away, and no more go
   than have to.
5. A name that a sheet prints with no warning never comes to mean another setup on that machine. Nor
   does any name that an `apply` has recorded.
6. A machine never sees half a setup under a setup's name.
7. A preview changes nothing, and nothing ever changes the library or a file that isn't a setup.
8. A machine that we left Ready and now find empty is never written to or called Ready, unless I say
   that it was emptied. Running `apply` again still finishes an interrupted swap.
9. Without `--shift`, no machine is changed over an hour before its shift.

## Other rules
- The next shift goes by the local clock, so a second `apply` repeats the first and never runs
  ahead.
- An operator's edit stays in use until its slot is needed or its master is revised. It's saved for
  review then, and not before.
- Other people's files stay, even a copy of a master that isn't scheduled on that machine. Each
  takes a slot, so it can make a shift impossible.
- An impossible shift leaves its machine alone, and the other machines are loaded.
- There's no limit on how long a machine may take to answer. A share that hangs is for the mount's
  timeout to end, and until then it holds up the later machines and every run that waits its turn.
- A setup keeps its own name, in capitals, if that fits and is free. Any other gets its first letters
  and a three-character code. Its extension is cut to three characters.
- Names are given in the order of the machine's whole schedule, past shifts included, so they don't
  depend on the clock or on `--shift`. One that no `apply` has recorded yet can still change, if the
  schedule, the library or the machine's folder does.
- A swap records the names for that machine's whole schedule, even if it loads nothing. An `apply`
  that finds its shift impossible, or finds no jobs for it, records none.
- A file is taken to be a setup if it has that setup's recorded name, in either case. So is an exact
  copy of the master under the name that it would get, if the schedule lists it for that machine.
- Every entry in a machine's folder takes a slot, even a subfolder or a hidden file. But a subfolder
  or a link under a setup's recorded name stops that machine as unreadable, until it's moved.
- If `name_length` is lowered, a setup whose name is now too long is loaded from its master under a
  new one. The old copy, and any edit in it, is kept as a spare until its slot is needed.
- A job whose master is missing or unreadable makes its shift impossible, even if the machine has a
  copy. Links inside the library aren't followed.
- The planner keeps no setup for the sake of an impossible shift.
- A setup whose master was revised is reloaded when it's next needed. Its old copy will never run,
  so for rule 4 it counts as never needed: it goes before any copy that a job will use, and ties
  with a setup that has no job left. With a.set and b.set in two slots, a.set revised, and c.set and
  then a.set to come, b.set goes.
- A copy that matches the library's master isn't an edit, and isn't saved for review, whether or not
  a job still needs it. The next swap records it as what was loaded.
- Where next uses tie, an unedited setup goes before an edited one, and after that the short name
  that sorts last.
- A machine with no job in a shift isn't touched, even if it's over its slots. `apply` doesn't look
  at its folder, so it doesn't report one that's missing or empty.
- A machine counts as left Ready if its records have an original and no file named `unfinished`,
  which is there from the start of a swap until one ends Ready. Earlier versions wrote no such file,
  so a machine that one of them left empty in mid-swap needs `--emptied`.
- `--emptied` is only remembered by a swap. After a preview or an impossible shift, it's needed
  again. The machine keeps its short names.
- A shift is the next one until its first minute is over.
- `--shift` may name any machine's shift, even with `--machine`. If it isn't that machine's, `apply`
  says that it has no jobs then, and exits with 0.
- `plan` and `sheet` still show a machine that has no shift to come, even with `--machine`.
- `apply` needs no `--shift` at exactly an hour before. Within that hour it goes ahead, even if it
  unloads a running job's setup.
- That hour is real time, even when the clocks change. A start that they show twice counts as the
  first, and one that they skip counts as if they hadn't changed yet.
- A column with an unknown name is ignored, even a misspelled `name_length`.
- A bad row in either CSV file, such as a job for an unknown machine, stops the whole run.
- A setup that another program has open for writing isn't unloaded, where the disk can tell.
- A rescued file keeps only the last 200 characters of its name. Its note has all of it.
- During a swap, a file is briefly named NAME.~IN or NAME.~RM, in its own slot.
