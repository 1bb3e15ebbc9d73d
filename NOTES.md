# Notes

## Rules that must always hold
1. Every job's setup is on its machine before its shift starts, or I'm told that the shift is
   impossible, and why.
2. A machine's folder never holds more files than it has slots, even midway through a swap or after
   a crash.
3. An operator's edit is never lost: it's saved for review before it's removed. Rule 2 outranks this
   for the instant between a load's look and its rename, since on NFS doing both in one step takes
   an extra slot. An edit that's saved under that name just then is replaced.
4. When room is needed, the setups that go are those whose next use is furthest away, and no more go
   than have to.
5. A name that a sheet prints with no warning never comes to mean another setup on that machine. Nor
   does any name that an `apply` has recorded.
6. A machine never sees half a setup under a setup's name.
7. A preview or a `review` changes nothing, and nothing ever changes a file that isn't a setup.
   `accept` and `reject` never change a machine or remove a saved edit.
8. A machine that we left Ready and now find empty is never written to or called Ready, unless I say
   that it was emptied. Running `apply` again still finishes an interrupted swap.
9. Without `--shift`, no machine is changed over an hour before its shift.
10. Only `accept` changes a master, and only to the edit of that setup that its code stands for, which
    is never empty. Even after a crash, or beside another plant's `accept` on the same computer, the
    master is whole and the one that it replaced is kept.
11. A saved edit that isn't empty stays listed until it's decided or matches its master.
12. `apply` never says Ready for a job whose setup it found empty or rejected, or for one that had left
    the schedule before its turn began.
13. Without names.csv, every answer is what it was before names could be chosen.
14. A sheet shows each of its setups that names.csv lists under its chosen name, or says that it
    doesn't.
15. Records or saved edits behind a link that leads nowhere are reported, and never taken to be none.

## Other rules
- The next shift goes by the local clock, so a second `apply` repeats the first and never runs
  ahead.
- An operator's edit stays in use until its slot is needed, its master is revised or it's rejected.
  It's saved for review when it's unloaded, and not before. An accepted one is no longer an edit.
- Other people's files stay, even a copy of a master that isn't scheduled on that machine. Each
  takes a slot, so it can make a shift impossible.
- An impossible shift leaves its machine alone, and the other machines are loaded.
- There's no limit on how long a machine may take to answer. A share that hangs is for the mount's
  timeout to end, and until then it holds up the later machines and every run that waits its turn.
- A setup with no final name gets the one that names.csv chooses, or else its own, in capitals, if
  that fits and is free. Any other gets its first letters and a three-character code. Its extension is
  cut to three characters.
- A recorded name never passes to another setup, even if names.csv chooses it and its own setup has
  left the folder and the schedule. A sheet that's still on the wall would name the wrong setup.
- A chosen name isn't reserved, so an earlier setup in the schedule can get it as its own name or code.
- A row of names.csv has to spell its setup's path just as schedule.csv does, in the same case.
- Names are given in the order of the machine's whole schedule, past shifts included, so they don't
  depend on the clock or on `--shift`. One that no `apply` has recorded yet can still change, if the
  schedule, names.csv, the library or the machine's folder does.
- A swap records the names for that machine's whole schedule, even if it loads nothing. An `apply`
  that finds its shift impossible, or finds no jobs for it, records none.
- A file is taken to be a setup if it has that setup's recorded name, in either case. So is an exact
  copy of the master under the name that it would get, if the schedule lists it for that machine and no
  other entry has that name in another case. If one does, both are other people's.
- Every entry in a machine's folder takes a slot, even a subfolder or a hidden file. But a subfolder
  or a link under a setup's recorded name stops that machine as unreadable, until it's moved.
- If `name_length` is lowered, a setup whose name is now too long is loaded from its master under a
  new one, which may be its chosen name. The old copy, and any edit in it, is kept as a spare until
  its slot is needed.
- "Not named as in names.csv" goes by the name that a setup is loaded under now. If the sheet only has
  spares of it under older names, it's listed unless one of those is the chosen name. A setup with
  several rows is listed in the place of its first.
- A job whose master is missing or unreadable makes its shift impossible, even if the machine has a
  copy. Links inside the library aren't followed.
- The planner keeps no setup for the sake of an impossible shift.
- A setup whose master was revised is reloaded when it's next needed. Its old copy will never run,
  so for rule 4 it counts as never needed: it goes before any copy that a job will use, and ties
  with a setup that has no job left. With a.set and b.set in two slots, a.set revised, and c.set and
  then a.set to come, b.set goes. A rejected or empty copy counts the same, as an edited one.
- A copy that matches the library's master isn't an edit, and isn't saved for review, whether or not
  a job still needs it, and even if it was once rejected. The next swap records it as what was loaded.
- Where next uses tie, an unedited setup goes before an edited one, and after that the short name
  that sorts last.
- A machine with no job in a shift isn't touched, even if it's over its slots. `apply` doesn't look
  at its folder, so it doesn't report one that's missing or empty.
- A machine counts as left Ready if its records have an original and no file named `unfinished`,
  which is there from the start of a swap until one ends Ready. Earlier versions wrote no such file,
  so a machine that one of them left empty in mid-swap needs `--emptied`.
- `--emptied` is only remembered by a swap. After a preview or an impossible shift, it's needed
  again. The machine keeps its short names.
- A shift is the next one until its first minute is over.
- `--shift` may name any machine's shift, even with `--machine`. If it isn't that machine's, `apply`
  says that it has no jobs then, and exits with 0.
- `plan` and `sheet` still show a machine that has no shift to come, even with `--machine`.
- `apply` needs no `--shift` at exactly an hour before. Within that hour it goes ahead, even if it
  unloads a running job's setup.
- That hour is real time, even when the clocks change. A start that they show twice counts as the
  first, and one that they skip counts as if they hadn't changed yet.
- A column with an unknown name is ignored, even a misspelled `name_length`.
- A bad row in any CSV file, such as a job for an unknown machine, stops the whole run, whatever the
  command. So does a names.csv that can't be read, has no header or is a link that leads nowhere.
- A setup that another program has open for writing isn't unloaded, where the disk can tell.
- A rescued file keeps only the last 200 characters of its name. Its note has all of it.
- During a swap, a file is briefly named NAME.~IN or NAME.~RM, in its own slot.
- An edit's code is the first eight hex digits of the SHA-256 of the machine's name, a newline, the
  setup's path, a newline and the bytes. It has to be given in full, in lowercase.
- `review` goes by machines.csv, then the setup's path, then the place. It shows an edit at the first
  of its copies that waits: the machine's, and then the saved ones by name. That copy decides the
  warning. An edit that an interrupted swap left as NAME.~RM is on the machine.
- Every folder in review/ counts as a machine's. Those that machines.csv no longer has come last, by
  name, and `--machine` can't name them.
- A saved edit's setup is taken from the records, or else its note, or else its name. One that can't
  be read, or whose setup can't be told, is reported with exit code 3. Other files are ignored.
- A saved copy that's changed by hand is a new edit, from an unknown master.
- If an edit is decided from its saved copy while its machine can't be read, a copy with the same
  bytes that's found there later counts as decided, until a swap or a decision sees other bytes there
  or the setup is reloaded.
- A decision outlasts the replacing of an empty copy, until a later swap or decision sees other bytes
  there. Whoever emptied it may still be saving the decided bytes.
- One machine's broken link in records/ or review/ doesn't stop a decision on another's edit, since that
  would keep a bad edit running. The decision is made and printed, and the link is reported with exit code 3.
- A decided copy that's changed and then changed back is still decided, unless a swap or a decision
  saw it in between.
- `review` says "No edits are waiting." of an empty list even if a machine couldn't be read, and
  `accept` and `reject` only mention such a machine if the code isn't found. Neither is so of a broken
  link in records/ or review/. `review` has no `--emptied`.
- A link in records/ or review/ that can't be followed counts as leading nowhere, even if that's only
  because it leaves its folder. While a machine's records are behind one, its saved edits are all listed.
  `apply` only reads review/ to save an edit. If it can't, the edit stays on the machine as NAME.~RM.
- A damaged records/NAME/edits.json makes its machine unreadable. Its saved edits are then all listed,
  and deciding one is exit code 3, since the decision can't be recorded.
- An `accept` that's run again after a failure may keep the old master twice, under two numbers. One
  that stopped just after replacing the master leaves the edit undecided: it matches its master, so it
  only waits again if that's revised.
- `accept` keeps a master's permissions, and replaces it even if it's read-only.
- A setup whose name leaves no room for .N in a file's name can't be accepted.
