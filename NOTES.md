# Notes

## Rules that must always hold
1. Every job's setup is on its machine before its shift starts, or I'm told that the shift is
   impossible, and why.
2. A machine's folder never holds more files than it has slots, even midway through a swap or after
   a crash.
3. An operator's edit is never lost: it's saved for review before it's removed. Rule 2 outranks this
   for the instant between a load's look and its rename, since on NFS doing both in one step takes
   an extra slot. An edit that's saved under that name just then is replaced.
4. When room is needed, the setups that go are those whose next use is furthest away, and no more go
   than have to.
5. A name that a sheet prints with no warning never comes to mean another setup on that machine. Nor
   does any name that an `apply` has recorded.
6. A machine never sees half a setup under a setup's name.
7. A preview or a `review` changes nothing, and nothing ever changes a file that isn't a setup.
   `accept` and `reject` never change a machine or remove a saved edit.
8. A machine that we left Ready and now find empty is never written to or called Ready, unless I say
   that it was emptied. Running `apply` again still finishes an interrupted swap.
9. Without `--shift`, no machine is changed over an hour before its shift.
10. Only `accept` changes a master, and only to the edit of that setup that its code stands for, which
    is never empty. Even after a crash, or beside another plant's `accept` on the same computer, the
    master is whole and the one that it replaced is kept.
11. A saved edit that isn't empty stays listed until it's decided or matches its master.
12. `apply` never says Ready for a job whose setup it found empty or rejected, or for one that had left
    the schedule before its turn began.
13. A sheet shows each of its setups that names.csv lists under its chosen name, or says that it
    doesn't.
14. Records or saved edits behind a link that leads nowhere are reported, and never taken to be none.

## Other rules
README.md gives the rest, and the known limits.

### Shifts
- A shift is the next one until its first minute is over, so a second `apply` repeats the first and
  never runs ahead.
- `apply` needs no `--shift` at exactly an hour before. That hour is real time, even when the clocks
  change. A start that they show twice counts as the first, and one that they skip counts as if they
  hadn't changed yet.
- `--shift` may name any machine's shift, even with `--machine`. If it isn't that machine's, `apply`
  says that it has no jobs then, and exits with 0.
- A machine with no job in a shift isn't touched, even if it's over its slots. `apply` doesn't look
  at its folder, so it doesn't report one that's missing or empty. `plan` and `sheet` show a machine
  even if it has no shift to come.

### Plans and swaps
- A job whose master is missing or unreadable makes its shift impossible, even if the machine has a
  copy. Links inside the library aren't followed.
- An impossible shift leaves its machine alone, and no setup is kept for its sake.
- A copy needs a reload if it's empty or was rejected, or if it differs from today's master and isn't
  known to come from it. It's reloaded when it's next needed. It will never run as it is, so for rule 4
  it ties with a setup that has no job left.
- Where next uses tie, an unedited setup goes before an edited one, and after that the short name
  that sorts last. An empty copy counts as edited.
- During a swap, a file is briefly named NAME.~IN while it's incoming, or NAME.~RM while it's outgoing,
  in its own slot.
- A setup that another program has open for writing isn't unloaded, where the disk can tell.

### A machine's folder
- Every entry takes a slot, even a subfolder or a hidden file. Other people's stay, so they can make a
  shift impossible. But a subfolder or a link under a setup's final name stops that machine as
  unreadable, until it's moved.
- A file whose name isn't final is somebody else's. The exception is an exact copy of a master under the
  name that it would get, if the schedule lists that setup for the machine and no other entry has the
  name in another case.
- A machine counts as left Ready if its records have an original and no file named `unfinished`,
  which is there from the start of a swap until one ends Ready. Earlier versions wrote no such file,
  so a machine that one of them left empty in mid-swap needs `--emptied`.
- `--emptied` is only remembered by a swap. After a preview or an impossible shift, it's needed
  again. The machine keeps its short names.

### Short names
- A setup with no final or chosen name gets its own, in capitals, if that fits and is free. Any other
  gets its first letters and a three-character code. Its extension is cut to three characters.
- Names are given in the order of the machine's whole schedule, past shifts included, so they don't
  depend on the clock or on `--shift`. A chosen name isn't reserved, so an earlier setup can get it as
  its own name or code. One that isn't final can change if the schedule, names.csv, the library or the
  machine's folder does.
- A swap makes the names of that machine's whole schedule final, even if it loads nothing. An `apply`
  that finds its shift impossible, or finds no jobs for it, records none.
- If `name_length` is lowered, a setup whose name is now too long is loaded from its master under a
  new one, which may be its chosen name. The old copy, and any edit in it, is kept as a spare until
  its slot is needed.
- "Not named as in names.csv" goes by the name that a setup is loaded under now. If the sheet only has
  spares of it under older names, it's listed unless one of those is the chosen name. A setup with
  several rows is listed in the place of its first.
- A names.csv that can't be read, has no header or is a link that leads nowhere stops every command, as
  a bad row does.

### Operators' edits
- An edit stays in use until its slot is needed or it needs a reload. It's saved for review when it's
  unloaded, and not before.
- A copy that matches its master isn't an edit, and isn't saved, whether or not a job still needs it,
  and even if it was once rejected. The next swap records it as what was loaded.
- A rescued file keeps only the last 200 characters of its name. Its note has all of it.
- An edit's code is the first eight hex digits of the SHA-256 of the machine's name, a newline, the
  setup's path, a newline and the bytes. It has to be given in full, in lowercase.
- `review` goes by machines.csv, then the setup's path, then the place. Machines that only review/ has
  come last, by name, and `--machine` can't name them.
- An edit is shown at the first of its copies that waits: the machine's, even if that's NAME.~RM, and
  then the saved ones by name. That copy decides whether it's marked as from an older master.
- A saved edit's setup is taken from the records, or else its note, or else its name. One that can't
  be read, or whose setup can't be told, is reported with exit code 3. Other files are ignored.
- A saved copy that's changed by hand is a new edit, from an unknown master.

### Decisions
- A decision on a machine's copy lasts until that setup is reloaded, or a swap or a decision sees other
  bytes there. So a copy that's changed and changed back in between is still decided. If the machine
  couldn't be read when its saved edit was decided, the same holds for a copy that's found there later.
- A decision outlasts the replacing of an empty copy, until a later swap or decision sees other bytes
  there. Whoever emptied it may still be saving the decided bytes.
- `accept` keeps a master's permissions, and replaces it even if it's read-only. A setup whose name
  leaves no room for .N in a file's name can't be accepted.
- An `accept` that's run again after a failure may keep the old master twice, under two numbers. One
  that stopped just after replacing the master leaves the edit undecided: it matches its master, so it
  only waits again if that's revised.

### What can't be read
- `review` says "No edits are waiting." of an empty list even if a machine couldn't be read, and
  `accept` and `reject` only mention such a machine if the code isn't found. Neither is so of a broken
  link in records/ or review/.
- One machine's broken link doesn't stop a decision on another's edit, since that would keep a bad edit
  running. The decision is made and printed, and the link is reported with exit code 3.
- A link in records/ or review/ that can't be followed counts as broken, even if that's only because it
  leaves its folder.
- A machine whose records/NAME/edits.json is damaged, or is behind a broken link, is unreadable. Its saved
  edits are then all listed, and deciding one is exit code 3.
- `apply` only reads review/ to save an edit. If it can't, the edit stays on the machine as NAME.~RM.
