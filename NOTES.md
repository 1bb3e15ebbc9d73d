# Notes

## Open questions about the spec
- **Which batch is "the next"?** We take it to be the next shift to start by the local clock, so a
  second `apply` repeats the first and never runs ahead. `--shift` names another.
- **Should a job run with an operator's edit, or with the master?** The edit stays in use until its
  slot is needed or the master is revised. It's saved for review then, and not before.
- **May we remove a file that we didn't load?** We never do, since it may be the machine's own. It
  takes a slot, so it can make a shift impossible.
- **Should part of an impossible shift be loaded?** We leave that machine as it is, and load the
  other machines.

## Rules that must always hold
1. Every job's setup is on its machine before its shift starts, or I'm told that the shift is
   impossible, and why.
2. A machine's folder never holds more files than it has slots, even midway through a swap or after
   a crash.
3. An operator's edit is never lost: it's saved for review before it's removed.
4. When room is needed, the setups that go are those whose next use is furthest away, and no more go
   than have to.
5. A short name on a machine never comes to mean another setup, so an old lookup sheet never points
   at the wrong one.
6. A machine never sees half a setup under a setup's name.
7. A preview changes nothing, and nothing ever changes the library or a file that we didn't load.
