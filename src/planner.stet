// Decides what to load and unload on one machine at each shift change. Setups are known here only
// by their short names.

// The setups in a machine's folder.
pub data Memory {
  held: Set<Text>,
  edited: Set<Text> = Set(),     // those that an operator has changed
  to_reload: Set<Text> = Set(),  // those that can't run as they are: outdated, rejected or empty
}

// The swaps at one shift change. All the unloads come first. A setup that's reloaded is in both
// sets.
pub data Batch { unloads: Set<Text>, loads: Set<Text> }

// Whether a setup is in the folder after this batch, given whether it was before.
spec fn Batch.leaves(self, name: Text, was_held: Bool) -> Bool {
  @loads.has(name) or (was_held and not @unloads.has(name))
}

fn Memory.after(self, batch: Batch) -> Memory {
  claim every name: Text { result.held.has(name) == batch.leaves(name, @held.has(name)) }
  claim every name: Text {
    result.edited.has(name) == (@edited.has(name) and not batch.unloads.has(name))
      and result.to_reload.has(name) == (@to_reload.has(name) and not batch.unloads.has(name))
  }

  claim if @held.has_all(batch.unloads)
      and every name in batch.loads { not @held.has(name) or batch.unloads.has(name) } {
    result.held.size == @held.size - batch.unloads.size + batch.loads.size
  }

  Memory {
    held: @held.difference(batch.unloads).union(batch.loads),
    edited: @edited.difference(batch.unloads),
    to_reload: @to_reload.difference(batch.unloads),
  }
}

// How many of the later shifts go by before this copy of a setup is used. One that needs a reload
// is never used again, since it would be replaced first.
fn Memory.next_use(self, name: Text, later: [Set<Text>]) -> Int {
  claim 0 <= result <= later.size
  claim if @to_reload.has(name) {
    result == later.size
  } else {
    (every at in 0..result { not later[at].has(name) })
      and (result == later.size or later[result].has(name))
  }

  if @to_reload.has(name) { return later.size }
  later.find_where(needed => needed.has(name)) else later.size
}

// Whether it's right to unload one spare setup and keep another.
spec fn Memory.may_go_before(self, gone: Text, kept: Text, later: [Set<Text>]) -> Bool {
  (gone_wait, kept_wait) = (@next_use(gone, later), @next_use(kept, later))
  kept_wait < gone_wait or (kept_wait == gone_wait and (@edited.has(kept) or not @edited.has(gone)))
}

// Picks which of the spare setups to unload, so that only `keep` of them are left.
fn Memory.furthest(self, spare: Set<Text>, keep: Size, later: [Set<Text>]) -> Set<Text> {
  claim spare.has_all(result)
  claim result.size == max(spare.size - keep, 0)
  claim every gone in result {
    every kept in spare { result.has(kept) or @may_go_before(gone, kept, later) }
  }

  if spare.size <= keep { return Set() }

  // In a tie, an operator's tuning stays. The name settles the rest, so that the order in which the
  // files were loaded or listed doesn't matter, and `apply` does what an earlier preview showed.
  var ranked = spare.map(name => (@next_use(name, later), not @edited.has(name), name))
  ranked.sort()
  Set.of(ranked[keep..].map(((_, _, name)) => name))
}

// Plans one shift change. `room` is the number of slots that setups may take.
fn Memory.batch_for(self, needed: Set<Text>, room: Size, later: [Set<Text>]) -> Batch {
  require needed.size <= room

  // The shift has all its setups, and each that needs a reload gets it.
  claim every name in needed { result.leaves(name, @held.has(name)) }
  claim every name in needed {
    if @to_reload.has(name) { result.loads.has(name) }
  }

  // They fit, and no load writes over a file.
  claim @held.size - result.unloads.size + result.loads.size <= room
  claim @held.has_all(result.unloads)
  claim every name in result.loads { not @held.has(name) or result.unloads.has(name) }

  // Only what's missing or needs a reload is loaded, and nothing else is unloaded if a slot would
  // be left free.
  claim every name in result.loads {
    needed.has(name) and (not @held.has(name) or @to_reload.has(name))
  }

  claim needed.has_all(result.unloads)
    or @held.size - result.unloads.size + result.loads.size == room

  // No spare setup stays while one that's needed sooner goes.
  claim every gone in result.unloads {
    every kept in @held {
      needed.has(gone)
        or needed.has(kept)
        or result.unloads.has(kept)
        or @may_go_before(gone, kept, later)
    }
  }

  present = needed.intersection(@held)
  missing = needed.difference(@held)
  spare = @held.difference(needed)
  reloads = present.intersection(@to_reload)
  evicted = @furthest(spare, room - needed.size, later)

  proof sizes_add_up(@held, present, spare)
  proof sizes_add_up(needed, present, missing)
  Batch { unloads: evicted.union(reloads), loads: missing.union(reloads) }
}

// A set that's split in two is as large as its parts together.
proof fn sizes_add_up(whole: Set<Text>, first: Set<Text>, second: Set<Text>) {
  require every name: Text { whole.has(name) == (first.has(name) or second.has(name)) }
  require every name in first { not second.has(name) }
  claim whole.size == first.size + second.size

  parts = first.keys() + second.keys()
  pigeonhole(whole.keys(), name => name, parts)
  pigeonhole(parts, name => name, whole.keys())
}

// Whether a setup is in the folder once these batches have been carried out, in order.
pub spec fn is_held_after(held: Set<Text>, batches: [Batch], name: Text) -> Bool {
  batch = batches.last() else return held.has(name)
  batch.leaves(name, is_held_after(held, batches[..batches.size - 1], name))
}

// How many files these batches add to the folder.
pub spec fn growth(batches: [Batch]) -> Int {
  batches.sum(batch => batch.loads.size - batch.unloads.size)
}

// One shift change of a plan. The folder is described only by how it began and the batches since,
// so these rules don't depend on the planner's own account of it.
spec data Change {
  start: Memory,
  earlier: List<Batch>,
  batch: Batch,
  needed: Set<Text>,
  later: List<Set<Text>>,
}

spec fn Change.holds(self, name: Text) -> Bool { is_held_after(@start.held, @earlier, name) }

spec fn Change.is_first_copy(self, name: Text) -> Bool {
  every batch in @earlier { not batch.unloads.has(name) }
}

spec fn Change.is_edited(self, name: Text) -> Bool {
  @start.edited.has(name) and @is_first_copy(name)
}

spec fn Change.needs_reload(self, name: Text) -> Bool {
  @start.to_reload.has(name) and @is_first_copy(name)
}

// How many shifts go by before this copy runs.
spec fn Change.wait(self, name: Text) -> Int {
  if @needs_reload(name) { return @later.size }
  @later.find_where(needed => needed.has(name)) else @later.size
}

// It loads exactly those of the shift's setups that are missing or need a reload, and never over a
// file.
spec fn Change.loads_what_it_must(self) -> Bool {
  every name: Text {
    @batch.loads.has(name) == (@needed.has(name) and (not @holds(name) or @needs_reload(name)))
      and (not @batch.loads.has(name) or not @holds(name) or @batch.unloads.has(name))
  }
}

// A setup only goes to be reloaded, or because the folder ends up full without it.
spec fn Change.unloads_only_what_it_must(self, room: Int) -> Bool {
  size = @start.held.size + growth(@earlier) - @batch.unloads.size + @batch.loads.size
  every name in @batch.unloads {
    @holds(name) and (@batch.loads.has(name) or (not @needed.has(name) and size == room))
  }
}

// No spare setup stays while one goes that runs sooner, or as soon and is the only one edited.
spec fn Change.unloads_the_furthest(self) -> Bool {
  every gone in @batch.unloads {
    every kept: Text {
      if not @needed.has(gone)
          and @holds(kept)
          and not @needed.has(kept)
          and not @batch.unloads.has(kept) {
        @wait(kept) < @wait(gone)
          or (@wait(kept) == @wait(gone) and (@is_edited(kept) or not @is_edited(gone)))
      }
    }
  }
}

spec fn Change.is_thrifty(self, room: Int) -> Bool {
  opaque
  @loads_what_it_must() and @unloads_only_what_it_must(room) and @unloads_the_furthest()
}

spec fn change_at(start: Memory, shifts: [Set<Text>], batches: [Batch], at: Int) -> Change {
  require 0 <= at < batches.size <= shifts.size

  Change {
    start,
    earlier: batches[..at],
    batch: batches[at],
    needed: shifts[at],
    later: shifts[at + 1..],
  }
}

// Whether these batches, one for each shift, make just the swaps that rule 4 of NOTES.md allows.
pub spec fn is_thrifty(start: Memory, room: Int, shifts: [Set<Text>], batches: [Batch]) -> Bool {
  batches.size == shifts.size
    and every at in 0..shifts.size { change_at(start, shifts, batches, at).is_thrifty(room) }
}

// Returns a batch for each shift, given the setups that each needs. An impossible shift has to be
// left out, or the others would keep setups for it.
pub fn plan(take memory: Memory, room: Size, shifts: [Set<Text>]) -> List<Batch> {
  require shifts.all(needed => needed.size <= room)
  claim result.size == shifts.size
  claim every at, needed in shifts {
    every name in needed { is_held_after((old memory).held, result[..=at], name) }
  }

  claim every at in 0..shifts.size { (old memory).held.size + growth(result[..=at]) <= room }
  claim is_thrifty(old memory, room, shifts, result)
  claim if shifts.size > 0 {
    every name in shifts[0] {
      not (old memory).to_reload.has(name) or result[0].loads.has(name)
    }
  }

  var batches = List<Batch>()
  for at, needed in shifts {
    invariant batches.size == at and memory.held.size == (old memory).held.size + growth(batches)
    invariant every done in 0..at { (old memory).held.size + growth(batches[..=done]) <= room }
    invariant every name: Text {
      memory.held.has(name) == is_held_after((old memory).held, batches, name)
    }

    // Each shift that has been planned had its setups once its own batch was done.
    invariant every done in 0..at {
      every name in shifts[done] { is_held_after((old memory).held, batches[..=done], name) }
    }

    invariant every name: Text {
      is_first_copy = every batch in batches { not batch.unloads.has(name) }
      memory.edited.has(name) == ((old memory).edited.has(name) and is_first_copy)
        and memory.to_reload.has(name) == ((old memory).to_reload.has(name) and is_first_copy)
    }

    invariant every done in 0..at {
      change_at(old memory, shifts, batches, done).is_thrifty(room)
    }

    batch = memory.batch_for(needed, room, shifts[at + 1..])
    spec change = Change {
      start: old memory,
      earlier: batches,
      batch,
      needed,
      later: shifts[at + 1..],
    }

    // `memory` is a true account of the folder, so what `batch_for` claims holds of the plan.
    prove every name: Text { change.is_edited(name) == memory.edited.has(name) }
    prove every name: Text { change.needs_reload(name) == memory.to_reload.has(name) }
    prove every name: Text { change.wait(name) == memory.next_use(name, shifts[at + 1..]) }
    prove change.loads_what_it_must()
    prove change.unloads_only_what_it_must(room)
    prove change.unloads_the_furthest()
    prove change.is_thrifty(room)
    memory = memory.after(batch)
    batches.push(batch)
    prove identical(change, change_at(old memory, shifts, batches, at))
    prove every done in 0..at {
      identical(
        change_at(old memory, shifts, batches, done),
        change_at(old memory, shifts, change.earlier, done),
      )
    }
  }

  batches
}
