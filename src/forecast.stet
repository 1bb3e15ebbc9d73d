// Turns a machine's jobs into a batch of swaps for each shift, or the reasons why there can't be
// one.
import ./names { Names }
import ./planner { Batch, Memory }
import ./plant { Library }
import ./schedule { Job, Shift }
import ./survey { Survey }

pub type Obstacle = no_master(setup: Text) | no_stem(setup: Text) | too_few_slots(setups: Size)

pub type Outcome = ready(Batch) | impossible(List<Obstacle>)

// `stems` are the short names of the jobs' setups.
pub data ShiftPlan { shift: Shift, jobs: List<Job>, stems: Set<Text>, outcome: Outcome }

data Needs { stems: Set<Text>, obstacles: List<Obstacle> }

// What one shift's jobs need on the machine, and what stands in their way.
fn needs_of(jobs: [Job], names: Names, library: Library, room: Size) -> Needs {
  // A shift with no obstacle fits, and none of its jobs is left out.
  claim if result.obstacles.is_empty() {
    result.stems.size <= room and every job in jobs {
      library.masters.has(job.setup)
        and names.stem_of(job.setup) is some(stem)
        and result.stems.has(stem)
    }
  }

  // Nothing is needed but the jobs' setups.
  claim every stem in result.stems {
    any job in jobs { names.stem_of(job.setup) == stem }
  }

  // A shift isn't called impossible without cause.
  claim if Set.of(jobs.map(job => job.setup)).size <= room and every job in jobs {
    library.masters.has(job.setup) and names.stem_of(job.setup) is not none
  } {
    result.obstacles.is_empty()
  }

  setups = Set.of(jobs.map(job => job.setup))
  var needs = Needs { stems: Set(), obstacles: [] }
  for setup in setups {
    // The prover can find these by itself, but not reliably.
    invariant needs.stems.size + _rest.size() <= setups.size
    invariant if needs.obstacles.is_empty() {
      every done in setups {
        _rest.has(done)
          or (library.masters.has(done)
            and names.stem_of(done) is some(stem)
            and needs.stems.has(stem))
      }
    }

    if not library.masters.has(setup) {
      needs.obstacles.push(:no_master(setup))
    } else if names.stem_of(setup) is some(stem) {
      needs.stems.add(stem)
    } else {
      needs.obstacles.push(:no_stem(setup))
    }
  }

  if setups.size > room { needs.obstacles.push(:too_few_slots(setups.size)) }
  needs
}

fn memory_of(found: Survey) -> Memory {
  claim result.held.size == found.held.size
  claim every stem: Text { result.held.has(stem) == found.held.has(stem) }
  claim every stem: Text {
    result.edited.has(stem) == (found.held.get(stem) is some(held) and held.is_edited())
  }

  claim every stem: Text {
    result.to_reload.has(stem) == (found.held.get(stem) is some(held) and held.needs_reload())
  }

  Memory {
    held: Set.of(found.held.keys()),
    edited: Set.of(found.held.filter((_, held) => held.is_edited()).keys()),
    to_reload: Set.of(found.held.filter((_, held) => held.needs_reload()).keys()),
  }
}

// The batches of the shifts that are possible, and the setups that those shifts need.
spec fn batches_of(plans: [ShiftPlan]) -> [Batch] {
  plan = plans.last() else return []
  batches_of(plans[..plans.size - 1]) + if plan.outcome is :ready(batch) { [batch] } else { [] }
}

spec fn stems_of(plans: [ShiftPlan]) -> [Set<Text>] {
  plans.filter(plan => plan.outcome is :ready(_)).map(plan => plan.stems)
}

// Plans each shift in which the machine has jobs, which have to be in order. An impossible shift
// leaves the machine as it is.
pub fn forecast(found: Survey, jobs: [Job], library: Library) -> List<ShiftPlan> {
  spec free = max(found.machine.slots - found.foreign.size, 0)

  // Each shift has one plan, in its turn, with just its own jobs.
  claim schedule.are_shifts_of(result.map(plan => plan.jobs), jobs)
  claim every plan in result {
    every job in plan.jobs { job.shift == plan.shift }
  }

  // A shift needs nothing but its jobs' setups.
  claim every plan in result {
    every stem in plan.stems {
      any job in plan.jobs { found.names.stem_of(job.setup) == stem }
    }
  }

  // A shift isn't called impossible without cause.
  claim every plan in result {
    if Set.of(plan.jobs.map(job => job.setup)).size <= free and every job in plan.jobs {
      library.masters.has(job.setup) and found.names.stem_of(job.setup) is not none
    } {
      plan.outcome is :ready(_)
    }
  }

  // It's never called so without a reason to give.
  claim every plan in result {
    if plan.outcome is :impossible(obstacles) { not obstacles.is_empty() }
  }

  // Once its own batch is done, any other shift has each job's setup, beside the other files.
  claim every at, plan in result {
    if plan.outcome is :ready(_) {
      every job in plan.jobs {
        library.masters.has(job.setup)
          and found.names.stem_of(job.setup) is some(stem)
          and plan.stems.has(stem)
          and planner.is_held_after(memory_of(found).held, batches_of(result[..=at]), stem)
      }
    }
  }

  claim every at, plan in result {
    if plan.outcome is :ready(_) {
      found.held.size + planner.growth(batches_of(result[..=at])) <= free
    }
  }

  // The furthest setups go, and no more than have to. None is kept for an impossible shift.
  claim planner.is_thrifty(memory_of(found), free, stems_of(result), batches_of(result))

  // The first shift doesn't run on a copy that's outdated, rejected or empty.
  claim if result.first() is some(plan) and plan.outcome is :ready(batch) {
    every stem in plan.stems {
      if found.held.get(stem) is some(held) and held.needs_reload() { batch.loads.has(stem) }
    }
  }

  room = found.room()
  shifts = schedule.by_shift(jobs)
  needs = shifts.map(group => needs_of(group, found.names, library, room))
  possible = needs.filter(shift => shift.obstacles.is_empty()).map(shift => shift.stems)
  batches = planner.plan(memory_of(found), room, possible)

  var plans = List<ShiftPlan>(), used = 0
  for at, group in shifts {
    invariant plans.size == at and used == needs[..at].count(shift => shift.obstacles.is_empty())
    invariant used <= batches.size and identical(batches_of(plans), batches[..used])
    invariant identical(stems_of(plans), possible[..used])
    invariant every done, plan in plans {
      identical(plan.jobs, shifts[done])
        and plan.shift == shifts[done][0].shift
        and identical(plan.stems, needs[done].stems)
        and (plan.outcome is :ready(_)) == needs[done].obstacles.is_empty()
    }

    invariant every done, plan in plans {
      if plan.outcome is :ready(_) {
        every stem in plan.stems {
          planner.is_held_after(memory_of(found).held, batches_of(plans[..=done]), stem)
        }
      }
    }

    invariant every done, plan in plans {
      if plan.outcome is :ready(_) {
        found.held.size + planner.growth(batches_of(plans[..=done])) <= room
      }
    }

    outcome: Outcome = if needs[at].obstacles.is_empty() {
      proof place_among_possible(needs, at)
      used += 1
      :ready(batches[used - 1])
    } else {
      :impossible(needs[at].obstacles)
    }

    plans.push(ShiftPlan { shift: group[0].shift, jobs: group, stems: needs[at].stems, outcome })
  }

  prove identical(plans.map(plan => plan.jobs), shifts)
  plans
}

// A possible shift's place among those is the number of them that come before it.
proof fn place_among_possible(needs: [Needs], at: Int) {
  require 0 <= at < needs.size and needs[at].obstacles.is_empty()

  spec possible = needs.filter(shift => shift.obstacles.is_empty())
  spec place = needs[..at].count(shift => shift.obstacles.is_empty())
  claim place < possible.size and identical(possible[place], needs[at])
}
