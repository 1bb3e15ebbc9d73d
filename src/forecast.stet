// Turns a machine's jobs into a batch of swaps for each shift, or the reasons why there can't be
// one.
import ./names { Names }
import ./planner { Batch, Memory }
import ./plant { Library }
import ./schedule { Job, Shift }
import ./survey { Survey }

pub type Obstacle = no_master(setup: Text) | no_stem(setup: Text) | too_few_slots(setups: Size)

pub type Outcome = ready(Batch) | impossible(List<Obstacle>)

pub data ShiftPlan { shift: Shift, jobs: List<Job>, outcome: Outcome }

data Needs { stems: Set<Text>, obstacles: List<Obstacle> }

// What one shift's jobs need on the machine, and what stands in their way.
fn needs_of(jobs: [Job], names: Names, library: Library, room: Size) -> Needs {
  // A shift with no obstacle fits, and none of its jobs is left out.
  claim if result.obstacles.is_empty() {
    result.stems.size <= room and every job in jobs {
      library.masters.has(job.setup)
        and names.stem_of(job.setup) is some(stem)
        and result.stems.has(stem)
    }
  }

  // A shift isn't called impossible without cause.
  claim if Set.of(jobs.map(job => job.setup)).size <= room and every job in jobs {
    library.masters.has(job.setup) and names.stem_of(job.setup) is not none
  } {
    result.obstacles.is_empty()
  }

  setups = Set.of(jobs.map(job => job.setup))
  var needs = Needs { stems: Set(), obstacles: [] }
  for setup in setups {
    // The prover can find these by itself, but not reliably.
    invariant needs.stems.size + _rest.size() <= setups.size
    invariant if needs.obstacles.is_empty() {
      every done in setups {
        _rest.has(done)
          or (library.masters.has(done)
            and names.stem_of(done) is some(stem)
            and needs.stems.has(stem))
      }
    }

    if not library.masters.has(setup) {
      needs.obstacles.push(:no_master(setup))
    } else if names.stem_of(setup) is some(stem) {
      needs.stems.add(stem)
    } else {
      needs.obstacles.push(:no_stem(setup))
    }
  }

  if setups.size > room { needs.obstacles.push(:too_few_slots(setups.size)) }
  needs
}

fn memory_of(found: Survey) -> Memory {
  Memory {
    held: Set.of(found.held.keys()),
    edited: Set.of(found.held.filter((_, held) => held.is_edited()).keys()),
    outdated: Set.of(found.held.filter((_, held) => held.is_outdated()).keys()),
  }
}

// Plans each shift in which the machine has jobs, which have to be in order. An impossible shift
// leaves the machine as it is.
pub fn forecast(found: Survey, jobs: [Job], library: Library) -> List<ShiftPlan> {
  room = found.room()
  shifts = jobs.chunks_by(job => job.shift).map(group => group.map(job => job))
  needs = shifts.map(group => needs_of(group, found.names, library, room))
  possible = needs.filter(shift => shift.obstacles.is_empty()).map(shift => shift.stems)
  var batches = planner.plan(memory_of(found), room, possible).reversed()

  var plans = List<ShiftPlan>()
  for at, group in shifts {
    outcome: Outcome = if needs[at].obstacles.is_empty() {
      :ready(batches.pop() else panic("each possible shift has a batch"))
    } else {
      :impossible(needs[at].obstacles)
    }

    plans.push(ShiftPlan { shift: group[0].shift, jobs: group, outcome })
  }

  plans
}
