// Reads what the planners keep in the plant's folder, which is the working folder.
import io
import system
import time
import zone
import ./schedule { Job, Machine, Shift }

// Something that the user has to correct before anything can be done.
pub data BadInput { message: Text }

pub data Plant {
  machines: List<Machine>,
  jobs: List<Job>,
  chosen_stems: Map<Text, Text>,  // by setup
}

// The machine that --machine names, or else all of them.
pub fn Plant.selected_machines(self, only: Text?) -> List<Machine> {
  name = only else return @machines
  [
    @machines.first_where(machine => machine.name == name)
      else fail BadInput { message: "machines.csv has no machine named {name}" },
  ]
}

pub fn load() -> Plant {
  claim if succeeds { schedule.is_in_order(result.jobs) }

  machines = read_table("machines.csv", text => schedule.read_machines(text))
  jobs = read_table("schedule.csv", text => schedule.read_jobs(text, machines))

  // A link that leads nowhere exists, and is refused. Otherwise `apply` would make other names
  // final while a share was down.
  has_names = io.exists("names.csv") catch e { fail BadInput { message: e.unquoted() } }
  if not has_names { return Plant { machines, jobs, chosen_stems: Map() } }

  chosen_stems = read_table("names.csv", text => schedule.read_chosen_stems(text))
  Plant { machines, jobs, chosen_stems }
}

fn read_table<T: Owned>(path: Path, parse: fn(Str) -> T fails schedule.BadRow) -> T {
  text = io.read_text(path) catch e { fail BadInput { message: e.unquoted() } }
  parse(text) catch e {
    fail BadInput { message: "{path.display()}:{e.line}: {e.problem}" }
  }
}

// Waits for this run's turn. `plan`, `sheet` and `review` only read, so their turns are `shared`.
// `apply`, `accept` and `reject` each have the plant to themselves.
pub fn lock(shared: Bool) -> io.Lock {
  io.lock("machines/", shared: shared) catch e { fail BadInput { message: e.unquoted() } }
}

pub fn folder_of(machine: Machine) -> Path { "machines/{machine.name}" }
pub fn library_path() -> Path { "library" }

pub data SharedFolder { used_by: Text }

// Refuses a machine's folder that a link or a mount has made part of something else, whose files
// would then be unloaded.
pub fn check_folder(machine: Machine, all: [Machine]) {
  folder = folder_of(machine)
  if io.is_within(folder, library_path()) { fail SharedFolder { used_by: "in the library" } }

  own = io.stat(folder) else fail io.error(folder, :missing)
  for other in all {
    if other.name == machine.name { continue }

    // A folder that can't be reached isn't this one, and is reported in its own turn.
    theirs = io.stat(folder_of(other)) catch _ { continue }
    if theirs is some(stat) and stat.is_same_file(own) {
      fail SharedFolder { used_by: "{other.name}'s" }
    }
  }
}

fn local_zone() -> zone.Zone {
  zone.local(system.time_zone()) catch e { fail BadInput { message: "{e}" } }
}

// The time on the plant's clocks, in the same form as a shift's start.
pub fn now() -> Moment {
  local = local_zone().to_local(Clock.now())
  local.date.at(local.time)
}

// How long it really is until a shift starts, even if the clocks change on the way.
pub fn time_until(shift: Shift) -> Duration {
  local = zone.LocalTime { date: time.date(shift.start), time: time.time_of_day(shift.start) }
  match local_zone().to_moment(local) {
    :unique(start) | :ambiguous(start, _) | :skipped(_, start) => start - Clock.now()
  }
}

pub type Master = List<u8> where not it.is_empty()

// The masters of some setups. Each is read once, so all the machines get the same revision.
pub data Library {
  masters: Map<Text, Master> = Map(),
  unreadable: Map<Text, Text> = Map(),  // why each of the others can't be read
}

pub fn read_library(setups: [Text]) -> Library {
  folder = io.Folder.open_to_read(library_path()) catch e {
    fail BadInput { message: e.unquoted() }
  }

  var library = Library {}
  for setup in Set.of(setups) {
    contents = folder.read(setup) catch e {
      library.unreadable[setup] = e.unquoted()
      continue
    }

    library.masters[setup] = Master.of(contents) else {
      library.unreadable[setup] = "library/{setup}: it's empty"
      continue
    }
  }

  library
}

// What the library has now for a setup, whether or not a job needs it. Returns none if that can't
// be read, and a changed copy on a machine then counts as an edit, which is the safe side.
pub fn Library.current_master(self, setup: Text) -> Master? {
  claim if @masters.has(setup) { result == @masters.get(setup) }

  if @masters.has(setup) or @unreadable.has(setup) { return @masters.get(setup) }
  Master.of(io.Folder.open_to_read(library_path()).read(setup)) catch _ { none }
}
