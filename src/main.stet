// The recipes command, which is run in a plant's folder. README.md describes that folder.
import cli
import io
import system
import ./decide
import ./fault
import ./findings { find_edits }
import ./forecast
import ./ledger { Verdict }
import ./links
import ./loader
import ./output { Output, Status }
import ./plant { BadInput, Library, Plant }
import ./records
import ./report
import ./schedule { Job, Machine, Shift }
import ./survey
import ./swap

// Only a swap or a decision changes any file, so their claims hold for the whole program. All that
// follows a swap is the removal of its mark from the records.
claim never uses files except [
  files.read,
  io.lock,
  io.Folder.open_to_edit,
  swap.carry_out,
  records.mark_ready,
  decide.accept,
  decide.reject,
  decide.sync_earlier,
]

claim never uses records.mark_ready except [loader.load_machine]

// Only `accept` opens the library for writing.
claim never uses io.Folder.open_to_edit except [loader.load_machine, decide.accept]

// The lock is only held within `run`, which prints nothing.
claim never uses io.lock except [run]

// Nothing that a run goes by can grow stale while it waits for its turn.
claim before io.lock {
  plant.load never called and plant.read_library never called and plant.now never called
}

claim before each_machine { io.lock returned _ and plant.load returned _ }
claim before find_edits { io.lock returned _ and plant.load returned _ }

// A swap carries out the first batch that was planned from the survey, once the lock was taken.
claim before swap.carry_out(_, found, shift, batch) {
  plant.lock(shared: false) returned _
    and (last survey.survey returned surveyed and identical(surveyed, found))
    and (last forecast.forecast(from) returned plans
      and identical(from, found)
      and plans.first() is some(plan)
      and plan.shift == shift
      and plan.outcome is :ready(planned)
      and identical(planned, batch))
}

// Neither a machine nor the library is ever given an empty setup.
claim before io.Folder.stage(_, _, contents) { not contents.is_empty() }

// No run drops a short name from a machine's record, or changes what it means.
claim before records.save_names(machine, setups) {
  last records.read_names(read) returned recorded
    and read == machine
    and every stem, setup in recorded { setups.get(stem) == setup }
}

// Loads setups on molding machines that have few memory slots. Run it in the plant's folder, which
// holds machines.csv, schedule.csv, library/ and machines/.
type Command =
  | plan(Options)  // preview every coming shift's swaps and the name lookup sheets
  | apply(Options)  // carry out the swaps for the next shift
  | sheet(Options)  // print just the name lookup sheets
  | review(Scope)  // list the operators' edits that wait for a decision
  | accept(code: Text, Consent)  // make an edit the master, and keep the old one in history/
  | reject(code: Text)  // turn an edit down, so that it's replaced when its setup is next needed

data Scope {
  machine: Text?,  // list this machine's edits alone
}

data Consent {
  overwrite: Bool,  // even if it was made from an older or unknown master
}

data Options {
  machine: Text?,  // work on this machine alone
  shift: Text?,  // begin at the shift that starts then, as in "2027-01-08 06:00", and not the next
  emptied: Bool,  // with --machine: its folder is empty because it really was wiped
} where not emptied or machine is not none, "--emptied needs --machine, to say which was wiped"

Command is cli.Cli
Consent is cli.Cli
Scope is cli.Cli { machine as "--machine NAME" }
Options is cli.Cli { machine as "--machine NAME", shift as "--shift START" }

// Without machines/ there's no turn to take. Any mistake in the CSV files or in `only` is then
// reported first.
fn take_turn(shared: Bool, only: Text? = none) -> io.Lock {
  plant.lock(shared) catch e {
    _ = plant.load().selected_machines(only)
    fail e
  }
}

fn selected_jobs(whole: Plant, options: Options) -> List<Job> {
  whole.jobs.filter(job => options.machine is none or options.machine == job.machine)
}

// Returns none if the selected machines have no shift to come.
fn first_shift(whole: Plant, options: Options) -> Shift? {
  start = options.shift else return schedule.next_shift(selected_jobs(whole, options), plant.now())
  shift = Shift.parse(start)
    else fail BadInput { message: "--shift takes a shift's start, such as \"2027-01-08 06:00\"" }
  if not whole.jobs.any(job => job.shift == shift) {
    fail BadInput { message: "schedule.csv has no shift that starts at {shift.label()}" }
  }

  shift
}

// Does `work` for each machine, given its jobs. A fault on one machine doesn't hold up the others.
fn each_machine(
  machines: [Machine],
  jobs: [Job],
  work: fn(
    Machine,
    [Job],
    Library,
    edit Text,
  ) -> Status fails io.Error | links.Broken | plant.SharedFolder | records.Damaged | survey.Empty | survey.Twins | swap.Disturbed,
) -> Output {
  library = plant.read_library(jobs.map(job => job.setup))
  var output = Output {}
  for machine in machines {
    var text = ""
    own = schedule.jobs_on(machine, jobs)
    status =
      fault.attempt(machine.name, edit output.faults, () => work(machine, own, library, edit text))
    if status == :impossible { output.has_impossible_shift = true }
    if not text.is_empty() { output.sections.push(text) }
  }

  output
}

fn preview(options: Options, has_swaps: Bool) -> Output {
  claim never uses files except [files.read, io.lock]

  _turn = take_turn(shared: true, only: options.machine)
  whole = plant.load()
  machines = whole.selected_machines(options.machine)
  first = first_shift(whole, options)
  each_machine(machines, whole.jobs, (machine, own, library, edit text) => {
    coming = schedule.jobs_from(first, own)
    plant.check_folder(machine, whole.machines)
    folder = io.Folder.open_to_read(plant.folder_of(machine))
    found = survey.survey(folder, machine, own, library, whole.chosen_stems, options.emptied)
    var status = Status.done
    if has_swaps {
      plans = forecast.forecast(found, coming, library)
      text.add(report.preview(found, plans, library) + "\n")
      if plans.any(plan => plan.outcome is :impossible(_)) { status = :impossible }
    }

    text.add(report.sheet(found, coming, whole.chosen_stems))
    status
  })
}

fn shift_to_apply(whole: Plant, options: Options) -> Shift {
  // A machine that's asked for by name isn't passed over for another's shift.
  claim if succeeds and options.shift is none and options.machine is some(name) {
    any job in whole.jobs { job.machine == name and job.shift == result }
  }

  shift = first_shift(whole, options) else {
    whose = options.machine.map(name => " for {name}") else ""
    fail BadInput { message: "schedule.csv has no shift to come{whose}" }
  }

  // Whoever applies a batch over an hour early may really be late for a shift that has started,
  // whether or not the schedule still lists it.
  if options.shift is none and plant.time_until(shift) > 1h {
    running = schedule.shift_before(selected_jobs(whole, options), shift)
        .map(earlier => ", and {earlier.label()} may still be running")
      else ""
    fail BadInput {
      message: "the next shift, {shift.label()}, is over an hour away{running}. "
        + "Say which to load with --shift",
    }
  }

  shift
}

fn apply(options: Options) -> Output {
  // A machine is loaded for the shift to apply, looking ahead at all its own jobs and no others.
  claim before loader.load_machine(machine, _, jobs) {
    last plant.load returned whole
      and last shift_to_apply returned shift
      and jobs.first()?.shift == shift
      and every job: Job {
        jobs.has(job)
          == (whole.jobs.has(job)
            and job.machine == machine.name
            and job.shift.start >= shift.start)
      }
  }

  // Without --shift, no machine is changed over an hour before its shift.
  claim before loader.load_machine(_, _, jobs) {
    options.shift is not none
      or (last plant.time_until(shift) returned wait
        and jobs.first()?.shift == shift
        and wait <= 1h)
  }

  // A machine that was left ready and is found empty isn't written to, except on the user's word.
  claim before swap.carry_out(_, found) {
    found.file_count() > 0
      or (options.emptied and options.machine == found.machine.name)
      or (last records.was_left_ready(name) returned false and name == found.machine.name)
  }

  _turn = take_turn(shared: false, only: options.machine)
  whole = plant.load()
  machines = whole.selected_machines(options.machine)
  shift = shift_to_apply(whole, options)
  each_machine(machines, whole.jobs, (machine, own, library, edit text) => {
    coming = schedule.jobs_from(shift, own)
    if coming.first()?.shift != shift {
      text.add(report.no_jobs(machine.name, shift, coming.first()?.shift))
      return :done
    }

    plant.check_folder(machine, whole.machines)
    loader.load_machine(
      machine,
      own,
      coming,
      library,
      whole.chosen_stems,
      options.emptied,
      edit text,
    )
  })
}

fn list_edits(scope: Scope) -> Output {
  claim never uses files except [files.read, io.lock]

  _turn = take_turn(shared: true)
  whole = plant.load()
  findings = find_edits(whole, scope.machine)
  if findings.edits.is_empty() and not findings.broken_links().is_empty() {
    return Output { faults: findings.faults }
  }

  Output { faults: findings.faults, sections: [report.review_list(findings.edits)] }
}

fn decide_on(code: Text, verdict: Verdict, may_overwrite: Bool = false) -> Output {
  // The edit is looked for once it's this run's turn.
  claim before find_edits { plant.lock(shared: false) returned _ }

  _turn = take_turn(shared: false)
  decide.by_code(find_edits(plant.load(), none), code, verdict, may_overwrite)
}

fn run(command: Command) -> Output {
  // Output that nobody is reading, as in a pager, can't hold up this swap or a later one. All
  // that's logged is a wait for a lock.
  claim never uses Stdout
  claim never uses Console
  claim never uses Stderr
  claim never uses Log except [io.lock, io.Folder.lock]

  // Only the edit with the code that was given is decided, and only as the command says.
  claim before decide.accept(waiting, _, may_overwrite) {
    command is :accept(code, consent)
      and waiting.code() == code
      and may_overwrite == consent.overwrite
  }

  claim before decide.reject(waiting) { command is :reject(code) and waiting.code() == code }

  match command {
    :plan(options) => preview(options, has_swaps: true)
    :apply(options) => apply(options)
    :sheet(options) => preview(options, has_swaps: false)
    :review(scope) => list_edits(scope)
    :accept(code, consent) => decide_on(code, :accepted, consent.overwrite)
    :reject(code) => decide_on(code, :rejected)
  }
}

fn complain(status: Status, message: Str) -> u8 {
  io.report(status.code, "recipes: {system.unquoted_line(message)}")
}

pub fn main() -> u8 {
  command = cli.read<Command>("recipes") catch e { return cli.report(e) }
  output = run(command) catch e { Output { refusal: e.message } }
  for fault in output.faults { _ = complain(:fault, fault.message()) }
  if output.refusal is some(message) { _ = complain(:bad_input, message) }
  io.write_stdout(output.sections.join("\n")) catch e {
    return complain(:fault, "the report was lost: {e.unquoted()}")
  }

  output.status().code
}
