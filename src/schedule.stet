// Reads the plant's machines, jobs and chosen names, and works out which shift comes next.
import csv
import time
import ./names

// A shift is known by its start, to the minute. That's a time on the plant's clocks, held as if it
// were UTC.
pub data Shift { start: Moment }

// Reads a time such as "2027-01-08 06:00" or "2027-01-08T06:00".
pub fn Shift.parse(text: Str) -> Shift? {
  (date, clock) = if text.has('T') { text.cut('T') } else { text.cut(' ') }
  time_of_day = try time.TimeOfDay.parse(try clock)
  if time_of_day.second != 0 or time_of_day.ms != 0 { return none }
  Shift { start: (try time.Date.parse(date)).at(time_of_day) }
}

pub fn Shift.label(self) -> Text {
  clock = time.time_of_day(@start)
  "{time.date(@start)} {clock.hour.zero_pad(2)}:{clock.minute.zero_pad(2)}"
}

pub data Machine { name: Text, slots: Size, name_length: names.Length }

// `setup` is a file's path in the library.
pub data Job { shift: Shift, machine: Text, name: Text, setup: Text }

pub data BadRow { line: Int, problem: Text }

// Calls `read_row` with each row's cells, in the order of `columns`. Columns are found by name, and
// those in `optional` may be left out or blank.
fn each_row(
  text: Str,
  columns: [Str],
  optional: [Str],
  read_row: fn(Int, List<Text>) fails BadRow,
) {
  {
    var reader = csv.named_reader(text, csv.guess_separator(text))
    reader.rename_columns(name => name.trim().lower_ascii())
    if columns.first_where(column => not optional.has(column) and not reader.names.has(column))
        is some(column) {
      fail BadRow { line: 1, problem: "there's no column named {column}" }
    }

    while reader.next() {
      if reader.row.all(cell => cell.is_blank()) { continue }
      var cells = List<Text>()
      for column in columns {
        cell = (reader.get(column) else "").trim()
        if cell.is_empty() and not optional.has(column) {
          fail BadRow { line: reader.line, problem: "the {column} cell is blank" }
        }

        cells.push(cell)
      }

      read_row(reader.line, cells)
    }
  } catch csv.ParseError(e) {
    fail BadRow { line: e.line, problem: "{e.kind.message()}" }
  }
}

const default_name_length = 8

pub fn read_machines(text: Str) -> List<Machine> {
  var machines = List<Machine>(), seen = Set<Text>()
  each_row(text, ["machine", "slots", "name_length"], ["name_length"], (line, cells) => {
    [name, slots_text, length_text] = cells else panic("there's a cell for each column")
    if name.has('/') or name is "." | ".." {
      fail BadRow { line, problem: "a machine's name has to be the name of a folder" }
    }

    // Some disks ignore case, and the two would share their records there.
    if not seen.add(name.lower_ascii()) { fail BadRow { line, problem: "{name} is listed twice" } }

    machines.push(Machine {
      name,
      slots: parse_slots(slots_text)
        else fail BadRow { line, problem: "slots has to be a whole number, 0 or more" },
      name_length: parse_length(length_text)
        else fail BadRow { line, problem: "name_length has to be from 1 to 251" },
    })
  })

  machines
}

fn parse_slots(text: Str) -> Size? { Size.of(try text.to_int()) }

fn parse_length(text: Str) -> names.Length? {
  if text.is_empty() { default_name_length } else { names.Length.of(try text.to_int()) }
}

// Returns the stem that the plant has chosen for each setup.
pub fn read_chosen_stems(text: Str) -> Map<Text, Text> {
  var chosen = Map<Text, Text>(), seen = Set<Text>()
  each_row(text, ["setup", "name"], [], (line, cells) => {
    [setup, name] = cells else panic("there's a cell for each column")
    stem = name.upper_ascii()
    if not names.is_stem(stem) {
      fail BadRow {
        line,
        problem: "a name can only have A to Z, digits, - and _, and can't be a device's, like CON",
      }
    }

    if chosen.has(setup) { fail BadRow { line, problem: "{setup} is listed twice" } }
    if not seen.add(stem) {
      fail BadRow { line, problem: "the name {stem} is chosen twice" }
    }

    chosen[setup] = stem
  })

  chosen
}

pub spec fn is_in_order(jobs: [Job]) -> Bool {
  every later in 0..jobs.size {
    every earlier in 0..later { jobs[earlier].shift.start <= jobs[later].shift.start }
  }
}

pub fn read_jobs(text: Str, machines: [Machine]) -> List<Job> {
  claim if succeeds { is_in_order(result) }

  known = Set.of(machines.map(machine => machine.name))
  var jobs = List<Job>()
  each_row(text, ["shift", "machine", "job", "setup"], [], (line, cells) => {
    [start, machine, name, setup] = cells else panic("there's a cell for each column")
    shift = Shift.parse(start) else fail BadRow {
      line,
      problem: "a shift is written as its start, such as 2027-01-08 06:00",
    }

    if not known.has(machine) {
      fail BadRow { line, problem: "there's no machine named {machine}" }
    }

    jobs.push(Job { shift, machine, name, setup })
  })

  jobs.sort_by(job => job.shift.start)
  jobs
}

pub fn jobs_from(first: Shift?, jobs: [Job]) -> List<Job> {
  claim if is_in_order(jobs) { is_in_order(result) }
  claim every job: Job {
    result.has(job) == (jobs.has(job) and first is some(from) and job.shift.start >= from.start)
  }

  shift = first else return []
  jobs.filter(job => job.shift.start >= shift.start)
}

pub fn jobs_on(machine: Machine, jobs: [Job]) -> List<Job> {
  claim if is_in_order(jobs) { is_in_order(result) }
  claim every job: Job {
    result.has(job) == (jobs.has(job) and job.machine == machine.name)
  }

  jobs.filter(job => job.machine == machine.name)
}

// Splits jobs that are in order into a list for each shift.
pub fn by_shift(jobs: [Job]) -> List<List<Job>> {
  claim are_shifts_of(result, jobs)

  proof runs_are_shifts(jobs)
  jobs.chunks_by(job => job.shift).map(group => group.map(job => job))
}

// Whether these lists share out the jobs, with one shift to a list, and none split in two.
pub spec fn are_shifts_of(shifts: [List<Job>], jobs: [Job]) -> Bool {
  shifts.flat_map(group => group) == jobs
    and (every group in shifts {
      group.size > 0 and every job in group { job.shift == group[0].shift }
    })
    and if is_in_order(jobs) {
      (every at in 1..shifts.size { shifts[at - 1][0].shift.start < shifts[at][0].shift.start })
        and every job in jobs {
          job.shift != jobs[0].shift or (shifts.size > 0 and shifts[0].has(job))
        }
    }
}

proof fn runs_are_shifts(jobs: [Job]) {
  decreases jobs.size
  claim are_shifts_of(jobs.chunks_by(job => job.shift), jobs)

  if jobs.size > 0 {
    runs = jobs.chunks_by(job => job.shift)
    rest = jobs[runs[0].size..]
    runs_are_shifts(rest)

    // The runs leave no job out, the first has one shift, and the second begins another.
    prove runs.flat_map(group => group) == jobs
    prove every job in runs[0] { job.shift == jobs[0].shift }
    prove if rest.size > 0 { runs[1][0] == rest[0] and rest[0].shift != jobs[0].shift }
  }
}

// The first shift that starts in this minute or later. `now` is the time on the plant's clocks.
pub fn next_shift(jobs: [Job], now: Moment) -> Shift? {
  claim if result is some(next) {
    now - next.start < 1m and any job in jobs { job.shift == next }
  }

  // No shift that's still to come is passed over.
  claim every job in jobs {
    if now - job.shift.start < 1m { result is some(next) and next.start <= job.shift.start }
  }

  jobs.filter(job => now - job.shift.start < 1m).min_by(job => job.shift.start)?.shift
}

// The last shift that's listed before `next`.
pub fn shift_before(jobs: [Job], next: Shift) -> Shift? {
  claim (result is none) == every job in jobs { job.shift.start >= next.start }

  jobs.filter(job => job.shift.start < next.start).max_by(job => job.shift.start)?.shift
}
