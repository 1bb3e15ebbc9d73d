// What the tests in this folder share. They run the real main on a simulated plant.
import codec
import io
import sha256
import server/scenarios {
  CommandResult, main_host, move_clock, read_file, read_file_bytes, remove_file, run_command,
  write_file,
}
import ../main
import ../schedule

// --- The plant that every test starts from ---

pub const cap = "melt = 220\nhold = 4.5\n"
pub const lid = "melt = 205\n"
pub const tub = "melt = 240\n"
pub const tuned = "melt = 209\n"
pub const revised_cap = "melt = 215\n"

pub const day = """
  shift,machine,job,setup
  2030-01-07 06:00,p1,J1,caps/bottle-cap-28mm.set
  2030-01-07 06:00,p1,J2,lid.set
  2030-01-07 06:00,p2,J3,tub.set
  2030-01-07 14:00,p1,J4,tub.set
  2030-01-07 22:00,p1,J5,caps/bottle-cap-28mm.set
  """

// p2 has one slot, a job in each of three shifts, and no master for the last.
pub const lone_day = """
  shift,machine,job,setup
  2030-01-07 06:00,p2,J1,tub.set
  2030-01-07 14:00,p2,J2,lid.set
  2030-01-07 22:00,p2,J3,gone.set
  """

// A plant with two empty machines, ten minutes before the first shift. `files` are added to
// the usual ones, or replace them.
pub fn with_plant(files: [(Str, [u8])] = [], scene: fn()) {
  usual: [(Str, [u8])] = [
    ("machines.csv", "machine,slots\np1,2\np2,1\n"),
    ("schedule.csv", day),
    ("library/caps/bottle-cap-28mm.set", cap),
    ("library/lid.set", lid),
    ("library/tub.set", tub),
  ]
  scenarios.run(main.main, autostart: false, files: usual + files, () => {
    main_host().run_function(() => {
      io.make_folders("machines/p1")
      io.make_folders("machines/p2")
    })

    set_time("2030-01-07 05:50")
    scene()
  })
}

// --- Other plants ---

// Both machines are loaded for the morning, and an operator has tuned p1's lid.
pub fn with_tuned_lid(scene: fn()) {
  with_plant(() => {
    _ = apply_at("05:50")
    write_file("machines/p1/LID.SET", tuned)
    scene()
  })
}

pub const lid_shift = "apply --shift 2090-01-07T06:00"
pub const tub_loaded = "p2: 2090-01-07 06:00, for J2\n  loaded  TUB.SET  tub.set\n  Ready.\n"

// p1 already has the lid that it needs, and p2 needs the tub.
pub fn with_loaded_lid(scene: fn()) {
  with_plant(() => {
    write_file("machines.csv", "machine,slots\np1,2\np2,3\n")
    write_file(
      "schedule.csv",
      "shift,machine,job,setup\n2090-01-07 06:00,p1,J1,lid.set\n2090-01-07 06:00,p2,J2,tub.set\n",
    )
    write_file("records/p1/names.json", `{"setups": {"LID": "lid.set"}}`)
    write_file("records/p1/originals/LID", lid)
    write_file("machines/p1/LID.SET", lid)
    write_file("machines/p2/SYS.CFG", "x\n")
    scene()
  })
}

pub const staggered = """
  shift,machine,job,setup
  2030-01-07 06:00,p1,J1,lid.set
  2030-01-07 06:05,p2,J2,tub.set
  2030-01-07 14:00,p2,J3,cap.set
  """

// The same plant with a third machine, which has no jobs. Each machine has a file of its own.
pub fn with_staggered_plant(scene: fn()) {
  with_plant(() => {
    write_file("machines.csv", "machine,slots\np1,3\np2,2\np3,2\n")
    write_file("schedule.csv", staggered)
    write_file("library/cap.set", cap)
    for machine in ["p1", "p2", "p3"] { write_file("machines/{machine}/SYS.CFG", "x\n") }
    scene()
  })
}

// --- The plant's clock and files ---

pub fn set_time(time: Str) {
  wanted = schedule.Shift.parse(time) else panic("that's a time")
  move_clock(wanted.start - main_host().run_function(() => Clock.now()))
}

pub fn choose_names(rows: Str) { write_file("names.csv", "setup,name\n{rows}") }

// The names of the files in a folder, which may be missing.
pub fn files_in(folder: Str) -> List<Text> {
  main_host().edit_disk(
    disk => disk.files.keys().filter_map(path => copy path.strip_prefix("{folder}/")).sorted()
  )
}

pub fn has_copy(folder: Str, contents: Str) -> Bool {
  files_in(folder).any(file => read_file_bytes("{folder}/{file}") == contents.bytes)
}

// Every file that a run may write, with its contents.
pub fn written_files() -> List<(Text, List<u8>?)> {
  ["machines", "records", "review", "library", "history"].flat_map(
    folder => files_in(folder).map(file => ("{folder}/{file}", read_file_bytes("{folder}/{file}")))
  )
}

// Leaves a machine's folder empty, as a share does when it drops, and returns what it held.
pub fn empty_out(machine: Str) -> Map<Text, Text> {
  var held = Map<Text, Text>()
  for file in files_in("machines/{machine}") {
    held[file] = read_file("machines/{machine}/{file}") else panic("it was just listed")
    remove_file("machines/{machine}/{file}")
  }

  held
}

pub fn put_back(machine: Str, held: Map<Text, Text>) {
  for file, contents in held { write_file("machines/{machine}/{file}", contents) }
}

// --- Commands, and what they print ---

pub const afternoon_swap = "apply --machine p1 --shift 2030-01-07T14:00"

// More than a swap's number of file operations, as the tests that use it confirm.
pub const operations = 400

// Runs `apply` at this time on the test's day, and returns what it printed.
pub fn apply_at(time: Str) -> Text {
  set_time("2030-01-07 {time}")
  result = run_command("apply")
  expect result.exit_code == 0 and result.stderr == ""
  result.stdout
}

pub fn refusal(message: Str) -> CommandResult {
  CommandResult { exit_code: 2, stderr: "recipes: {message}\n" }
}

pub const not_named = "  Not named as in names.csv: "

// --- Edits and their review ---

// The code that `review` gives an edit.
pub fn code_of(setup: Str, contents: Str, machine: Str = "p1") -> Text {
  codec.hex(sha256.sha256("{machine}\n{setup}\n{contents}")).first_bytes(8)
}

// What `review` prints, when it finds no fault.
pub fn listing() -> Text {
  result = run_command("review")
  expect result.exit_code == 0 and result.stderr == ""
  result.stdout
}

pub const nothing_waits = "No edits are waiting.\n"
pub const older_master = "  Made from an older or unknown master.\n"
pub const tuned_changes = "  - line 1: melt = 205\n  + line 1: melt = 209\n"

// The first line of the tuned lid's entry.
pub fn tuned_at(place: Str) -> Text { "{code_of("lid.set", tuned)}  p1  lid.set  {place}\n" }

pub const rescue = "review/p1/2030-01-07T1400_LID.SET"
pub const old_rescue = "review/p1/2030-01-06T1400_LID.SET"

// Saves an edit of the lid as an earlier version did.
pub fn save_old_edit(path: Str, contents: Str) {
  write_file(path, contents)
  write_file(
    "{path}.notes.txt",
    "Setup:    lid.set\nMachine:  p1, as LID.SET\nUnloaded: before the 2030-01-06 14:00 shift\n",
  )
}

pub fn accept_tuned() -> CommandResult { run_command("accept {code_of("lid.set", tuned)}") }

pub fn reject_tuned() {
  code = code_of("lid.set", tuned)
  expect run_command("reject {code}") == CommandResult { stdout: "Rejected {code} from p1.\n" }
}
