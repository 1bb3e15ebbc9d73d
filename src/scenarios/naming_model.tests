// Short names and their sheets, through random schedules and changes to the plant.
import server/scenarios { read_file, run_command, write_file }
import ../names
import ./helpers { choose_names, empty_out, files_in, not_named, set_time, with_plant }

// Setups that would all like to be called CAP.
table Rival | setup: Str {
  first     | "cap.rev1"
  second    | "cap.rev2"
  upper     | "Cap.rev1"
  plain     | "cap"
}

// A shift with one job. Its `apply` may never be run, or may find the shift impossible.
data Turn { rival: Rival, fate: Fate }
type Fate = applied | skipped | impossible
type Turns = List<Turn> where 1 <= it.size <= 5
type NameLength = Int where 1 <= it <= 8

const not_final = "  Not final until applied: "

test "a sheet stays right while the plant is unchanged, whenever it was printed" (
  turns: Turns,
  name_length: NameLength,
  printed: u8,
  is_by_clock: Bool,
) with scenarios {
  set_time_limit(120s)
  with_plant(() => {
    write_file("machines.csv", "machine,slots,name_length\np1,2,{name_length}\n")
    for rival in Rival.all { write_file("library/{rival.setup}", rival.setup) }
    var rows = "shift,machine,job,setup\n"
    for at, turn in turns {
      rows.add("2030-01-07 06:0{at},p1,J,{turn.rival.setup}\n")
      if turn.fate is :impossible { rows.add("2030-01-07 06:0{at},p1,J,gone.set\n") }
    }

    write_file("schedule.csv", rows)
    var sheet = Map<Text, Text>()  // each setup's file
    for at, turn in turns {
      // The sheet is printed ahead of its first shift, or when that's the next.
      first = Int(printed) % turns.size
      if at == (if is_by_clock { first } else { 0 }) {
        set_time("2030-01-07 06:0{at}")
        command = if is_by_clock { "sheet" } else { "sheet --shift 2030-01-07T06:0{first}" }
        for row in run_command(command).stdout.cut_text(not_final).0.lines()[2..] {
          [file, setup, ..] = row.words().list() else panic("a row has a file and a setup")
          sheet[setup] = file
        }

        expect turns[first..].all(coming => sheet.has(coming.rival.setup))
      }

      if turn.fate is :skipped { continue }
      result = run_command("apply --shift 2030-01-07T06:0{at}")
      expect result.exit_code == Int(turn.fate is :impossible)
      for setup, file in sheet {
        contents = read_file("machines/p1/{file}")
        is_loaded = turn.fate is :applied and setup == turn.rival.setup
        expect contents == setup or (contents is none and not is_loaded)
      }
    }
  })
}

// Something that happens in a plant just before a sheet is printed.
type Change =
  | reschedule(Rival, Rival)
  | apply_first
  | apply_impossible
  | copy_by_hand(Rival)
  | wipe
  | set_length(NameLength)
  | set_names(Wishes)

// The setup that each of three names is chosen for. One that's drawn twice has the later name.
data Wishes { short: Rival, long: Rival, contested: Rival }

fn Wishes.by_setup(self) -> Map<Text, Text> {
  Map.of_pairs<Text, Text>([
    (@short.setup, "M"),
    (@long.setup, "MOLD-58"),
    (@contested.setup, "CAP"),
  ])
}

type Changes = List<Change> where it.size <= 8

fn Change.make(self) {
  match self {
    :reschedule(early, late) => write_file(
      "schedule.csv",
      """
        shift,machine,job,setup
        2030-01-07 06:00,p1,J1,{early.setup}
        2030-01-07 14:00,p1,J2,{late.setup}
        2030-01-07 14:00,p1,J3,gone.set
        """,
    )
    :apply_first => expect run_command("apply --machine p1 --emptied").exit_code == 0
    :apply_impossible =>
      expect run_command("apply --machine p1 --emptied --shift 2030-01-07T14:00").exit_code == 1
    :copy_by_hand(rival) => if files_in("machines/p1").is_empty()
        and read_file("records/p1/names.json") is none {
      write_file("machines/p1/{names.file_name("CAP", rival.setup)}", rival.setup)
    }
    :wipe => _ = empty_out("p1")
    :set_length(length) => write_file("machines.csv", "machine,slots,name_length\np1,2,{length}\n")
    :set_names(wishes) =>
      choose_names(wishes.by_setup().map((setup, name) => "{setup},{name}\n").join(""))
  }
}

test "a name that's printed with no warning keeps its meaning, however the plant changes" (
  changes: Changes,
  is_plan: Bool,
) with scenarios {
  set_time_limit(120s)
  with_plant(() => {
    for rival in Rival.all { write_file("library/{rival.setup}", rival.setup) }
    Change.reschedule(:first, :second).make()
    var promised = Map<Text, Text>()  // the setup for each stem that had no warning
    for change in changes {
      change.make()
      printed =
        run_command("{if is_plan { "plan" } else { "sheet" }} --machine p1 --emptied").stdout
      sheet = printed.cut_text("Name lookup sheet for p1\n").1 else panic("there's a sheet")
      (rows, warned) = sheet.cut_text(not_final)
      recorded = read_file("records/p1/names.json") else ""
      var unrecorded = List<Text>()
      for row in rows.cut_text(not_named).0.lines()[1..] {
        [file, setup, ..] = row.words().list() else panic("a row has a file and a setup")
        stem = file.cut('.').0
        if promised.get(stem) is some(meaning) { expect meaning == setup }
        if not (warned else "").trim().split_text(", ").has(file) { promised[stem] = setup }
        if not recorded.contains("\"{stem}\": \"{setup}\"") { unrecorded.push(file) }
      }

      // The warning is the last line, and has no name that's final.
      expect (warned else "")
        == if unrecorded.is_empty() { "" } else { "{unrecorded.join(", ")}\n" }
      expect (warned is none) == unrecorded.is_empty()
      for file in files_in("machines/p1") {
        if promised.get(file.cut('.').0) is some(setup) {
          expect read_file("machines/p1/{file}") == setup
        }
      }
    }
  })
}

// How p1 should name its setups, from the rules for names.csv.
type NamingModel {
  length: NameLength = 8,
  scheduled: List<Rival> = [:first, :second],
  chosen: Map<Text, Text> = Map(),  // by setup
  final: Map<Text, Text> = Map(),   // by stem, oldest first
}

fn NamingModel.stem_in(self, given: Map<Text, Text>, setup: Text) -> Text? {
  given.keys().last_where(stem => given[stem] == setup and stem.size <= @length)
}

// Each rival's master holds its own path.
fn is_somebody_elses(stem: Text, setup: Text) -> Bool {
  files_in("machines/p1").any(file => file.cut('.').0 == stem)
    and read_file("machines/p1/{names.file_name(stem, setup)}") != setup
}

// The setup for each stem, once the whole schedule is named.
fn NamingModel.given(self) -> Map<Text, Text> {
  var given = @final
  for rival in @scheduled {
    setup: Text = rival.setup
    if @stem_in(given, setup) is not none { continue }
    if @chosen.get(setup) is some(stem)
        and stem.size <= @length
        and not given.has(stem)
        and not is_somebody_elses(stem, setup) {
      given[stem] = setup
    } else {
      // The model takes the real code's word for how a setup with no row is named.
      var usual = names.Names(@length, given)
      given[
        usual.assign(setup, none, stem => is_somebody_elses(stem, setup))
          else panic("there are stems to spare")
      ] = setup
    }
  }

  given
}

fn NamingModel.follow(edit self, change: Change) {
  match change {
    :reschedule(early, late) => @scheduled = [early, late]
    :apply_first => @final = @given()
    :set_length(length) => @length = length
    :set_names(wishes) => @chosen = wishes.by_setup()
    :apply_impossible | :copy_by_hand(_) | :wipe => {}
  }

  change.make()
}

fn NamingModel.expect_sheet(self) {
  given = @given()
  sheet = run_command("sheet --machine p1 --emptied").stdout
  (rows, said) = sheet.cut_text(not_final).0.cut_text(not_named)
  var shown = Map<Text, List<Text>>()  // each setup's stems
  for row in rows.lines()[2..] {
    cells = row.words().list()
    (stem, setup) = (cells[0].cut('.').0, cells[1])
    expect given.get(stem) == setup
    if cells.size > 2 { expect @stem_in(given, setup) == stem }
    shown.get_or_insert(setup, []).push(stem)
  }

  expect @scheduled.all(rival => shown.has(rival.setup))
  var lacking = List<Text>()
  for setup, stems in shown {
    chosen = @chosen.get(setup) else continue
    if not stems.has(chosen)
        or stems.any(stem => stem != chosen and @stem_in(given, setup) == stem) {
      lacking.push(setup)
    }
  }

  if lacking.is_empty() { expect said is none } else { expect said == "{lacking.join(", ")}\n" }
}

test "chosen names agree with a model of the rules, however the plant changes" (
  earlier: Changes,
  wishes: Wishes,
  later: Changes,
) with scenarios {
  set_time_limit(120s)
  with_plant(() => {
    for rival in Rival.all { write_file("library/{rival.setup}", rival.setup) }
    Change.reschedule(:first, :second).make()
    var model = NamingModel {}
    for change in earlier + [Change.set_names(wishes)] + later {
      model.follow(change)
      model.expect_sheet()
    }
  })
}
