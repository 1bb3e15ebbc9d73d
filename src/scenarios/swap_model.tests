// One machine's swaps, compared with a model through random shifts, edits and revisions.
import server/scenarios { main_host, read_file, remove_file, run_command, write_file }
import ./helpers { files_in, has_copy, with_plant }

// The model names its setups so that their files on the machine are A.SET, B.SET and so on.
type Setup = a | b | c | d
type Slots = Int where 1 <= it <= 3

type Step =
  | run_shift(Setup, Setup)
  | adjust(Setup)
  | revise(Setup)
  | approve(Setup)
  | toggle_own_file

type Steps = List<Step> where it.size <= 12

fn on_machine(setup: Setup) -> Text { "machines/p1/{setup.name.upper_ascii()}.SET" }

const own_file = "machines/p1/CONFIG.SYS"

type SwapModel {
  edits: Map<Setup, Text> = Map(),     // those on the machine
  stale: Set<Setup> = Set(),           // on the machine since before their masters were revised
  approved: Map<Setup, Text> = Map(),  // edits taken into the library since the last swap
  rescued: Size = 0,
  has_own_file: Bool = false,
}

// The loads and unloads in these lines of a report, as in "load A.SET".
fn swaps_in(lines: [Str]) -> List<Text> {
  lines.filter_map(line => {
    [word, file, ..] = line.words().list() else return none
    verb = word.trim_suffix("ed")
    if verb is "load" | "unload" { "{verb} {file}" } else { none }
  })
}

// Checks what the plan says of each copy, and returns the swaps that it shows for its first shift.
fn SwapModel.preview(self, shift: Str) -> List<Text> {
  plan = run_command("plan --shift {shift}").stdout
  for setup in Setup.all {
    expect plan.contains("({setup.name}.set) was edited") == @edits.has(setup)
    expect plan.contains("({setup.name}.set) has a newer master") == @stale.has(setup)
  }

  swaps_in(plan.split_text("\n  2030-").list()[1].lines())
}

fn SwapModel.run_shift(edit self, minute: Int, needed: Set<Setup>, slots: Slots) {
  before = files_in("machines/p1")
  shift = "2030-01-07T06:{minute.zero_pad(2)}"
  previewed = @preview(shift)
  result = run_command("apply --shift {shift}")
  expect swaps_in(result.stdout.lines()) == previewed
  expect (read_file(own_file) == "own") == @has_own_file
  if needed.size + Int(@has_own_file) > slots {
    expect result.exit_code == 1 and files_in("machines/p1") == before
    return
  }

  expect result.exit_code == 0 and files_in("machines/p1").size <= slots
  @approved.clear()
  for setup in Setup.all {
    contents = read_file(on_machine(setup))
    if contents is none or (needed.has(setup) and @stale.has(setup)) {
      @stale.swap_remove(setup)
      if @edits.swap_remove(setup) is some(removed) {
        expect has_copy("review/p1", removed)
        @rescued += 1
      }
    }

    if @edits.get(setup) is some(edited) {
      expect contents == edited
    } else if needed.has(setup) {
      expect contents == read_file("library/{setup.name}.set")
    }
  }

  expect files_in("review/p1").count(file => file.ends_with(".SET")) == @rescued
}

test "a plant's life agrees with a model of the rules" (slots: Slots, steps: Steps, is_fat: Bool)
    with scenarios {
  set_time_limit(120s)
  with_plant(() => {
    main_host().edit_disk(disk => {
      (disk.ignores_case, disk.supports_links, disk.supports_swaps) =
        (is_fat, not is_fat, not is_fat)
    })

    write_file("machines.csv", "machine,slots\np1,{slots}\n")
    var rows = "shift,machine,job,setup\n"
    for minute, step in steps {
      :run_shift(first, second) = step else continue
      for setup in [first, second] {
        rows.add("2030-01-07 06:{minute.zero_pad(2)},p1,J,{setup.name}.set\n")
      }
    }

    write_file("schedule.csv", rows)
    for setup in Setup.all {
      write_file("library/{setup.name}.set", "master {setup.name}")
    }

    var model = SwapModel {}
    for minute, step in steps {
      match step {
        :adjust(setup) => if read_file(on_machine(setup)) is not none {
          write_file(on_machine(setup), "edit {minute}")
          model.edits[setup] = "edit {minute}"
          if model.approved.swap_remove(setup) is not none { model.stale.add(setup) }
        }
        :revise(setup) => {
          write_file("library/{setup.name}.set", "revision {minute}")
          if read_file(on_machine(setup)) is not none { model.stale.add(setup) }

          // The library no longer has that edit, so it's owed a review again.
          if model.approved.swap_remove(setup) is some(edited) { model.edits[setup] = edited }
        }
        :approve(setup) => if read_file(on_machine(setup)) is not none {
          for path in [on_machine(setup), "library/{setup.name}.set"] {
            write_file(path, "edit {minute}")
          }

          model.edits.swap_remove(setup)
          model.stale.swap_remove(setup)
          model.approved[setup] = "edit {minute}"
        }
        :toggle_own_file => {
          model.has_own_file = not model.has_own_file
          if model.has_own_file { write_file(own_file, "own") } else { remove_file(own_file) }
        }
        :run_shift(first, second) => model.run_shift(minute, Set.of([first, second]), slots)
      }
    }
  })
}
