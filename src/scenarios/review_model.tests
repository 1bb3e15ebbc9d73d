// Edits and decisions, compared with a model through random swaps, revisions and emptied files.
import server/scenarios { read_file, run_command, write_file }
import ./helpers { code_of, listing, nothing_waits, older_master, with_plant }

// The model of a review has two machines of one slot, two setups and three settings, so that the
// same edit often comes up again. Any master or copy on a machine may also be emptied.
type Line = p1 | p2

table Melt | text: Str {
  low      | "low"
  usual    | "usual"
  high     | "high"
  empty    | ""
}

table Mold | shift: Str {
  a        | "2030-01-07T06:00"
  b        | "2030-01-07T14:00"
}

type Action =
  | load(Line, Mold)
  | tune(Line, Melt)
  | revise(Mold, Melt)
  | accept(pick: u8, overwrite: Bool)
  | reject(pick: u8)

type Actions = List<Action> where 8 <= it.size <= 24

data Version { mold: Mold, melt: Melt, loaded_from: Melt, is_decided: Bool = false }
data Listed { line: Line, place: Text, version: Version }

type ReviewModel {
  masters: Map<Mold, List<Melt>>,  // each setup's history, and then today's master
  held: Map<Line, Version> = Map(),
  decided: Set<(Line, Mold, Melt)> = Set(),   // of the held copies
  saved: Map<(Line, Text), Version> = Map(),  // by path
}

fn Mold.file(self) -> Text { "{@name.upper_ascii()}.SET" }

fn ReviewModel.master(self, mold: Mold) -> Melt { @masters[mold].last() else panic("there's one") }

fn Listed.code(self) -> Text {
  code_of("{@version.mold.name}.set", @version.melt.text, machine: @line.name)
}

fn ReviewModel.waiting(self) -> List<Listed> {
  var all = List<Listed>()
  for line in Line.all {
    var places = List<Listed>()
    if @held.get(line) is some(version)
        and version.melt != version.loaded_from
        and not @decided.has((line, version.mold, version.melt)) {
      places.push(Listed { line, place: "on the machine as {version.mold.file()}", version })
    }

    for (owner, path), version in @saved {
      if owner == line and not version.is_decided {
        places.push(Listed { line, place: "saved as {path}", version })
      }
    }

    for listed in places.sorted_by(one => (one.version.mold.name, one.place[..])) {
      if listed.version.melt is :empty { continue }
      is_new = not all.any(earlier => earlier.code() == listed.code())
      if is_new and listed.version.melt != @master(listed.version.mold) { all.push(listed) }
    }
  }

  all
}

fn ReviewModel.listing(self) -> Text {
  var text = ""
  for listed in @waiting() {
    (version, master) = (listed.version, @master(listed.version.mold))
    text.add("{listed.code()}  {listed.line.name}  {version.mold.name}.set  {listed.place}\n")
    if master is :empty {
      text.add("  Its master can't be read.\n")
      continue
    }

    if version.loaded_from != master { text.add(older_master) }
    text.add("  - line 1: {master.text}\n  + line 1: {version.melt.text}\n")
  }

  if text.is_empty() { nothing_waits } else { text }
}

// A swap or a decision sees that a decided copy has been changed, unless it's empty.
fn ReviewModel.look_at(edit self, line: Line) {
  now = @held[line]
  if now.melt is :empty { return }
  @decided.retain(((owner, mold, melt)) => owner != line or mold != now.mold or melt == now.melt)
}

fn ReviewModel.load(edit self, line: Line, mold: Mold) {
  result = run_command("apply --machine {line.name} --shift {mold.shift}")
  expect result.exit_code == Int(@master(mold) is :empty)
  if @master(mold) is :empty { return }

  was_seen_empty = @held.get(line) is some(seen) and seen.mold == mold and seen.melt is :empty
  var next = Version { mold, melt: @master(mold), loaded_from: @master(mold) }, is_saved = false
  if (copy @held.get(line)) is some(was) {
    is_edit = was.melt is :empty or (was.melt != was.loaded_from and was.melt != @master(was.mold))
    is_decided = @decided.has((line, was.mold, was.melt))
    may_run = not is_decided and was.melt is not :empty
    if is_edit and may_run and was.mold == mold and was.loaded_from == @master(mold) {
      next = was
    } else if is_edit {
      is_saved = true
      path = (result.stdout.cut_text("  to ").1 else "nowhere").cut('\n').0
      if @saved.get((line, path)) is some(earlier) { expect is_decided or not earlier.is_decided }
      @saved[(line, path)] = Version { ..was, is_decided }
    }
  }

  expect result.stdout.contains("rescued") == is_saved
  @held[line] = next
  if not was_seen_empty { @look_at(line) }
}

fn ReviewModel.decide(edit self, pick: u8, command: Str) {
  waiting = @waiting()
  if waiting.is_empty() { return }
  picked = waiting[Int(pick) % waiting.size]
  (line, mold, melt) = (picked.line, picked.version.mold, picked.version.melt)
  result = run_command("{command} {picked.code()}")
  if (command == "accept" and picked.version.loaded_from != @master(mold))
      or (command != "reject" and @master(mold) is :empty) {
    expect result.exit_code == 2
    return
  }

  expect result.exit_code == 0
  @look_at(line)
  if command != "reject" { @masters[mold].push(melt) }
  if edit @held.get(line) is some(held) and held.mold == mold and held.melt == melt {
    if held.loaded_from != melt { @decided.add((line, mold, melt)) }
    if command != "reject" { held.loaded_from = melt }
  }

  for (owner, _), edit version in @saved {
    if owner == line and version.mold == mold and version.melt == melt { version.is_decided = true }
  }
}

fn ReviewModel.expect_files(self) {
  for mold, versions in @masters {
    expect read_file("library/{mold.name}.set") == @master(mold).text
    for number in 1..=versions.size {
      expect read_file("history/{mold.name}.set.{number}")
        == versions[..versions.size - 1].get(number - 1)?.text
    }
  }

  for line, version in @held {
    expect read_file("machines/{line.name}/{version.mold.file()}") == version.melt.text
  }

  for (_, path), version in @saved { expect read_file(path) == version.melt.text }
}

test "edits and decisions agree with a model of the rules" (actions: Actions) with scenarios {
  set_time_limit(120s)
  with_plant(() => {
    write_file("machines.csv", "machine,slots\np1,1\np2,1\n")
    var rows = "shift,machine,job,setup\n"
    for mold in Mold.all {
      write_file("library/{mold.name}.set", "usual")
      for line in Line.all { rows.add("{mold.shift},{line.name},J,{mold.name}.set\n") }
    }

    write_file("schedule.csv", rows)
    var model = ReviewModel {
      masters: Map.of(Mold.all, mold => (mold, List.filled(1, Melt.usual))),
    }

    for line in Line.all { model.load(line, :a) }
    for action in actions {
      match action {
        :load(line, mold) => model.load(line, mold)
        :tune(line, melt) => {
          model.held[line].melt = melt
          write_file("machines/{line.name}/{model.held[line].mold.file()}", melt.text)
        }
        :revise(mold, melt) => {
          _ = model.masters[mold].pop()
          model.masters[mold].push(melt)
          write_file("library/{mold.name}.set", melt.text)
        }
        :accept(pick, overwrite) =>
          model.decide(pick, if overwrite { "accept --overwrite" } else { "accept" })
        :reject(pick) => model.decide(pick, "reject")
      }

      expect listing() == model.listing()
      model.expect_files()
    }
  })
}
