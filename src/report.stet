// Words what the commands print. Names and settings come from other people's files, so everything
// goes through `line` or a table, which take out control characters.
import printf
import unicode
import ./changes
import ./edits { Edit }
import ./forecast { Obstacle, ShiftPlan }
import ./names { Names }
import ./planner { Batch }
import ./plant { Library }
import ./review
import ./schedule { Job, Shift }
import ./survey { Survey }
import ./swap { Event }

pub fn line(depth: Size, text: Str) -> Text {
  "{"  ".repeat(depth)}{printf.replace_control_chars(text)}\n"
}

fn columns(depth: Size, rows: [List<Text>]) -> Text {
  unicode.format_table(rows, []).lines().map(row => line(depth, row)).join("")
}

// How the machine stands now, and every shift's swaps.
pub fn preview(found: Survey, plans: [ShiftPlan], library: Library) -> Text {
  var text = state(found)

  // Only the copies that are on the machine now can be edited.
  var untouched = Set.of(found.held.keys())
  for plan in plans {
    text.add(line(1, heading(plan)))
    match plan.outcome {
      :impossible(obstacles) => text.add(reasons(2, found, obstacles, library))
      :ready(batch) => {
        text.add(swaps(found, batch, untouched))
        untouched.remove_all(batch.unloads)
      }
    }
  }

  if plans.is_empty() { text.add(line(1, "No jobs are coming.")) }
  text
}

fn state(found: Survey) -> Text {
  leftovers = found.incoming + found.outgoing
  (machine, used) = (found.machine, found.held.size + found.foreign.size + leftovers.size)
  var text = line(0, "{machine.name}: {used} of {machine.slots.with_noun("slot", "slots")} in use")
  for file in found.foreign {
    text.add(line(1, "{file} wasn't loaded from the library. It stays, and takes a slot."))
  }

  for file in leftovers {
    text.add(line(1, "{file} is from an interrupted swap, and goes with the next batch."))
  }

  for stem, held in found.held {
    name = "{held.file} ({found.setup_of(stem)})"
    if held.is_outdated() { text.add(line(1, "{name} has a newer master.")) }
    if held.contents.is_empty() {
      text.add(line(1, "{name} is empty."))
    } else if held.is_edited() {
      verdict = if held.is_rejected() { ", and rejected" } else { "" }
      text.add(line(1, "{name} was edited on the machine{verdict}:"))
      for change in changes.describe(held.original, held.contents) { text.add(line(2, change)) }
    }
  }

  text
}

pub fn heading(plan: ShiftPlan) -> Text {
  "{plan.shift.label()}, for {Set.of(plan.jobs.map(job => job.name)).keys().join(", ")}"
}

fn swaps(found: Survey, batch: Batch, untouched: Set<Text>) -> Text {
  var rows = List<List<Text>>()
  for stem in batch.unloads.keys().sorted() {
    var row: List<Text> = ["unload", found.file_of(stem), found.setup_of(stem)]
    if untouched.has(stem) and found.held[stem].is_edited() {
      row.push("(edited: will be saved for review)")
    }

    rows.push(row)
  }

  for stem in batch.loads.keys().sorted() {
    rows.push(["load", found.file_of(stem), found.setup_of(stem)])
  }

  if rows.is_empty() { line(2, "no swaps") } else { columns(2, rows) }
}

pub fn reasons(depth: Size, found: Survey, obstacles: [Obstacle], library: Library) -> Text {
  obstacles.map(obstacle => line(depth, "IMPOSSIBLE: {reason(found, obstacle, library)}")).join("")
}

fn reason(found: Survey, obstacle: Obstacle, library: Library) -> Text {
  match obstacle {
    :no_master(setup) => library.unreadable[setup]
    :no_stem(setup) => "no short name is left for {setup}"
    :too_few_slots(setups) => {
      slots = found.machine.slots.with_noun("slot", "slots")
      taken = if found.foreign.is_empty() {
        ""
      } else {
        ", less {found.foreign.size} for other files"
      }

      "it needs {setups.with_noun("setup", "setups")}, and the machine has {slots}{taken}"
    }
  }
}

// What `apply` says of a machine that sits this shift out.
pub fn no_jobs(machine: Str, shift: Shift, next: Shift?) -> Text {
  later = next.map(own => ". Its next shift is {own.label()}.") else ""
  line(0, "{machine}: no jobs at {shift.label()}{later}")
}

// What `apply` has done.
pub fn progress(found: Survey, events: [Event]) -> Text {
  rows: List<List<Text>> = events.map(event => match event {
    :rescued(stem, saved_as) => ["rescued", found.file_of(stem), "to {saved_as}"]
    :unloaded(stem) => ["unloaded", found.file_of(stem), found.setup_of(stem)]
    :loaded(stem) => ["loaded", found.file_of(stem), found.setup_of(stem)]
  })

  columns(1, rows)
}

// The last word on a shift whose batch has been carried out.
pub fn ready(found: Survey, needed: Set<Text>, batch: Batch) -> Text {
  var text = ""
  for stem, held in found.held {
    if held.is_edited() and needed.has(stem) and not batch.loads.has(stem) {
      text.add(line(1, "{held.file} will run with an operator's edits."))
    }
  }

  text + line(1, "Ready.")
}

// The name lookup sheet, for what's on the machine and what's coming to it.
pub fn sheet(found: Survey, jobs: [Job], chosen_stems: Map<Text, Text>) -> Text {
  var jobs_by_stem = Map<Text, Set<Text>>()
  for stem, _ in found.held { jobs_by_stem[stem] = Set() }
  for job in jobs {
    stem = found.names.stem_of(job.setup) else continue
    jobs_by_stem.get_or_insert(stem, Set()).add(job.name)
  }

  stems = jobs_by_stem.keys().sorted()
  var rows: List<List<Text>> = [["File", "Setup", "Jobs"]], unrecorded = List<Text>()
  for stem in stems {
    rows.push([found.file_of(stem), found.setup_of(stem), jobs_by_stem[stem].keys().join(", ")])
    if not found.recorded.has(stem) { unrecorded.push(found.file_of(stem)) }
  }

  var text = line(0, "Name lookup sheet for {found.machine.name}") + columns(1, rows)
  setups = not_as_chosen(found, stems, chosen_stems)
  if not setups.is_empty() {
    text.add(line(1, "Not named as in names.csv: {setups.join(", ")}"))
  }

  if not unrecorded.is_empty() {
    text.add(line(1, "Not final until applied: {unrecorded.join(", ")}"))
  }

  text
}

// The setups that don't have their chosen names on a sheet whose rows are `stems`, in its order.
fn not_as_chosen(found: Survey, stems: [Text], chosen_stems: Map<Text, Text>) -> List<Text> {
  // Whoever looks for a setup under its chosen name finds it there, or is told that they won't.
  claim every stem in stems {
    if found.names.setups.get(stem) is some(setup) and chosen_stems.get(setup) is some(chosen) {
      result.has(setup) or (stems.has(chosen) and found.names.setups.get(chosen) == setup)
    }
  }

  // A spare under the chosen name doesn't hide that jobs run under another.
  claim every setup, chosen in chosen_stems {
    if found.names.stem_of(setup) is some(current) and stems.has(current) {
      result.has(setup) == (current != chosen)
    }
  }

  claim every setup in result {
    chosen_stems.has(setup) and any stem in stems { found.names.setups.get(stem) == setup }
  }

  shown = Set.of(stems)
  Set.of(stems.map(stem => found.setup_of(stem)))
    .keys()
    .filter(
      setup => chosen_stems.get(setup) is some(chosen)
        and not is_shown_as(found.names, shown, setup, chosen)
    )
}

// Once `name_length` has been lowered, a sheet may have spares of a setup under its older stems.
// Those only count if it lacks the stem that the setup is loaded under now.
fn is_shown_as(names: Names, shown: Set<Text>, setup: Text, stem: Text) -> Bool {
  if names.stem_of(setup) is some(current) and shown.has(current) { return current == stem }
  shown.has(stem) and names.setups.get(stem) == setup
}

// What `review` prints.
pub fn review_list(edits: [Edit]) -> Text {
  if edits.is_empty() { line(0, "No edits are waiting.") } else { edits.map(entry).join("") }
}

fn entry(waiting: Edit) -> Text {
  shown = waiting.shown
  place = match shown.place {
    :on_machine(file) => "on the machine as {file}"
    :saved(name) => "saved as {review.path_of(waiting.machine, name).display()}"
  }

  var text = line(0, "{waiting.code()}  {waiting.machine}  {shown.setup}  {place}")
  if waiting.master is none { return text + line(1, "Its master can't be read.") }
  if not waiting.is_from_master() { text.add(line(1, "Made from an older or unknown master.")) }
  for change in changes.describe(waiting.master, shown.contents) { text.add(line(1, change)) }
  text
}

pub fn accepted(waiting: Edit, kept_as: Str) -> Text {
  line(
    0,
    "Accepted {waiting.code()} from {waiting.machine}. The old {waiting.shown.setup} is {kept_as}",
  )
}

pub fn rejected(waiting: Edit) -> Text {
  line(0, "Rejected {waiting.code()} from {waiting.machine}.")
}
