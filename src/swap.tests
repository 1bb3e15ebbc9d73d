// These tests change a machine's folder between its survey and its swap.
import system { FakeDisk }
import ./schedule { Machine }

with Fs, Disk, FileInfo, FileControl = FakeDisk.new()

const morning = Shift { start: Moment.epoch() }

fn jobs_for(setup: Str) -> List<Job> { [Job { shift: morning, machine: "p1", name: "J1", setup }] }

fn masters() -> Library {
  var library = Library {}
  library.masters["lid.set"] = "lid".bytes
  library.masters["tub.set"] = "tub".bytes
  library
}

// A machine with one slot, which holds the lid and is about to need the tub.
fn surveyed() -> (io.Folder, Survey) {
  io.make_folders("machines/p1")
  io.save("machines/p1/LID.SET", "lid")
  records.save_names("p1", Map.of_pairs([("LID", "lid.set")]))
  records.save_original("p1", "LID", "lid")
  folder = io.Folder.open_to_edit("machines/p1")
  machine = Machine { name: "p1", slots: 1, name_length: 8 }
  found = survey.survey(folder, machine, jobs_for("tub.set"), masters())
  (folder, found)
}

fn swap_lid_for_tub(folder: io.Folder, found: Survey) {
  var events = List<Event>()
  batch = Batch { unloads: Set.of(["LID"]), loads: Set.of(["TUB"]) }
  carry_out(folder, found, morning, batch, masters(), edit events)
}

test "a setup isn't renamed onto a file that has arrived since the survey" {
  (folder, found) = surveyed()
  folder.save("LID.~RM", "an edit")
  expect swap_lid_for_tub(folder, found) fails Disturbed {
    message: "another program has just saved LID.~RM",
  }

  expect folder.read_text("LID.~RM") == "an edit" and folder.read_text("LID.SET") == "lid"
}

test "nothing is loaded once another file has taken the slot" {
  (folder, found) = surveyed()
  folder.save("MINE.SET", "mine")
  expect swap_lid_for_tub(folder, found) fails Disturbed {
    message: "another file has taken the slot for TUB.SET",
  }

  expect folder.list_names() == ["MINE.SET"]
}

test "a load doesn't replace a file that has taken its name, and leaves no incoming file" {
  (folder, found) = surveyed()
  folder.save("TUB.SET", "mine")
  roomy = Survey { ..found, machine: Machine { ..found.machine, slots: 2 } }
  expect swap_lid_for_tub(folder, roomy) fails Disturbed {
    message: "another program has just saved TUB.SET",
  }

  expect folder.list_names() == ["TUB.SET"] and folder.read_text("TUB.SET") == "mine"
}

test "a machine isn't confirmed if a setup has gone, or it's over its slots" {
  (folder, found) = surveyed()
  swap_lid_for_tub(folder, found)
  expect confirm(folder, found, jobs_for("tub.set")) succeeds

  folder.save("MINE.SET", "mine")
  expect confirm(folder, found, jobs_for("tub.set")) fails Disturbed {
    message: "another file has been added, and the folder is over its slots",
  }

  folder.remove("TUB.SET")
  expect confirm(folder, found, jobs_for("tub.set")) fails Disturbed {
    message: "TUB.SET has gone missing",
  }
}

test "a machine isn't confirmed if another file has come to have a setup's name" {
  (folder, found) = surveyed()
  swap_lid_for_tub(folder, found)
  folder.save("tub.set", "mine")
  roomy = Survey { ..found, machine: Machine { ..found.machine, slots: 2 } }
  expect confirm(folder, roomy, jobs_for("tub.set")) fails survey.Twins {
    first: "TUB.SET",
    second: "tub.set",
  }
}

test "a name of any allowed length can be loaded, rescued again and again, and reloaded" {
  name_length = names.Length(each(1..=251))
  setup = "{"L".repeat(name_length)}.SET"
  var library = Library {}
  library.masters[setup] = "master".bytes
  io.make_folders("machines/p1")
  folder = io.Folder.open_to_edit("machines/p1")
  machine = Machine { name: "p1", slots: 1, name_length }
  stems = Set.of([names.stem_of_file(setup)])
  for round in 0..3 {
    found = survey.survey(folder, machine, jobs_for(setup), library)
    batch = Batch { unloads: Set.of(found.held.keys()), loads: stems }
    var events = List<Event>()
    carry_out(folder, found, morning, batch, library, edit events)
    expect folder.list_names() == [setup] and folder.read_text(setup) == "master"
    folder.save(setup, "edit {round}")
  }

  rescues = io.Folder.open_to_read("review/p1")
  saved = rescues.list_names().map(name => rescues.read_text(name))
  expect saved.has("edit 0") and saved.has("edit 1")
  expect saved.count(note => note.contains("Machine:  p1, as {setup}\n")) == 2
}
