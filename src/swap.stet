// Carries out a batch on a machine. This is the only code that changes a machine's folder.
//
// A file is only ever under its real name when it's whole. On its way in or out it has a temporary
// name in the same slot, and the next run clears any that a crash leaves.
import io
import ./names
import ./planner { Batch }
import ./plant { Library }
import ./records
import ./review
import ./schedule { Job, Shift }
import ./survey { Survey }

pub type Event = rescued(stem: Text, saved_as: Text) | unloaded(stem: Text) | loaded(stem: Text)

// Somebody else has used the folder since it was surveyed.
pub data Disturbed { message: Text }

// Adds to `events` as it goes, so that they can be reported after a failure too.
pub fn carry_out(
  folder: io.Folder,
  found: Survey,
  shift: Shift,
  batch: Batch,
  library: Library,
  edit events: List<Event>,
) {
  machine = found.machine
  records.save_names(machine.name, found.names.setups)
  folder.sync()  // A run that was killed may have left changes that a power cut would undo.
  for file in found.half_loaded { folder.remove(file) }
  for file in found.half_unloaded { discard(folder, found, shift, file, edit events) }

  for stem, held in found.held {
    if held.master == held.contents and held.original != held.contents {
      records.save_original(machine.name, stem, held.contents)
    }
  }

  for stem in batch.unloads.keys().sorted() {
    // Moving it aside before it's read means that no last-moment edit can be removed unseen.
    file = found.held[stem].file
    refuse_if_open(folder, file)
    folder.rename(file, names.outgoing(stem))
    discard(folder, found, shift, names.outgoing(stem), edit events)
  }

  for stem in batch.loads.keys().sorted() {
    master = library.masters[found.setup_of(stem)]
    records.save_original(machine.name, stem, master)
    load(folder, machine.slots, stem, found.file_of(stem), master)
    events.push(:loaded(stem))
  }
}

// Removes a setup that has been moved aside.
fn discard(folder: io.Folder, found: Survey, shift: Shift, file: Str, edit events: List<Event>) {
  // What's removed is exactly what we loaded, or else has been saved for review.
  claim before io.Folder.remove(_, removed, _) {
    removed == file
      and last io.Folder.read(_, read, _) returned contents
      and read == file
      and ((last records.read_original returned original and original == contents)
        or any review.save(_, saved) returned _ { saved == contents })
  }

  stem = names.stem_of_file(file)
  original = records.read_original(found.machine.name, stem)
  refuse_if_open(folder, file)
  contents = folder.read(file)
  if original != contents {
    source = review.Source {
      machine: found.machine.name,
      shift,
      file: found.file_of(stem),
      setup: found.setup_of(stem),
      original,
    }

    events.push(:rescued(stem, review.save(source, contents)))
  }

  folder.remove(file)
  events.push(:unloaded(stem))
}

// What's written to an open file after its removal would be lost. Not every disk can tell.
fn refuse_if_open(folder: io.Folder, file: Str) {
  if folder.is_open_for_writing(file) == true {
    fail Disturbed { message: "{file} is being written by another program" }
  }
}

fn load(folder: io.Folder, slots: Size, stem: Str, file: Str, master: [u8]) {
  // A file is only added just after the folder was seen to have a free slot.
  claim before io.Folder.stage {
    last io.Folder.list_names returned files and files.size < slots
  }

  claim io.Folder.stage.calls.size <= 1

  if folder.list_names().size >= slots {
    fail Disturbed { message: "another file has taken the slot for {file}" }
  }

  folder.stage(file, master, at: names.incoming(stem))

  // `rename_new` would look and rename in one step, but on NFS it makes a second link to do so,
  // which takes one slot too many. So the sync is put off, to keep the look and the rename close.
  if folder.exists(file) {
    folder.remove(names.incoming(stem))
    fail Disturbed { message: "another program has just saved {file}" }
  }

  folder.rename(names.incoming(stem), file, durable: false)
  folder.sync()
}

// Looks at the folder again, so that "ready" is never said on trust.
pub fn confirm(folder: io.Folder, found: Survey, jobs: [Job]) {
  files = folder.list_names()
  if files.size > found.machine.slots {
    fail Disturbed { message: "another file has been added, and the folder is over its slots" }
  }

  for job in jobs {
    file = found.file_of(found.names.stem_of(job.setup) else panic("a possible job has a stem"))
    if not files.any(listed => listed.equals_no_case_ascii(file)) {
      fail Disturbed { message: "{file} has gone missing" }
    }
  }
}
