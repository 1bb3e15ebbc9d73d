// Carries out a batch on a machine. This is the only code that changes a machine's folder.
//
// A file is only ever under its real name when it's whole. While it's incoming or outgoing it has a
// temporary name in the same slot, and the next run clears any that a crash leaves.
import io
import ./ledger { Sighting }
import ./names
import ./planner { Batch }
import ./plant { Library }
import ./records
import ./review
import ./schedule { Job, Shift }
import ./survey { Survey }

pub type Event = rescued(stem: Text, saved_as: Text) | unloaded(stem: Text) | loaded(stem: Text)

// Somebody else has used the folder since it was surveyed.
pub data Disturbed { message: Text }

spec fn master_of(found: Survey, library: Library, stem: Str) -> List<u8>? {
  library.masters.get(try found.names.setups.get(stem))
}

spec fn is_file_of(found: Survey, stem: Str, file: Str) -> Bool {
  found.names.setups.get(stem) is some(setup) and file == names.file_name(stem, setup)
}

// Whether what was last read is this file, and we have its bytes elsewhere.
spec fn is_backed_up(machine: Str, file: Str) -> Bool {
  last io.Folder.read(_, read, _) returned contents
    and read == file
    and ((last records.read_original(name, stem) returned original
        and name == machine
        and stem == names.stem_of_file(file)
        and original == contents)
      or any review.save(source, saved) returned _ {
        source.machine == machine and saved == contents
      })
}

// Adds to `events` as it goes, so that they can be reported after a failure too.
pub fn carry_out(
  folder: io.Folder,
  found: Survey,
  shift: Shift,
  batch: Batch,
  library: Library,
  edit events: List<Event>,
) {
  // These are its only ways to change a file, so the rules below cover every one.
  claim never uses files except [
    files.read,
    io.Folder.remove,
    io.Folder.rename,
    io.Folder.stage,
    io.Folder.sync,
    ledger.save,
    records.mark_unfinished,
    records.save_names,
    records.save_original,
    review.save,
  ]

  // What's removed is an incoming file of ours, or an outgoing one that's backed up.
  claim before io.Folder.remove(_, file, _) {
    found.incoming.has(file)
      or (last io.Folder.stage(at: incoming) returned _ and incoming == file)
      or (is_backed_up(found.machine.name, file)
        and (found.outgoing.has(file)
          or any stem in batch.unloads { file == names.outgoing(stem) }))
  }

  // Only a master is recorded as what was loaded, so an edit can't be passed off as backed up.
  claim before records.save_original(name, stem, contents) {
    name == found.machine.name
      and ((found.held.get(stem) is some(held) and held.master == contents)
        or master_of(found, library, stem) == contents)
  }

  // A file is only renamed to a name that was just seen to be free.
  claim before io.Folder.rename(_, _, to) {
    last io.Folder.exists(_, seen) returned false
      and seen == to
      and after io.Folder.rename returned _ { io.Folder.exists called }
  }

  // It's a setup that the batch unloads, or an incoming file that was written in full.
  claim before io.Folder.rename(_, from, to) {
    (any stem in batch.unloads {
      found.held.get(stem) is some(held) and from == held.file and to == names.outgoing(stem)
    })
      or (last io.Folder.stage(path: file, at: incoming, durable: is_synced) returned _
        and from == incoming
        and to == file
        and is_synced)
  }

  // A file is only added if the folder was seen to have a free slot since the last one was.
  claim before io.Folder.stage {
    last io.Folder.list_names returned files
      and files.size < found.machine.slots
      and after io.Folder.stage returned _ { io.Folder.list_names called }
  }

  // It's the master of a setup that the batch loads, under its incoming name.
  claim before io.Folder.stage(_, file, contents, incoming) {
    any stem in batch.loads {
      incoming == names.incoming(stem)
        and is_file_of(found, stem, file)
        and master_of(found, library, stem) == contents
    }
  }

  // The next run will know the file, and what it held.
  claim before io.Folder.stage(_, _, contents, incoming) {
    (any records.save_names(name, setups) returned _ {
      name == found.machine.name and identical(setups, found.names.setups)
    })
      and last records.save_original(_, stem, original) returned _
      and incoming == names.incoming(stem)
      and original == contents
  }

  // If the swap is interrupted with the folder empty, the next run will know why.
  claim before io.Folder.remove { records.mark_unfinished(found.machine.name) returned _ }
  claim before records.save_original { records.mark_unfinished(found.machine.name) returned _ }

  // None of the batch is left out.
  claim if succeeds {
    every stem in batch.unloads {
      any io.Folder.remove(_, file, _) returned _ { file == names.outgoing(stem) }
    }
  }

  claim if succeeds {
    every stem in batch.loads {
      any io.Folder.rename(_, _, to) returned _ { is_file_of(found, stem, to) }
    }
  }

  machine = found.machine
  records.save_names(machine.name, found.names.setups)
  records.mark_unfinished(machine.name)
  folder.sync()  // A run that was killed may have left changes that a power cut would undo.
  for file in found.incoming { folder.remove(file) }
  for file in found.outgoing { discard(folder, found, shift, file, edit events) }

  for stem, held in found.held {
    if held.master == held.contents and held.original != held.contents {
      records.save_original(machine.name, stem, held.contents)
    }
  }

  for stem in batch.unloads.keys().sorted() {
    make_outgoing(folder, found.held[stem].file, names.outgoing(stem))
    discard(folder, found, shift, names.outgoing(stem), edit events)
  }

  forget_old_decisions(found, batch, library)
  loads = batch.loads.keys().sorted()
  for at, stem in loads {
    // The prover can find this by itself, but not reliably.
    invariant every done in loads[..at] {
      any io.Folder.rename(_, _, to) returned _ { is_file_of(found, done, to) }
    }

    master = library.masters[found.setup_of(stem)]
    records.save_original(machine.name, stem, master)
    load(folder, machine.slots, stem, found.file_of(stem), master)
    events.push(:loaded(stem))
  }
}

// Call this after the unloads, since a decision has to last as long as its copy, and before the
// loads, since it mustn't cover an edit of the next one.
fn forget_old_decisions(found: Survey, batch: Batch, library: Library) {
  var known = ledger.read(found.machine.name)
  if known.on_machine.is_empty() { return }

  var seen = List<Sighting>()
  for stem, held in found.held {
    // An empty copy counts even once it's unloaded, since whoever emptied it may still be saving.
    if batch.unloads.has(stem) and not held.contents.is_empty() { continue }
    seen.push(Sighting { stem, setup: found.setup_of(stem), contents: held.contents })
  }

  for stem in batch.loads {
    setup = found.setup_of(stem)
    seen.push(Sighting { stem, setup, contents: library.masters[setup] })
  }

  before = copy known.on_machine
  known.keep_decisions_for(seen)
  if known.on_machine != before { ledger.save(found.machine.name, known) }
}

// Renaming a setup before it's read means that no last-moment edit can be removed unseen.
fn make_outgoing(folder: io.Folder, file: Str, outgoing: Str) {
  refuse_if_open(folder, file)
  if folder.exists(outgoing) {
    fail Disturbed { message: "another program has just saved {outgoing}" }
  }

  folder.rename(file, outgoing)
}

// Removes an outgoing file, once any edit in it is saved for review.
fn discard(folder: io.Folder, found: Survey, shift: Shift, file: Str, edit events: List<Event>) {
  stem = names.stem_of_file(file)
  original = records.read_original(found.machine.name, stem)
  refuse_if_open(folder, file)
  contents = folder.read(file)
  if original != contents {
    source = review.Source {
      machine: found.machine.name,
      shift,
      file: found.file_of(stem),
      setup: found.setup_of(stem),
      original,
    }

    events.push(:rescued(stem, review.save(source, contents)))
  }

  folder.remove(file)
  events.push(:unloaded(stem))
}

// What's written to an open file after its removal would be lost. Not every disk can tell.
fn refuse_if_open(folder: io.Folder, file: Str) {
  if folder.is_open_for_writing(file) == true {
    fail Disturbed { message: "{file} is being written by another program" }
  }
}

fn load(folder: io.Folder, slots: Size, stem: Str, file: Str, master: [u8]) {
  // A load writes just one file. The claims of `carry_out` cover all else that it does.
  claim io.Folder.stage.calls.size <= 1

  if folder.list_names().size >= slots {
    fail Disturbed { message: "another file has taken the slot for {file}" }
  }

  folder.stage(file, master, at: names.incoming(stem))

  // `rename_new` would look and rename in one step, but on NFS it makes a second link to do so,
  // which takes one slot too many. So the sync is put off, to keep the look and the rename close.
  if folder.exists(file) {
    folder.remove(names.incoming(stem))
    fail Disturbed { message: "another program has just saved {file}" }
  }

  folder.rename(names.incoming(stem), file, durable: false)
  folder.sync()
}

// Looks at the folder again, so that "ready" is never said on trust.
pub fn confirm(folder: io.Folder, found: Survey, jobs: [Job]) {
  claim never uses files except [files.read]
  claim succeeds
    == (last io.Folder.list_names returned listed
      and listed.size <= found.machine.slots
      and every job in jobs {
        found.names.stem_of(job.setup) is some(stem)
          and listed.count(file => file.equals_no_case_ascii(names.file_name(stem, job.setup))) == 1
      })

  files = folder.list_names()
  if files.size > found.machine.slots {
    fail Disturbed { message: "another file has been added, and the folder is over its slots" }
  }

  for job in jobs {
    file = found.file_of(found.names.stem_of(job.setup) else panic("a possible job has a stem"))
    survey.refuse_twins(files, file)
    if not files.any(listed => listed.equals_no_case_ascii(file)) {
      fail Disturbed { message: "{file} has gone missing" }
    }
  }
}
