// Finds out what a machine's folder holds, and names the setups that are coming. It changes
// nothing.
import io
import ./names { Names }
import ./plant { Library }
import ./records
import ./schedule { Job, Machine }

// One of the library's setups, as it is on the machine.
pub data Held {
  file: Text,
  contents: List<u8>,
  original: List<u8>?,  // what was loaded, unless the record of that is lost
  master: List<u8>?,    // what the library has now, unless that can't be read
}

// A file that matches its master has nothing to review, as after an edit was taken into the
// library.
pub fn Held.is_edited(self) -> Bool { @original != @contents and @master != @contents }

pub fn Held.is_outdated(self) -> Bool {
  @master is some(master) and master != @contents and @original != master
}

pub data Survey {
  machine: Machine,
  names: Names,
  held: Map<Text, Held> = Map(),  // by stem
  half_loaded: List<Text> = [],   // temporary files that an interrupted run has left
  half_unloaded: List<Text> = [],
  foreign: List<Text> = [],  // whatever else is there, which we never touch
}

// The number of slots that setups may take.
pub fn Survey.room(self) -> Size { max(@machine.slots - @foreign.size, 0) }

pub fn Survey.setup_of(self, stem: Text) -> Text {
  @names.setups.get(stem) else panic("only a stem that was given out is held or planned")
}

pub fn Survey.file_of(self, stem: Text) -> Text { names.file_name(stem, @setup_of(stem)) }

// `jobs` are this machine's coming jobs.
pub fn survey(folder: io.Folder, machine: Machine, jobs: [Job], library: Library) -> Survey {
  claim never uses files except [files.read]

  files = folder.list_names()
  var found = Survey {
    machine,
    names: Names(machine.name_length, records.read_names(machine.name)),
  }

  for job in jobs {
    master = library.masters.get(job.setup) else continue

    // A setup that gets no stem makes its shifts impossible.
    _ = found.names.assign(job.setup, stem => is_blocked(folder, files, stem, job.setup, master))
  }

  for file in files {
    stem = names.stem_of_file(file)
    setup = found.names.setups.get(stem) else {
      found.foreign.push(file)
      continue
    }

    if file.equals_no_case_ascii(names.incoming(stem)) {
      found.half_loaded.push(file)
    } else if file.equals_no_case_ascii(names.outgoing(stem)) {
      found.half_unloaded.push(file)
    } else if file.equals_no_case_ascii(names.file_name(stem, setup)) and not found.held.has(stem) {
      found.held[stem] = Held {
        file,
        contents: folder.read(file),
        original: records.read_original(machine.name, stem),
        master: library.current_master(setup),
      }
    } else {
      found.foreign.push(file)
    }
  }

  found
}

// Whether somebody else's file has this stem. An exact copy of the master, under the name that we'd
// give it, is taken to be the setup.
fn is_blocked(folder: io.Folder, files: [Text], stem: Str, setup: Str, master: [u8]) -> Bool {
  name = names.file_name(stem, setup)
  if files.first_where(file => file.equals_no_case_ascii(name)) is some(file) {
    contents = folder.read(file, max_bytes: master.size) catch io.Error {
      reason: :too_large | :is_folder | :link | :not_file,
      ..,
    } {
      return true
    }

    return contents != master
  }

  files.any(file => names.stem_of_file(file) == stem)
}
