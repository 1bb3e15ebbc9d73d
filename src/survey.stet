// Finds out what a machine's folder holds, and names the setups of its jobs. It changes nothing.
import io
import ./ledger { Verdict }
import ./names { Names }
import ./plant { Library, Master }
import ./records
import ./schedule { Job, Machine }

// One of the library's setups, as it is on the machine, with all that a plan compares it with.
pub data Held {
  file: Text,
  contents: List<u8>,
  original: List<u8>?,  // what was loaded, unless the record of that is lost
  master: Master?,      // what the library has now, unless that can't be read
  verdict: Verdict?,    // an engineer's, on these contents
}

// A file that matches its master has nothing to review, as after an edit was taken into the
// library.
pub fn Held.is_edited(self) -> Bool {
  // It's an edit if, and only if, we have these bytes nowhere else.
  claim result == every known in [@original, @master] { known != @contents }

  @original != @contents and @master != @contents
}

// Whether the master has been revised since this copy was loaded, or may have been.
pub fn Held.is_outdated(self) -> Bool {
  // A job never runs on a copy that's neither the master nor an operator's edit of that master.
  claim if @master is some(master) and not result { @contents == master or @original == master }

  // An edit isn't replaced by the master that it was made from, and nor is any copy for no gain.
  claim if @master is none or @master == @original or @master == @contents { not result }

  @master is some(master) and master != @contents and @original != master
}

pub fn Held.is_rejected(self) -> Bool { @verdict == :rejected and @is_edited() }

// Whether this copy is replaced before its setup runs again. An edit that was accepted only needs
// that once it's no longer the master.
pub fn Held.needs_reload(self) -> Bool {
  // A job never runs on a rejected copy, unless those bytes have since become the master.
  claim if @verdict == :rejected and @master is some(master) and not result { @contents == master }

  // Nor does it run on an empty one.
  claim if @contents.is_empty() { result }

  // Without a verdict, only a revised master replaces any other copy.
  claim if @is_outdated() { result }
  claim if @verdict is none and not @contents.is_empty() { result == @is_outdated() }
  claim if @master == @contents { not result }

  @contents.is_empty() or @is_outdated() or (@verdict is not none and @is_edited())
}

pub data Survey {
  machine: Machine,
  names: Names,
  recorded: Set<Text>,            // the stems that an earlier swap has made final
  held: Map<Text, Held> = Map(),  // by stem
  incoming: List<Text> = [],      // each NAME.~IN that an interrupted swap has left
  outgoing: List<Text> = [],      // and each NAME.~RM
  foreign: List<Text> = [],       // whatever else is there, which we never touch
}

// The number of slots that setups may take.
pub fn Survey.room(self) -> Size { max(@machine.slots - @foreign.size, 0) }

pub fn Survey.setup_of(self, stem: Text) -> Text {
  @names.setups.get(stem) else panic("only a stem that was given out is held or planned")
}

pub fn Survey.file_of(self, stem: Text) -> Text { names.file_name(stem, @setup_of(stem)) }

pub spec fn Survey.file_count(self) -> Int {
  @held.size + @incoming.size + @outgoing.size + @foreign.size
}

// Whether each file that a swap may touch has a name that was given to a setup.
pub spec fn Survey.takes_only_ours(self) -> Bool {
  (every stem, held in @held {
    @names.setups.get(stem) is some(setup)
      and held.file.equals_no_case_ascii(names.file_name(stem, setup))
  })
    and (every file in @incoming {
      @names.setups.has(names.stem_of_file(file))
        and file.equals_no_case_ascii(names.incoming(names.stem_of_file(file)))
    })
    and every file in @outgoing {
      @names.setups.has(names.stem_of_file(file))
        and file.equals_no_case_ascii(names.outgoing(names.stem_of_file(file)))
    }
}

// A machine that we left ready has an empty folder, as it would if its share weren't mounted.
pub data Empty { machine: Text }

// Two entries have a setup's name, in different cases.
pub data Twins { first: Text, second: Text }

pub fn refuse_twins(files: [Text], name: Str) {
  claim succeeds == (files.count(file => file.equals_no_case_ascii(name)) <= 1)

  [first, second, ..] = files.filter(file => file.equals_no_case_ascii(name)) else return
  fail Twins { first, second }
}

// `jobs` are all that the schedule lists for this machine, even the past ones. Names go to the
// first that asks, so they would otherwise depend on the shift at which a run begins.
// `is_emptied` is the user's word that the machine was wiped.
pub fn survey(
  folder: io.Folder,
  machine: Machine,
  jobs: [Job],
  library: Library,
  chosen_stems: Map<Text, Text> = Map(),
  is_emptied: Bool = false,
) -> Survey {
  claim never uses files except [files.read]
  claim if succeeds { result.machine == machine and result.takes_only_ours() }

  // A file that's said to stay has no name that a later run would take for a setup's.
  claim if succeeds {
    every file in result.foreign {
      if result.names.setups.get(names.stem_of_file(file)) is some(setup) {
        not file.equals_no_case_ascii(names.file_name(names.stem_of_file(file), setup))
      }
    }
  }

  // Every entry in the folder is counted against the slots.
  claim if succeeds {
    last io.Folder.list_names returned listed and result.file_count() == listed.size
  }

  // An empty folder is refused if, and only if, it was left ready and isn't said to be emptied.
  claim if succeeds and result.file_count() == 0 and not is_emptied {
    last records.was_left_ready(name) returned false and name == machine.name
  }

  claim if fails Empty(_) {
    not is_emptied
      and last io.Folder.list_names returned listed
      and listed.is_empty()
      and last records.was_left_ready(machine.name) returned true
  }

  // Each recorded name keeps its meaning.
  claim if succeeds {
    last records.read_names(machine.name) returned recorded
      and every stem, setup in recorded { result.names.setups.get(stem) == setup }
  }

  // Just those names count as final.
  claim if succeeds {
    last records.read_names(machine.name) returned recorded
      and every stem: Text { result.recorded.has(stem) == recorded.has(stem) }
  }

  // A copy is compared with its own record and its own master, whether or not a job needs it.
  claim if succeeds {
    every stem, held in result.held {
      (any io.Folder.read(_, file, _) returned contents {
        file == held.file and contents == held.contents
      })
        and (any records.read_original(name, asked) returned original {
          name == machine.name and asked == stem and original == held.original
        })
        and any Library.current_master(_, setup) returned master {
          result.names.setups.get(stem) == setup and master == held.master
        }
    }
  }

  // No verdict in the machine's ledger is overlooked.
  claim if succeeds {
    last ledger.read(machine.name) returned known and every stem, held in result.held {
      result.names.setups.get(stem) is some(setup)
        and held.verdict == known.verdict_on(stem, setup, held.contents)
    }
  }

  files = folder.list_names()
  if files.is_empty() and not is_emptied and records.was_left_ready(machine.name) {
    fail Empty { machine: machine.name }
  }

  setups = records.read_names(machine.name)
  known = ledger.read(machine.name)
  var found = Survey {
    machine,
    names: Names(machine.name_length, setups),
    recorded: Set.of(setups.keys()),
  }

  for job in jobs {
    invariant found.held.is_empty() and found.file_count() == 0

    master = library.masters.get(job.setup) else continue

    // A setup that gets no stem makes its shifts impossible.
    _ = found.names.assign(
      job.setup,
      chosen_stems.get(job.setup),
      stem => is_blocked(folder, files, stem, job.setup, master),
    )
  }

  for at, file in files {
    invariant found.file_count() == at

    // So a second file for a stem would be a twin.
    invariant every taken, _ in found.held {
      found.names.setups.get(taken) is some(meaning)
        and files[..at].count(seen => seen.equals_no_case_ascii(names.file_name(taken, meaning)))
          > 0
    }

    stem = names.stem_of_file(file)
    setup = found.names.setups.get(stem) else {
      found.foreign.push(file)
      continue
    }

    if file.equals_no_case_ascii(names.incoming(stem)) {
      found.incoming.push(file)
    } else if file.equals_no_case_ascii(names.outgoing(stem)) {
      found.outgoing.push(file)
    } else if file.equals_no_case_ascii(names.file_name(stem, setup)) {
      refuse_twins(files, names.file_name(stem, setup))
      contents = folder.read(file)
      found.held[stem] = Held {
        file,
        contents,
        original: records.read_original(machine.name, stem),
        master: library.current_master(setup),
        verdict: known.verdict_on(stem, setup, contents),
      }
    } else {
      found.foreign.push(file)
    }
  }

  found
}

// Whether somebody else's file has this stem. An exact copy of the master, under the name that we'd
// give it, is taken to be the setup, unless another file would then have the setup's name too.
fn is_blocked(folder: io.Folder, files: [Text], stem: Str, setup: Str, master: [u8]) -> Bool {
  name = names.file_name(stem, setup)
  if files.filter(file => file.equals_no_case_ascii(name)) is [file] {
    contents = folder.read(file, max_bytes: master.size) catch io.Error {
      reason: :too_large | :is_folder | :link | :not_file,
      ..,
    } {
      return true
    }

    return contents != master
  }

  files.any(file => names.stem_of_file(file) == stem)
}
