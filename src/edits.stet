// Reads one machine's copies of setups, and tells which are edits that wait for a decision. It
// changes nothing.
import codec
import io
import sha256
import ./fault { Fault }
import ./ledger { Digest, Ledger, Sighting }
import ./names
import ./plant { Library }
import ./records
import ./review
import ./survey { Survey }

const code_length = 8

// A file that an interrupted swap left outgoing is still on the machine.
pub type Place = on_machine(file: Text) | saved(name: Text)

// A copy of a setup as a review sees it, on a machine or in review/. It isn't a `survey.Held`,
// since a plan needs the original's bytes, and the records only keep their digest for a saved copy.
pub data SetupCopy {
  setup: Text,
  contents: List<u8>,
  place: Place,
  original: Digest?,  // the master that it was loaded from, if that's known
  needs_decision: Bool,
}

// The copies that were found for one machine, whether or not they wait. Its own come first.
pub data Stock { copies: List<SetupCopy>, is_machine_read: Bool, is_review_read: Bool }

pub fn Stock.sightings(self) -> List<Sighting> {
  @copies.filter_map(setup_copy => {
    :on_machine(file) = setup_copy.place else return none
    Sighting {
      stem: names.stem_of_file(file),
      setup: setup_copy.setup,
      contents: setup_copy.contents,
    }
  })
}

pub data Edit {
  machine: Text,
  shown: SetupCopy,   // the first of its copies that waits
  master: List<u8>?,  // today's, unless that can't be read
} where not shown.contents.is_empty()

pub fn SetupCopy.code(self, machine: Str) -> Text {
  hash = sha256.sha256(concat(["{machine}\n{@setup}\n", @contents]))
  codec.hex(hash[..code_length / 2])
}

pub fn Edit.code(self) -> Text { @shown.code(@machine) }

// Whether the edit is known to have been made from today's master.
pub fn Edit.is_from_master(self) -> Bool {
  @master is some(master) and @shown.original == Digest.of(master)
}

// The copies of setups in a machine's folder, edited or not.
pub fn on_machine(folder: io.Folder, found: Survey) -> List<SetupCopy> {
  var copies = found.held.map((stem, held) => SetupCopy {
    setup: found.setup_of(stem),
    contents: held.contents,
    place: :on_machine(held.file),
    original: held.original.map(master => Digest.of(master)),
    needs_decision: held.original != held.contents and held.verdict is none,
  })

  for file in found.outgoing {
    stem = names.stem_of_file(file)
    setup = found.setup_of(stem)
    (contents, original) = (folder.read(file), records.read_original(found.machine.name, stem))
    copies.push(SetupCopy {
      setup,
      contents,
      place: :on_machine(file),
      original: original.map(master => Digest.of(master)),
      needs_decision: original != contents
        and ledger.read(found.machine.name).verdict_on(stem, setup, contents) is none,
    })
  }

  copies
}

// The copies that were saved for review, by name. One that can't be read adds to `faults`, and
// hides no other.
pub fn saved(machine: Text, edit faults: List<Fault>) -> List<SetupCopy> {
  known = fault.attempt(machine, edit faults, () => ledger.read(machine)) else Ledger {}
  var copies = List<SetupCopy>()
  for name in fault.attempt(machine, edit faults, () => review.list_names(machine)) else [] {
    _ = fault.attempt(machine, edit faults, () => {
      setup = review.setup_of(machine, name, known) else return
      contents = review.contents_of(machine, name)
      original = known.rescue_of(name, contents)?.original
      needs_decision = not known.is_decided(name, setup, contents)
      copies.push(SetupCopy { setup, contents, place: :saved(name), original, needs_decision })
    })
  }

  copies
}

// A machine's waiting edits, by setup. Each is shown at the first of `copies` that waits.
pub fn list_waiting(machine: Text, copies: [SetupCopy], library: Library) -> List<Edit> {
  // A copy's edit is listed until that copy is decided, matches its master or is emptied.
  claim every candidate in copies {
    if candidate.needs_decision
        and not candidate.contents.is_empty()
        and library.masters.get(candidate.setup) != candidate.contents {
      any listed in result {
        listed.shown.setup == candidate.setup and listed.shown.contents == candidate.contents
      }
    }
  }

  // Nothing else is listed.
  claim every listed in result {
    listed.machine == machine
      and copies.has(listed.shown)
      and listed.shown.needs_decision
      and listed.master == library.masters.get(listed.shown.setup)
      and listed.master != listed.shown.contents
  }

  var edits = Map<(Text, List<u8>), Edit>()
  for at, shown in copies {
    invariant every candidate in copies[..at] {
      if candidate.needs_decision
          and not candidate.contents.is_empty()
          and library.masters.get(candidate.setup) != candidate.contents {
        edits.has((candidate.setup, candidate.contents))
      }
    }

    invariant every identity, listed in edits {
      identity == (listed.shown.setup, listed.shown.contents)
        and listed.machine == machine
        and copies.has(listed.shown)
        and listed.shown.needs_decision
        and listed.master == library.masters.get(listed.shown.setup)
        and listed.master != listed.shown.contents
    }

    master: read List<u8>? = library.masters.get(shown.setup)
    if not shown.needs_decision or shown.contents.is_empty() or master == shown.contents {
      continue
    }

    key = (copy shown.setup, copy shown.contents)
    if not edits.has(key) { edits[key] = Edit { machine, shown, master } }
  }

  edits.values().sorted_by(listed => listed.shown.setup)
}
