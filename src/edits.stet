// Finds the operators' edits that wait for a decision. It changes nothing.
import codec
import io
import sha256
import ./ledger { Digest, Ledger }
import ./names
import ./plant { Library }
import ./records
import ./review
import ./survey { Survey }

const code_length = 8

// A file on the machine is `aside` if an interrupted swap was unloading it.
pub type Place = held(file: Text) | aside(file: Text) | saved(name: Text)

pub data SetupCopy {
  setup: Text,
  contents: List<u8>,
  place: Place,
  original: Digest?,  // the master that it was loaded from, if that's known
  needs_decision: Bool,
}

// An edit, with the first of its copies that waits. `master` is none if it can't be read.
pub data Edit { machine: Text, shown: SetupCopy, master: List<u8>? }

pub fn Edit.code(self) -> Text {
  hash = sha256.sha256(concat(["{@machine}\n{@shown.setup}\n", @shown.contents]))
  codec.hex(hash[..code_length / 2])
}

// Whether the edit is known to have been made from today's master.
pub fn Edit.is_from_master(self) -> Bool {
  @master is some(master) and @shown.original == Digest.of(master)
}

// The copies of setups in a machine's folder, edited or not.
pub fn on_machine(folder: io.Folder, found: Survey) -> List<SetupCopy> {
  var copies = found.held.map((stem, held) => SetupCopy {
    setup: found.setup_of(stem),
    contents: held.contents,
    place: :held(held.file),
    original: held.original.map(master => Digest.of(master)),
    needs_decision: held.original != held.contents,
  })

  for file in found.half_unloaded {
    stem = names.stem_of_file(file)
    (contents, original) = (folder.read(file), records.read_original(found.machine.name, stem))
    copies.push(SetupCopy {
      setup: found.setup_of(stem),
      contents,
      place: :aside(file),
      original: original.map(master => Digest.of(master)),
      needs_decision: original != contents,
    })
  }

  copies
}

// The copies that were saved for review, by name.
pub fn saved(machine: Str, edit faults: List<Text>) -> List<SetupCopy> {
  known = ledger.read(machine) catch e {
    message = match e {
      io.Error(failure) => failure.unquoted()
      records.Damaged(damage) => damage.message
    }

    faults.push_unique("{machine}: {message}")
    Ledger {}
  }

  review.read_all(machine, known, edit faults).map(file => SetupCopy {
    setup: file.setup,
    contents: file.contents,
    place: :saved(file.name),
    original: known.rescue_of(file.name, file.contents)?.original,
    needs_decision: true,
  })
}

// A machine's waiting edits, by setup. Each is shown at the first of `copies` that waits.
pub fn waiting(machine: Text, copies: [SetupCopy], library: Library) -> List<Edit> {
  var edits = List<Edit>(), seen = Set<(Text, List<u8>)>()
  for shown in copies {
    master: read List<u8>? = library.masters.get(shown.setup)
    if not shown.needs_decision or master == shown.contents { continue }
    if seen.add((shown.setup, shown.contents)) { edits.push(Edit { machine, shown, master }) }
  }

  edits.sort_by(found => found.shown.setup)
  edits
}
