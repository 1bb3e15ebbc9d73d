// Keeps operators' edits in review/MACHINE, for an engineer to look at.
import io
import time
import ./changes
import ./ledger { Digest, Ledger, Rescue }
import ./links
import ./names
import ./records
import ./schedule { Shift }

// Where an edited setup came from. `shift` is the one that it made way for.
pub data Source { machine: Text, shift: Shift, file: Text, setup: Text, original: List<u8>? }

// How much of a file's name is kept in review/. The rest of a 255-byte name is left for the shift,
// the copy's number and the note's ending.
const max_name_bytes = 200

const note_ending = ".notes.txt"

fn top() -> Path { "review" }
fn folder_of(machine: Str) -> Path { "{top()}/{machine}" }
pub fn path_of(machine: Str, name: Str) -> Path { "{folder_of(machine)}/{name}" }
fn note_name(name: Str) -> Text { name + note_ending }

// Saves an edited setup durably, beside a note of what changed, and returns where. It never
// replaces different contents, and reuses the copy that an interrupted run made.
pub fn save(source: Source, contents: [u8]) -> Text {
  claim never uses files except [files.read, io.make_folders, io.save]
  claim if succeeds {
    any io.save(_, saved, durable) returned _ { saved == contents and durable }
  }

  // It writes only in this machine's review folder, and its ledger.
  claim before io.save(path) {
    path == ledger.path_of(source.machine)
      or any name: Text { path == path_of(source.machine, name) }
  }

  // The edit goes where nothing else was, and all that follows it is its note.
  claim before io.save(path, saved) {
    (path == ledger.path_of(source.machine) and ledger.save never returned _)
      or (saved == contents
        and last holds_other(seen, compared) returned false
        and seen == path
        and compared == contents)
      or (last io.save(first) returned _ and any name: Text {
        first == path_of(source.machine, name) and path == path_of(source.machine, note_name(name))
      })
  }

  (machine, file) = (source.machine, source.file.last_bytes(max_name_bytes))

  // An interrupted run may have made either folder without syncing it, and a call only makes up for
  // that for the deepest.
  io.make_folders(top())
  io.make_folders(folder_of(machine))
  stamp = source.shift.label().replace(" ", "T").replace(":", "")
  var known = ledger.read(machine)
  verdict = known.verdict_on(names.stem_of_file(source.file), source.setup, contents)
  rescue = Rescue {
    setup: source.setup,
    contents: Digest.of(contents),
    original: source.original.map(master => Digest.of(master)),
    is_decided: verdict is not none,
  }

  var name = "{stamp}_{file}", copies = 1
  while is_reserved(known, name, rescue, is_empty: contents.is_empty())
      or holds_other(path_of(machine, name), contents) {
    copies += 1
    name = "{stamp}-{copies}_{file}"
  }

  // The ledger comes first, so that the copy is never there without its entry.
  known.rescues[name] = rescue
  ledger.save(machine, known)
  io.save(path_of(machine, name), contents)
  io.save(path_of(machine, note_name(name)), note(source, contents))
  path_of(machine, name).display()
}

fn note(source: Source, contents: [u8]) -> Text {
  """
    Setup:    {source.setup}
    Machine:  {source.machine}, as {source.file}
    Unloaded: before the {source.shift.label()} shift

    {changes.describe(source.original, contents).join("\n")}

    """
}

// Whether the ledger has an entry under this name that a new rescue mustn't replace.
fn is_reserved(known: Ledger, name: Text, rescue: Rescue, is_empty: Bool) -> Bool {
  earlier = known.rescues.get(name) else return false

  // An empty copy doesn't take the place of a saved edit that has been emptied, which may come
  // back.
  if earlier.contents != rescue.contents { return is_empty }

  // Another setup's edit is a different one, even with the same bytes.
  if earlier.setup != rescue.setup { return true }

  // An edit that's repeated after a decision needs a copy of its own, or it would never wait.
  earlier.is_decided and not rescue.is_decided
}

fn holds_other(path: Path, contents: [u8]) -> Bool {
  claim if succeeds and not result {
    (last io.read(read) returned held and read == path and held == contents)
      or io.read(path) failed io.Error { reason: :missing, .. }
  }

  there = io.read(path) catch io.Error { reason: :missing, .. } { return false }
  there != contents
}

// The names in review/, which include machines that the plant no longer has.
pub fn machines() -> List<Text> { links.list_names([], top()) }

// The names in a machine's folder there, apart from the notes.
pub fn list_names(machine: Str) -> List<Text> {
  links.list_names([top()], folder_of(machine)).filter(name => not name.ends_with(note_ending))
}

pub fn contents_of(machine: Str, name: Str) -> List<u8> {
  path = path_of(machine, name)
  links.read([top(), folder_of(machine)], path) else fail io.error(path, :missing)
}

// A file is named as a saved edit, but nothing says which setup it's an edit of.
pub data UnknownSetup { path: Text }

// Returns none for a file that isn't a saved edit.
pub fn setup_of(machine: Str, name: Text, known: Ledger) -> Text? {
  if known.rescues.get(name) is some(rescue) { return rescue.setup }
  if noted_setup(machine, name) is some(setup) { return setup }

  // An earlier version may have been stopped between an edit and its note.
  (stamp, some(file)) = name.cut('_') else return none
  is_named_by_us = time.Date.parse(stamp.cut('T').0) is not none
    and file == names.file_name(names.stem_of_file(file), file)
  if not is_named_by_us { return none }
  for stem, setup in records.read_names(machine) {
    if names.file_name(stem, setup).last_bytes(max_name_bytes) == file { return setup }
  }

  fail UnknownSetup { path: path_of(machine, name).display() }
}

fn noted_setup(machine: Str, name: Str) -> Text? {
  note = io.read(path_of(machine, note_name(name))) catch io.Error { reason: :missing, .. } {
    return none
  }

  text = note.utf8_lossy()
  (first, some(_)) = text.cut_text("\nMachine:") else return none
  (try first.strip_prefix("Setup:")).trim()
}
