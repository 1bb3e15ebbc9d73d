// Keeps operators' edits in review/MACHINE, for an engineer to look at.
import io
import ./changes
import ./schedule { Shift }

// Where an edited setup came from. `shift` is the one that it made way for.
pub data Source { machine: Text, shift: Shift, file: Text, setup: Text, original: List<u8>? }

// How much of a file's name is kept in review/. The rest of a 255-byte name is left for the shift,
// the copy's number and the note's ending.
const max_name_bytes = 200

// Saves an edited setup durably, beside a note of what changed, and returns where. It never
// replaces different contents, and reuses the copy that an interrupted run made.
pub fn save(source: Source, contents: [u8]) -> Text {
  claim never uses files except [files.read, io.make_folders, io.save]
  claim if succeeds {
    any io.save(_, saved, durable) returned _ { saved == contents and durable }
  }

  // It writes only in this machine's review folder.
  claim before io.save(path) {
    any name: Text { path == path_of(source.machine, name) }
  }

  // The edit goes where nothing else was, and all that follows it is its note.
  claim before io.save(path, saved) {
    (saved == contents
        and last holds_other(seen, compared) returned false
        and seen == path
        and compared == contents)
      or (last io.save(first) returned _ and any name: Text {
        first == path_of(source.machine, name) and path == path_of(source.machine, note_name(name))
      })
  }

  (machine, file) = (source.machine, source.file.last_bytes(max_name_bytes))

  // An interrupted run may have made either folder without syncing it, and a call only makes up for
  // that for the deepest.
  io.make_folders("review")
  io.make_folders("review/{machine}")
  stamp = source.shift.label().replace(" ", "T").replace(":", "")
  var name = "{stamp}_{file}", copies = 1
  while holds_other(path_of(machine, name), contents) {
    copies += 1
    name = "{stamp}-{copies}_{file}"
  }

  io.save(path_of(machine, name), contents)
  io.save(path_of(machine, note_name(name)), note(source, contents))
  "review/{machine}/{name}"
}

fn path_of(machine: Str, name: Str) -> Path { "review/{machine}/{name}" }
fn note_name(name: Str) -> Text { "{name}.notes.txt" }

fn note(source: Source, contents: [u8]) -> Text {
  """
    Setup:    {source.setup}
    Machine:  {source.machine}, as {source.file}
    Unloaded: before the {source.shift.label()} shift

    {changes.describe(source.original, contents).join("\n")}

    """
}

fn holds_other(path: Path, contents: [u8]) -> Bool {
  claim if succeeds and not result {
    (last io.read(read) returned held and read == path and held == contents)
      or io.read(path) failed io.Error { reason: :missing, .. }
  }

  there = io.read(path) catch io.Error { reason: :missing, .. } { return false }
  there != contents
}
