// Keeps operators' edits in review/MACHINE, for an engineer to look at.
import io
import ./changes
import ./schedule { Shift }

// Where an edited setup came from. `shift` is the one that it made way for.
pub data Source { machine: Text, shift: Shift, file: Text, setup: Text, original: List<u8>? }

// Saves an edited setup durably, beside a note of what changed, and returns where. It never
// replaces different contents, and reuses the copy that an interrupted run made.
pub fn save(source: Source, contents: [u8]) -> Text {
  claim if succeeds {
    any io.save(_, saved, durable) returned _ { saved == contents and durable }
  }

  (machine, file) = (source.machine, source.file)

  // An interrupted run may have made either folder without syncing it, and a call only makes up for
  // that for the deepest.
  io.make_folders("review")
  io.make_folders("review/{machine}")
  stamp = source.shift.label().replace(" ", "T").replace(":", "")
  var name = "{stamp}_{file}", copies = 1
  while holds_other("review/{machine}/{name}", contents) {
    copies += 1
    name = "{stamp}-{copies}_{file}"
  }

  io.save("review/{machine}/{name}", contents)
  io.save("review/{machine}/{name}.notes.txt", note(source, contents))
  "review/{machine}/{name}"
}

fn note(source: Source, contents: [u8]) -> Text {
  """
    Setup:    {source.setup}
    Machine:  {source.machine}, as {source.file}
    Unloaded: before the {source.shift.label()} shift

    {changes.describe(source.original, contents).join("\n")}

    """
}

fn holds_other(path: Path, contents: [u8]) -> Bool {
  there = io.read(path) catch io.Error { reason: :missing, .. } { return false }
  there != contents
}
