// Keeps operators' edits in review/MACHINE, for an engineer to look at.
import io
import ./schedule { Shift }

// Saves an edited setup durably, and returns where. It never replaces different contents, and
// reuses the copy that an interrupted run made.
pub fn save(machine: Str, shift: Shift, file: Str, contents: [u8]) -> Text {
  claim if succeeds {
    any io.save(_, saved, durable) returned _ { saved == contents and durable }
  }

  io.make_folders("review/{machine}")
  stamp = shift.label().replace(" ", "T").replace(":", "")
  var name = "{stamp}_{file}", copies = 1
  while holds_other("review/{machine}/{name}", contents) {
    copies += 1
    name = "{stamp}-{copies}_{file}"
  }

  io.save("review/{machine}/{name}", contents)
  "review/{machine}/{name}"
}

fn holds_other(path: Path, contents: [u8]) -> Bool {
  there = io.read(path) catch io.Error { reason: :missing, .. } { return false }
  there != contents
}
