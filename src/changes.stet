// Describes what an operator changed in a setup. Each maker has its own format, so a text file is
// compared by lines, and any other by bytes.
import diff

// `original` is none if the record of what was loaded is lost.
pub fn describe(original: List<u8>?, edited: [u8]) -> List<Text> {
  before = original else return ["There's no record of what was loaded, to compare it with."]
  if before.has(0) or edited.has(0) { return [describe_bytes(before, edited)] }

  var lines = List<Text>()
  for row in diff.lines(before, edited, 0, :ignore_at_end) {
    number = match row.kind {
      :removed => row.old_line
      :added => row.new_line
      :same | :collapsed => continue
    }

    lines.push("{row.kind.mark()} line {number}: {row.text.trim().utf8_lossy().replace("\t", " ")}")
  }

  if lines.is_empty() { ["Only the line endings or trailing spaces differ."] } else { lines }
}

fn describe_bytes(before: [u8], after: [u8]) -> Text {
  if before.size != after.size {
    return "Its size went from {before.size} to {after.size} bytes."
  }

  var count = 0, first = 0
  for at in reverse 0..before.size {
    if before[at] != after[at] { (count, first) = (count + 1, at) }
  }

  "It differs in {count.with_noun("byte", "bytes")}, beginning at offset {first}."
}
