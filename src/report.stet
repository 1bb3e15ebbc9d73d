// Words what the commands print. Names and settings come from other people's files, so everything
// goes through `line` or a table, which take out control characters.
import printf
import unicode
import ./schedule { Job }
import ./survey { Survey }

pub fn line(depth: Size, text: Str) -> Text {
  "{"  ".repeat(depth)}{printf.replace_control_chars(text)}\n"
}

fn columns(depth: Size, rows: [List<Text>]) -> Text {
  unicode.format_table(rows, []).lines().map(row => line(depth, row)).join("")
}

// The name lookup sheet, for what's on the machine and what's coming to it.
pub fn sheet(found: Survey, jobs: [Job]) -> Text {
  var jobs_by_stem = Map<Text, Set<Text>>()
  for stem, _ in found.held { jobs_by_stem[stem] = Set() }
  for job in jobs {
    stem = found.names.stem_of(job.setup) else continue
    jobs_by_stem.get_or_insert(stem, Set()).add(job.name)
  }

  var rows: List<List<Text>> = [["File", "Setup", "Jobs"]]
  for stem in jobs_by_stem.keys().sorted() {
    rows.push([found.file_of(stem), found.setup_of(stem), jobs_by_stem[stem].keys().join(", ")])
  }

  line(0, "Name lookup sheet for {found.machine.name}") + columns(1, rows)
}
