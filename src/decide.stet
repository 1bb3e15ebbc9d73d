// Carries out an engineer's decision on an edit. This is the only code that changes the library.
import io
import ./edits { Edit, SetupCopy, Stock }
import ./fault
import ./findings { Findings }
import ./ledger { Decision, Digest, Ledger, Rescue, Sighting, Unread, Verdict }
import ./names
import ./output { Output }
import ./plant { BadInput, library_path }
import ./records
import ./report

fn history_path() -> Path { "history" }

// Decides the edit that has this code. The output begins with every broken link that was found,
// and then has what came of the decision, if one was tried: a report, a fault or a refusal.
pub fn by_code(findings: Findings, code: Text, verdict: Verdict, may_overwrite: Bool) -> Output {
  var output = Output { faults: findings.broken_links() }
  {
    waiting = edit_to_decide(findings, code) else return output
    stock = findings.stocks[waiting.machine]
    _ = fault.attempt(none, edit output.faults, advice: ". Run the command again", () => {
      output.sections.push(match verdict {
        :accepted => report.accepted(waiting, accept(waiting, stock, may_overwrite))
        :rejected => {
          reject(waiting, stock)
          report.rejected(waiting)
        }
      })
    })
  } catch refusal {
    output.refusal = refusal.message
  }

  output
}

// Returns none if a broken link stands in the way. One of the edit's own machine does, and so does
// any if the code doesn't pick out an edit, since that may be behind it.
fn edit_to_decide(findings: Findings, code: Text) -> Edit? {
  broken = findings.broken_links()
  waiting = findings.edit_with(code) catch e {
    if not broken.is_empty() { return none }

    // Whoever is told that nothing waits will take an interrupted decision as made.
    for machine, stock in findings.stocks {
      for earlier in stock.copies {
        if earlier.code(machine) == code { sync_earlier(machine, earlier.setup) }
      }
    }

    fail e
  }

  if broken.any(link => link.machine == waiting.machine) { none } else { waiting }
}

// Makes an edit the master, and returns where the old one is kept.
pub fn accept(waiting: Edit, stock: Stock, may_overwrite: Bool) -> Text {
  // These are its only ways to change a file, and it opens no machine's folder.
  claim never uses files except [
    files.read,
    io.Folder.lock,
    io.Folder.open_to_edit,
    io.Folder.remove,
    io.Folder.rename,
    io.Folder.stage,
    keep_in_history,
    ledger.save,
    records.save_original,
  ]

  claim before io.Folder.open_to_edit(path) { path == library_path() or path == history_path() }
  claim before io.Folder.remove(_, file, _) { file == draft_of(waiting.shown.setup) }

  // A master is only replaced by this edit's bytes, once they have been written in full.
  claim before io.Folder.stage(_, _, contents, draft) {
    contents == waiting.shown.contents and draft == draft_of(waiting.shown.setup)
  }

  claim before io.Folder.rename(_, from, to) {
    to == waiting.shown.setup
      and last io.Folder.stage(at: draft, durable: is_synced) returned _
      and draft == from
      and is_synced
  }

  // What was just read from that master is safe in history/.
  claim before io.Folder.rename(_, _, to) {
    last io.Folder.read(_, read, _) returned replaced
      and read == to
      and any io.Folder.save_new(_, _, kept, _, is_synced) returned _ {
        kept == replaced and is_synced
      }
  }

  // The records never call an edit accepted that the library didn't get.
  claim before ledger.save { io.Folder.rename returned _ }
  claim before records.save_original(name, _, contents) {
    io.Folder.rename returned _ and name == waiting.machine and contents == waiting.shown.contents
  }

  claim if succeeds { io.Folder.rename returned _ and ledger.save returned _ }

  // It's refused just when there's no master, or it could undo a revision without consent. Nothing
  // is written then.
  spec is_allowed =
    waiting.master is some(today) and (may_overwrite or waiting.shown.original == Digest.of(today))
  claim (fails BadInput(_)) == not is_allowed
  claim before keep_in_history { is_allowed }
  claim before io.Folder.open_to_edit { is_allowed }

  (machine, setup, contents) = (waiting.machine, waiting.shown.setup, waiting.shown.contents)
  master = waiting.master
    else fail BadInput { message: "{waiting.code()}: the master of {setup} can't be read" }
  if not waiting.is_from_master() and not may_overwrite {
    fail BadInput {
      message: "{waiting.code()} was made from an older or unknown master, and could undo a "
        + "revision of {setup}. To accept it anyway, use --overwrite",
    }
  }

  known = ledger.read(machine)
  kept_as = keep_in_history(setup, master)
  replace_master(setup, master, contents)

  // The records come last, or a failure could hide an edit that the library never got.
  {
    for stem in stems_with_only(waiting.shown, stock.sightings()) {
      records.save_original(machine, stem, contents)
    }

    ledger.save(machine, decided(known, waiting, stock, :accepted))
  } catch failure {
    fail records.Unrecorded { failure }
  }

  kept_as
}

// Splits a path in the library into its folder, which is "" at the top, and its own name.
fn split_path(path: Str) -> (Str, Str) {
  (folder, some(name)) = path.cut_last('/') else return ("", path)
  (folder, name)
}

// A new master has this name, beside the old one, until it's whole.
fn draft_of(setup: Str) -> Text {
  (folder, _) = split_path(setup)
  if folder.is_empty() { ".accepting" } else { "{folder}/.accepting" }
}

// Other plants may link to this library, or to a folder in it. So it's the master's own folder that
// is locked, which keeps them from both the master and its draft.
fn lock_folder_of(library: io.Folder, setup: Str) -> io.Lock {
  (folder, _) = split_path(setup)
  if folder.is_empty() { library.lock() } else { library.subfolder(folder).lock() }
}

// Fails if somebody has revised the master since it was `kept`.
fn replace_master(setup: Str, kept: [u8], contents: [u8]) {
  (library, draft) = (io.Folder.open_to_edit(library_path()), draft_of(setup))
  _turn = lock_folder_of(library, setup)
  library.remove(draft)  // An interrupted run may have left one.
  {
    library.stage(setup, contents, at: draft)
    if library.read(setup) != kept { fail library.error(setup, :changed) }
    library.rename(draft, setup)
  } catch e {
    library.remove(draft) catch _ {}  // The first failure is the one to report.
    fail e
  }
}

// Saves a master durably under the next number, and returns where.
fn keep_in_history(setup: Str, master: [u8]) -> Text {
  // It only adds to history/, and so replaces nothing there.
  claim never uses files except [
    files.read,
    io.make_folders,
    io.Folder.make_folders,
    io.Folder.open_to_edit,
    io.Folder.save_new,
  ]

  claim before io.Folder.open_to_edit(path) { path == history_path() }

  io.make_folders(history_path())
  history = io.Folder.open_to_edit(history_path())
  (folder, name) = split_path(setup)
  make_each_folder(history, folder)

  numbers = history.list_names(folder).filter_map(
    kept => try (try (try kept.strip_prefix("{name}.")).parse_digits(10)).checked_add(1)
  )
  var number = numbers.max() else 1
  while history.exists("{setup}.{number}") { number += 1 }  // Some disks ignore case.
  path = "{setup}.{number}"
  history.save_new(path, master)
  "history/{path}"
}

// Each folder on the way is made by itself, which syncs it in case an interrupted run made it.
fn make_each_folder(history: io.Folder, folder: Str) {
  if folder.is_empty() { return }
  (parent, _) = split_path(folder)
  make_each_folder(history, parent)
  history.make_folders(folder)
}

// The stems that hold this edit and nothing else. After an interrupted swap a stem can have a
// second file, which still needs the record of what it was loaded from.
fn stems_with_only(accepted: SetupCopy, seen: [Sighting]) -> Set<Text> {
  (same, other) = (
    seen.filter(now => now.setup == accepted.setup and now.contents == accepted.contents),
    seen.filter(now => now.contents != accepted.contents),
  )
  Set.of(same.map(now => now.stem)).difference(Set.of(other.map(now => now.stem)))
}

pub fn reject(waiting: Edit, stock: Stock) {
  claim never uses files except [files.read, ledger.save]

  ledger.save(waiting.machine, decided(ledger.read(waiting.machine), waiting, stock, :rejected))
}

// A run that was killed may have left a decision on this setup that a power cut would undo. This is
// only a precaution, and the folders may be missing, so failures are ignored.
pub fn sync_earlier(machine: Str, setup: Str) {
  claim never uses files except [files.read, io.sync, io.Folder.sync]

  io.sync(records.folder_of(machine)) catch _ {}
  (folder, _) = split_path(setup)
  (io.Folder.open_to_read(library_path()).sync(folder)) catch _ {}
}

// The ledger, once a verdict covers each copy of this edit.
fn decided(take known: Ledger, waiting: Edit, stock: Stock, verdict: Verdict) -> Ledger {
  (setup, contents) = (waiting.shown.setup, Digest.of(waiting.shown.contents))
  known.keep_decisions_for(stock.sightings())

  // What couldn't be read may have a copy too.
  if not stock.is_machine_read {
    known.on_machine.push(Decision { stem: none, setup, contents, verdict })
  }

  if not stock.is_review_read { known.unread.push(Unread { setup, contents }) }

  for setup_copy in stock.copies {
    is_same_edit = setup_copy.setup == setup and setup_copy.contents == waiting.shown.contents
    if not is_same_edit or not setup_copy.needs_decision { continue }
    match setup_copy.place {
      :on_machine(file) =>
        known.on_machine.push(Decision { stem: names.stem_of_file(file), setup, contents, verdict })
      :saved(name) => if known.rescue_of(name, waiting.shown.contents) is none {
        known.rescues[name] = Rescue { setup, contents, original: none }
      }
    }
  }

  for _, edit rescue in known.rescues {
    if rescue.setup == setup and rescue.contents == contents { rescue.is_decided = true }
  }

  known
}
