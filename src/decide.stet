// Carries out an engineer's decision on an edit.
import ./edits { Edit, SetupCopy }
import ./ledger { Decision, Digest, Ledger, Loaded, Rescue, Verdict }
import ./names

// `on_machine` is what the edit's machine holds, unless that couldn't be read.
pub fn reject(chosen: Edit, on_machine: List<SetupCopy>?) {
  claim never uses files except [files.read, ledger.save]

  ledger.save(chosen.machine, decided(ledger.read(chosen.machine), chosen, on_machine, :rejected))
}

// The ledger, once a verdict covers each copy of this edit.
fn decided(
  take known: Ledger,
  chosen: Edit,
  on_machine: List<SetupCopy>?,
  verdict: Verdict,
) -> Ledger {
  (setup, contents) = (chosen.shown.setup, Digest.of(chosen.shown.contents))
  if on_machine is some(copies) {
    known.keep_decisions_for(copies.filter_map(loaded))
  } else {
    // The machine may have a copy, which mustn't run if it's rejected.
    known.on_machine.push(Decision { stem: none, setup, contents, verdict })
  }

  for place in chosen.places {
    match place {
      :held(file) | :aside(file) =>
        known.on_machine.push(Decision { stem: names.stem_of_file(file), setup, contents, verdict })
      :saved(name) => if known.rescue_of(name, chosen.shown.contents) is none {
        known.rescues[name] = Rescue { setup, contents, original: none }
      }
    }
  }

  // This covers a saved copy that couldn't be read just now, too.
  for _, edit rescue in known.rescues {
    if rescue.setup == setup and rescue.contents == contents { rescue.is_decided = true }
  }

  known
}

fn loaded(found: SetupCopy) -> Loaded? {
  :held(file) | :aside(file) = found.place else return none
  Loaded { stem: names.stem_of_file(file), setup: found.setup, contents: found.contents }
}
