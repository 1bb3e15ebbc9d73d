// What we remember about a machine's edits, in records/MACHINE/edits.json.
import codec
import io
import json { Json }
import sha256
import ./links
import ./records { Damaged }

// Stands for a file's bytes.
pub data Digest { sha256: Text }

pub fn Digest.of(contents: [u8]) -> Digest { Digest { sha256: codec.hex(sha256.sha256(contents)) } }

// An edit that was saved for review. `original` is the master that it was loaded from, if known.
pub data Rescue { setup: Text, contents: Digest, original: Digest?, is_decided: Bool = false }

pub type Verdict = accepted | rejected

// A verdict on a copy that's on the machine. `stem` is none if the machine couldn't be read then.
pub data Decision { stem: Text?, setup: Text, contents: Digest, verdict: Verdict }

fn Decision.is_about(self, stem: Text, setup: Text) -> Bool {
  @setup == setup and (@stem is none or @stem == stem)
}

// What a swap or a decision has seen under a stem, or is about to load there. It's what ends an
// earlier decision.
pub data Sighting { stem: Text, setup: Text, contents: List<u8> }

// An edit that was decided while some saved copies couldn't be read. It covers those that have no
// entry, which are older than the ledger.
pub data Unread { setup: Text, contents: Digest }

pub data Ledger {
  on_machine: List<Decision> = [],
  rescues: Map<Text, Rescue> = Map(),  // by name in review/MACHINE
  unread: List<Unread> = [],
}

pub Ledger is Json { is_saved = true }

// The latest verdict on this copy on the machine.
pub fn Ledger.verdict_on(self, stem: Text, setup: Text, contents: [u8]) -> Verdict? {
  @on_machine.last_where(
    made => made.is_about(stem, setup) and made.contents == Digest.of(contents)
  )?.verdict
}

// Drops each decision whose copy is seen to have other bytes, so that the same edit is a new one
// if it's made again. One whose setup is just missing or empty is kept, in case it comes back.
pub fn Ledger.keep_decisions_for(edit self, seen: [Sighting]) {
  var kept = List<Decision>()
  for made in @on_machine {
    if not seen.any(now => made.is_about(now.stem, now.setup)) { kept.push(made) }
    for now in seen {
      if made.is_about(now.stem, now.setup)
          and (now.contents.is_empty() or made.contents == Digest.of(now.contents)) {
        kept.push_unique(Decision { ..made, stem: now.stem })
      }
    }
  }

  @on_machine = kept
}

// What's known of a saved copy. Nothing is, if it has been changed since.
pub fn Ledger.rescue_of(self, name: Text, contents: [u8]) -> Rescue? {
  rescue = try @rescues.get(name)
  if rescue.contents == Digest.of(contents) { rescue } else { none }
}

pub fn Ledger.is_decided(self, name: Text, setup: Text, contents: [u8]) -> Bool {
  @rescue_of(name, contents)?.is_decided
    else @unread.any(made => made.setup == setup and made.contents == Digest.of(contents))
}

pub fn path_of(machine: Str) -> Path { "{records.folder_of(machine)}/edits.json" }

pub fn read(machine: Str) -> Ledger {
  saved = links.read(records.folders_to(machine), path_of(machine)) else return Ledger {}
  json.decode_saved<Ledger>(saved) catch e {
    fail Damaged { message: "{path_of(machine).display()} is damaged: {e}" }
  }
}

pub fn save(machine: Str, ledger: Ledger) {
  claim never uses files except [io.make_folders, io.save]
  claim before io.save(path, _, durable) { path == path_of(machine) and durable }
  claim if succeeds { io.save returned _ }

  records.make_folder(machine)
  io.save(path_of(machine), "{json.pretty(json.encode(ledger))}\n")
}
