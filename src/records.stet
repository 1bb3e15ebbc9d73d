// What we remember about each machine, in records/MACHINE. It's kept off the machine, where it
// would take a slot.
import io
import json { Json }
import ./links
import ./names

type Stem = Text where names.is_stem(it), "isn't a short name"

data SavedNames { setups: Map<Stem, Text> }
SavedNames is Json { is_saved = true }

// A record is there, but can't be understood.
pub data Damaged { message: Text }

// An edit has become the master, but the records don't say so.
pub data Unrecorded { failure: io.Error }

fn top() -> Path { "records" }
pub fn folder_of(machine: Str) -> Path { "{top()}/{machine}" }
fn names_path(machine: Str) -> Path { "{folder_of(machine)}/names.json" }
fn originals_folder(machine: Str) -> Path { "{folder_of(machine)}/originals" }
fn original_path(machine: Str, stem: Str) -> Path { "{originals_folder(machine)}/{stem}" }

// This file is there from the start of a swap until one ends with the machine ready.
fn unfinished_path(machine: Str) -> Path { "{folder_of(machine)}/unfinished" }

// The folders that lead to a machine's records.
pub fn folders_to(machine: Str) -> List<Path> { [top(), folder_of(machine)] }

// Each folder is made by itself, which syncs it in case an interrupted run made it.
pub fn make_folder(machine: Str) {
  for folder in folders_to(machine) { io.make_folders(folder) }
}

// Returns the setup that each of the machine's stems stands for.
pub fn read_names(machine: Str) -> Map<Text, Text> {
  saved = links.read(folders_to(machine), names_path(machine)) else return Map()

  read = json.decode_saved<SavedNames>(saved) catch e {
    fail Damaged { message: "{names_path(machine).display()} is damaged: {e}" }
  }

  Map.of_pairs(read.setups.map((stem, setup) => (copy stem, copy setup)))
}

pub fn save_names(machine: Str, setups: Map<Text, Text>) {
  claim never uses files except [io.make_folders, io.save]
  claim before io.save(path, _, durable) { path == names_path(machine) and durable }
  claim if succeeds { io.save returned _ }

  saved = SavedNames { setups: Map.of_pairs(setups.map((stem, setup) => (Stem(stem), copy setup))) }
  make_folder(machine)
  io.save(names_path(machine), "{json.pretty(json.encode(saved))}\n")
}

// Returns the master as it was when it was last loaded under this stem. Comparing with that, and
// not with the library, tells an operator's edit from a revision of the master.
pub fn read_original(machine: Str, stem: Str) -> List<u8>? {
  links.read(folders_to(machine) + [originals_folder(machine)], original_path(machine, stem))
}

pub fn save_original(machine: Str, stem: Str, master: [u8]) {
  claim never uses files except [io.make_folders, io.save]
  claim before io.save(path, saved, durable) {
    path == original_path(machine, stem) and saved == master and durable
  }

  claim if succeeds { io.save returned _ }

  io.make_folders(originals_folder(machine))
  io.save(original_path(machine, stem), master)
}

// Call this after `save_names`, which makes the folder, and before the machine is changed.
pub fn mark_unfinished(machine: Str) {
  claim never uses files except [io.save]
  claim before io.save(path, _, durable) { path == unfinished_path(machine) and durable }
  claim if succeeds { io.save returned _ }

  io.save(unfinished_path(machine), "The last swap on this machine hasn't ended Ready.\n")
}

pub fn mark_ready(machine: Str) {
  claim never uses files except [io.remove]
  claim before io.remove(path, durable) { path == unfinished_path(machine) and durable }
  claim if succeeds { io.remove returned _ }

  io.remove(unfinished_path(machine))
}

// Whether the machine's last swap ended ready. Every such swap leaves an original. It's the
// unfinished swap that's marked, so that records from before there were marks count as ready.
pub fn was_left_ready(machine: Str) -> Bool {
  io.exists(originals_folder(machine)) and not io.exists(unfinished_path(machine))
}
