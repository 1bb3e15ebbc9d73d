// Each letter is a setup.
fn setups(letters: Str) -> Set<Text> { Set.of(letters.char_list().map(letter => "{letter}")) }

fn letters(names: Set<Text>) -> Text { names.keys().sorted().join("") }

// Shows each batch as "-unloads+loads".
fn swaps(memory: Memory, room: Size, shifts: Str) -> Text {
  plan(memory, room, shifts.words().map(word => setups(word)))
    .map(batch => "-{letters(batch.unloads)}+{letters(batch.loads)}")
    .join(" ")
}

test "the setup whose next use is furthest away goes" {
  expect swaps(Memory { held: setups("ab") }, 2, "c a b") == "-b+c -+ -c+b"
  expect swaps(Memory { held: setups("ab") }, 2, "c b a") == "-a+c -+ -c+a"
}

test "nothing is unloaded while there's room" {
  expect swaps(Memory { held: setups("a") }, 3, "b c") == "-+b -+c"
}

test "an overfull folder is brought down to its slots" {
  expect swaps(Memory { held: setups("abcd") }, 2, "c a") == "-bd+ -+"
}

test "in a tie, an edited setup stays" {
  expect swaps(Memory { held: setups("ab"), edited: setups("b") }, 2, "c ab") == "-a+c -c+a"
}

test "a setup that needs a reload gets just one, and goes before one that will be used" {
  memory = Memory { held: setups("ab"), to_reload: setups("a") }
  expect swaps(memory, 2, "a a") == "-a+a -+"
  expect swaps(memory, 2, "c a b") == "-a+c -c+a -+"
}

test "a setup that needs a reload ties with one that's never needed" {
  memory = Memory { held: setups("ab"), to_reload: setups("a") }
  expect swaps(memory, 2, "c a") == "-b+c -a+a"

  // The tie is settled like any other, by edits and then by names.
  expect swaps(Memory { ..memory, edited: setups("b") }, 2, "c a") == "-a+c -c+a"
  expect swaps(Memory { ..memory, to_reload: setups("b") }, 2, "c b") == "-b+c -c+b"
}

// A set of five setups, with a bit for each.
type Bits = Int where 0 <= it < 32
type Room = Int where 1 <= it <= 4

fn from_bits(bits: Int) -> Set<Text> {
  var names = Set<Text>()
  for bit in 0..5 {
    if ((bits >> bit) & 1) == 1 { names.add("{bit}") }
  }

  names
}

// Tries everything that the folder could hold during each shift.
fn fewest_loads(usable: Int, room: Int, shifts: [Bits]) -> Int {
  sizes = List.filled_by(32, bits => from_bits(bits).size)
  var costs = [(usable, 0)].map(start => start)
  for needed in shifts {
    var next = List<(Int, Int)>()
    for held in 0..32 {
      if sizes[held] > room or (held & needed) != needed { continue }
      best = costs.map(((before, cost)) => cost + sizes[held & ~before]).min()
      next.push((held, best else panic("every shift fits")))
    }

    costs = next
  }

  costs.map(((_, cost)) => cost).min() else panic("every shift fits")
}

test "a plan serves every shift with the fewest loads possible" (
  held: Bits,
  edited: Bits,
  to_reload: Bits,
  room: Room,
  wanted: List<Bits>,
) {
  shifts = wanted.filter(bits => from_bits(bits).size <= room)
  memory = Memory {
    held: from_bits(held),
    edited: from_bits(held & edited),
    to_reload: from_bits(held & to_reload),
  }

  batches = plan(memory, room, shifts.map(bits => from_bits(bits)))

  var folder = from_bits(held), not_reloaded = from_bits(held & to_reload)
  for at, batch in batches {
    for name in batch.unloads {
      expect folder.swap_remove(name)
      not_reloaded.swap_remove(name)
    }

    for name in batch.loads { expect folder.add(name) and folder.size <= room }
    expect folder.has_all(from_bits(shifts[at])) and not not_reloaded.has_any(from_bits(shifts[at]))
  }

  expect batches.sum(batch => batch.loads.size) == fewest_loads(held & ~to_reload, room, shifts)
}

test "planning again after a batch gives the rest of the same plan" (
  held: Bits,
  edited: Bits,
  room: Room,
  wanted: List<Bits>,
) {
  shifts = wanted.map(bits => from_bits(bits)).filter(needed => needed.size <= room)
  memory = Memory { held: from_bits(held), edited: from_bits(held & edited) }
  batches = plan(memory, room, shifts)
  first = batches.first() else return

  // A new run lists the folder in another order.
  after = memory.after(first)
  listed = Memory { ..after, held: Set.of(after.held.keys().reversed()) }
  expect plan(listed, room, shifts[1..]) == batches[1..]
}
