// Gives each setup a file name that a machine can read, such as BOTTL4K7.SET for
// caps/bottle-cap-28mm.set. The part before the dot is the stem, which is unique by itself, since
// many controllers don't show extensions.
import sha256

// The most characters in a stem. With a dot and an extension, it has to fit in a 255-byte name.
pub type Length = Int where 1 <= it <= 251

const extension_length = 3
const code_length = 3

// It leaves out I, L, O and U, which are easy to misread on a controller's screen.
const code_digits = "0123456789ABCDEFGHJKMNPQRSTVWXYZ"

// The stems that one machine has been given. None is ever taken back.
pub type Names {
  length: Length,
  pub readonly setups: Map<Text, Text>,  // the setup that each stem stands for
  stems: Map<Text, Text>,                // the stem that each setup is loaded under
}
  claim every setup, stem in @stems { @setups.get(stem) == setup and stem.size <= @length }

// A stem that's longer than `length` was given before the length was lowered. It keeps its meaning,
// but its setup gets a new one.
pub fn Names.new(length: Length, take setups: Map<Text, Text>) -> Names {
  claim identical(result.setups, old setups)

  var stems = Map<Text, Text>()
  for stem, setup in setups {
    if stem.size <= length { stems[setup] = stem }
  }

  Names { length, setups, stems }
}

pub fn Names.stem_of(self, setup: Text) -> Text? {
  claim if result is some(stem) { @setups.get(stem) == setup }

  @stems.get(setup)
}

// Returns the setup's stem. If it has none yet, it gets `chosen` if that's free, or else one of our
// own. `is_blocked` says whether somebody else's file has a stem. Returns none if no stem is left.
pub fn Names.assign<E>(
  edit self,
  setup: Text,
  chosen: Text?,
  is_blocked: fn(Text) -> Bool fails E,
) -> Text? {
  claim every stem, meaning in old @setups { @setups.get(stem) == meaning }
  claim if succeeds and result is some(stem) { @setups.get(stem) == setup and stem.size <= @length }

  // No choice renames a setup.
  claim if (old @stems).get(setup) is some(known) {
    succeeds and result == known and identical(self, old self)
  }

  // A setup with no stem gets its chosen one, unless that's too long or somebody has it. This only
  // covers an `is_blocked` that has no effects, so one that reads the folder is left to the tests.
  claim if succeeds and not (old @stems).has(setup) and chosen is some(stem) and is_stem(stem) {
    result == stem or stem.size > @length or (old @setups).has(stem) or is_blocked(stem)
  }

  if @stems.get(setup) is some(known) { return known }
  if chosen is some(stem) and @give_if_free(setup, stem, is_blocked) { return stem }
  for attempt in 0..=1 << (5 * min(code_length, @length)) {
    stem = candidate(setup, @length, attempt)
    if @give_if_free(setup, stem, is_blocked) { return stem }
  }

  none
}

fn Names.give_if_free<E>(
  edit self,
  setup: Text,
  stem: Text,
  is_blocked: fn(Text) -> Bool fails E,
) -> Bool {
  if not is_stem(stem) or stem.size > @length or @setups.has(stem) or is_blocked(stem) {
    return false
  }

  @setups[stem] = setup
  @stems[setup] = stem
  true
}

// The first try is the setup's own name. The rest are its first letters and a code. The code starts
// from a hash, so that a setup nearly always has the same name on every machine.
fn candidate(setup: Str, length: Length, attempt: Size) -> Text {
  (path, _) = split_extension(setup)
  if attempt == 0 { return path.upper_ascii() }

  width = min(code_length, length)
  var stem = copy letters_and_digits(base_name(path)).first_bytes(length - width)
  hash = sha256.sha256(setup).be32(0) else panic("a hash has 32 bytes")
  code = Int(hash) + attempt
  for place in reverse 0..width { stem.push(code_digits[(code >> (5 * place)) & 31]) }
  stem
}

// Whether a machine can take this as the first part of a file's name.
pub fn is_stem(text: Str) -> Bool {
  is_device = text is "CON" | "PRN" | "AUX" | "NUL"
    or (text.bytes is ['C', 'O', 'M', '0'..='9'] | ['L', 'P', 'T', '0'..='9'])
  not text.is_empty()
    and not is_device
    and text.bytes.all(byte => byte is 'A'..='Z' | '0'..='9' | '-' | '_')
}

// The name of the setup's file on a machine.
pub fn file_name(stem: Str, setup: Str) -> Text {
  (_, extension) = split_extension(setup)
  short = copy letters_and_digits(extension).first_bytes(extension_length)
  if short.is_empty() { stem } else { "{stem}.{short}" }
}

// What a setup's file is called on its way in and on its way out. No setup's extension has a ~.
pub fn incoming(stem: Str) -> Text { "{stem}.~IN" }
pub fn outgoing(stem: Str) -> Text { "{stem}.~RM" }

// The stem that a file in a machine's folder has. A FAT disk may list names in either case.
pub fn stem_of_file(file: Str) -> Text { file.cut('.').0.upper_ascii() }

fn split_extension(setup: Str) -> (Str, Str) {
  (before, after) = setup.cut_last('.')
  if after is some(extension) and not extension.has('/') {
    (before, extension)
  } else {
    (setup, "")
  }
}

fn base_name(path: Str) -> Str { path.cut_last('/').1 else path }

fn letters_and_digits(text: Str) -> Text {
  var kept = ""
  for char in text.upper_ascii().chars {
    if char is 'A'..='Z' | '0'..='9' { kept.push_char(char) }
  }

  kept
}
