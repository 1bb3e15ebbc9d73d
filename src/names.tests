fn Names.file_for(edit self, setup: Text, chosen: Text? = none) -> Text? {
  file_name(try @assign(setup, chosen, _ => false), setup)
}

fn first_name(setup: Text) -> Text? {
  var names = Names(8, Map())
  names.file_for(setup)
}

test "a name that fits is kept, in capitals" {
  expect first_name("lid-90.set") == "LID-90.SET"
  expect first_name("tub.recipe") == "TUB.REC"
  expect first_name("tub") == "TUB"
}

test "any other name gets its first letters and a code" {
  expect first_name("caps/bottle-cap-28mm.set") == "BOTTL8YR.SET"
  expect first_name("v1.2/tub") == "TUB07Q"
  expect first_name("瓶盖.set") == "EAD.SET"
  expect first_name("con.set") == "CON1CA.SET"
}

test "setups that differ only in case or extension get different stems" {
  var names = Names(8, Map())
  expect names.file_for("lid.set") == "LID.SET"
  expect names.file_for("Lid.set") == "LIDB0D.SET"
  expect names.file_for("lid.dat") == "LIDW47.DAT"
}

test "somebody else's file keeps its stem" {
  var names = Names(8, Map())
  expect names.assign("lid.set", none, stem => stem == "LID") == "LIDJY5"
}

test "a stem that has become too long keeps its meaning" {
  var names = Names(4, Map.of_pairs([("LID-90", "lid-90.set")]))
  expect names.file_for("lid-90.set") == "LV85.SET"
  expect names.setups.get("LID-90") == "lid-90.set"
}

test "a chosen stem gets the setup's own extension" {
  var names = Names(4, Map())
  expect names.file_for("part-58-mold.set", "M58") == "M58.SET"
  expect names.file_for("tub.recipe", "T-90") == "T-90.REC"
  expect names.file_for("lid", "_") == "_"
}

test "a chosen stem replaces a final one only once that has become too long" {
  final = Map.of_pairs<Text, Text>([("LID-90", "lid-90.set")])
  var roomy = Names(6, final), lowered = Names(5, final)
  expect roomy.file_for("lid-90.set", "L90") == "LID-90.SET"
  expect lowered.file_for("lid-90.set", "L90") == "L90.SET"
}

test "every code is used before the stems run out" {
  var names = Names(1, Map())
  for number in 0..32 { expect names.file_for("setup {number}") is not none }
  expect names.file_for("one more") is none
  expect names.file_for("one more", "L") == "L"
}

type ShortLength = Int where 3 <= it <= 9

test "any setup gets a short name of its own, which a later run finds again" (
  setups: List<Text>,
  length: ShortLength,
) {
  var names = Names(length, Map())
  files = setups.map(setup => names.file_for(setup) else panic("there are stems to spare"))
  expect Set.of(files.map(file => stem_of_file(file))).size == Set.of(setups).size

  var later = Names(length, names.setups)
  for at, file in files {
    (stem, extension) = file.cut('.')
    expect 1 <= stem.size <= length and (extension else "").size <= 3 and file.count(".") <= 1
    expect file.bytes.all(byte => byte is 'A'..='Z' | '0'..='9' | '-' | '_' | '.')
    expect later.file_for(setups[at]) == file
  }
}
