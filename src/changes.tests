fn changes(before: Str, after: Str) -> Text { describe(copy before.bytes, after).join("|") }

test "changed, added and removed settings are listed" {
  expect changes("melt = 220\nhold = 4\ncool = 9\n", "melt = 228\nhold = 4\ncool = 9\n")
    == "- line 1: melt = 220|+ line 1: melt = 228"
  expect changes("a\t1\nb\t2\n", "b\t2\nc\t3") == "- line 1: a 1|+ line 2: c 3"
  expect changes("a = 1\n", "") == "- line 1: a = 1"
}

test "a controller's own line endings don't hide the real change" {
  expect changes("a = 1\nb = 2\n", "a = 1\r\nb = 3\r\n") == "- line 2: b = 2|+ line 2: b = 3"
  expect changes("a = 1\n", "a = 1\r\n") == "Only the line endings or trailing spaces differ."
}

test "a binary setup is compared by bytes" {
  expect describe([0, 1, 2, 3], [0, 9, 2, 9]) == ["It differs in 2 bytes, beginning at offset 1."]
  expect describe([0, 1], [0, 1, 2]) == ["Its size went from 2 to 3 bytes."]
}

test "there's always something to say" (original: List<u8>?, edited: List<u8>) {
  expect not describe(original, edited).is_empty()
}
