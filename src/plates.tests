test "suffixes go on past Z" {
  shown = [0, 1, 2, 26, 27, 28, 702, 703].map(rank => "{Suffix { rank: u64(rank) }}")
  expect shown == ["", "A", "B", "Z", "AA", "AB", "ZZ", "AAA"]
}

test "a suffix reads back, in either case" (suffix: Suffix) {
  expect Suffix.read("{suffix}") == suffix and Suffix.read("{suffix}".lower_ascii()) == suffix
}

expect Suffix.read(each("1", "A ", "Ñ", "@", "[", "ZZZZZZZZZZZZZZ")) is none
