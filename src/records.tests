fn keys_in(text: Str) -> List<Text> { parse(text).map(record => record.rank.code.utf8_lossy()) }

test "the key ends at the first tab" {
  expect keys_in("b\t1\t2\na b\n\tno key\n") == ["b", "a b", ""]
}

test "every line is a record, even a blank or an unfinished one" {
  expect keys_in("").is_empty()
  expect keys_in("\n") == [""]
  expect keys_in("a\n\nb") == ["a", "", "b"]
}

test "a record prints as the line that it came from" {
  line = each("a", "a\t", "é\tb\tc", "a\r", "")
  key = SortKey { column: each(0, 1), is_descending: each(false, true) }
  expect parse("{line}\n", each([key], [key, key])).map(record => record.line().utf8_lossy())
    == [line]
}

test "equal keys sort in their original order" {
  sorted = parse("b\tz\na\ty\nb\tx\na\tw").sorted()
  expect sorted.map(record => record.line().utf8_lossy()) == ["a\ty", "a\tw", "b\tz", "b\tx"]
}

test "positions go on from the records that were read earlier" {
  earlier = parse("b\nc")
  expect parse("a\n", earlier: earlier) == parse("b\nc\na")
  expect parse("", earlier: earlier) == earlier
  expect parse("1\nx", [SortKey { column: 0, is_number: true }], earlier) fails BadNumber {
    position: 3,
    ..,
  }
}
