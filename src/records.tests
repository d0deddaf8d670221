fn keys(text: Str) -> List<Text> { parse(text).map(record => record.rank.key) }

test "the key ends at the first tab" { expect keys("b\t1\t2\na b\n\tno key\n") == ["b", "a b", ""] }

test "every line is a record, even a blank or an unfinished one" {
  expect keys("").is_empty()
  expect keys("\n") == [""]
  expect keys("a\n\nb") == ["a", "", "b"]
}

test "a record prints as the line that it came from" {
  line = each("a", "a\t", "é\tb\tc", "a\r", "")
  expect parse("{line}\n").map(record => record.line()) == [line]
}

test "equal keys sort in their original order" {
  sorted = parse("b\tz\na\ty\nb\tx\na\tw").sorted()
  expect sorted.map(record => record.line()) == ["a\ty", "a\tw", "b\tz", "b\tx"]
}
