fn key_of(written: Str, header: Str? = none) -> SortKey {
  parse(written, header is not none).sort_key(header)
}

test "a position is counted from 1, and may have any number of digits" {
  expect key_of("1") == SortKey { column: 0 }
  expect key_of("007:desc") == SortKey { column: 6, is_descending: true }
  expect key_of("2:number") == SortKey { column: 1, is_number: true }
  expect key_of("2:number:desc") == SortKey { column: 1, is_number: true, is_descending: true }
  expect key_of("9".repeat(40)).text_in("a\tb").is_empty()
}

test "a position has to be within the header, and is never taken for a name" {
  expect key_of("2", "2\t1").column == 1 and key_of("2", "a\t").column == 1
  expect key_of("1", "").column == 0
  expect key_of(each("3", "9".repeat(40)), "3\t3") fails BadKey { mistake: :beyond_header, .. }
}

test "a name is what's left after one final :desc, and then one final :number" {
  header = "a\ta:desc\ta:number\t+1"
  expect key_of("a:desc", header) == SortKey { column: 0, is_descending: true }
  expect key_of("a:desc:desc", header) == SortKey { column: 1, is_descending: true }
  expect key_of("a:desc:number", header) == SortKey { column: 1, is_number: true }
  expect key_of("a:number:number", header) == SortKey { column: 2, is_number: true }
  expect key_of("+1", header) == SortKey { column: 3 }
}

test "a name is matched exactly, and only it has to be unique" {
  expect key_of("b", "a\ta\tb").column == 2
  expect key_of("a", "a\tb\ta\r") fails BadKey { mistake: :repeated_name, .. }
  expect key_of(each("A", "a ", "ab"), "a\tabc") fails BadKey { mistake: :unknown_name, .. }
}

test "names leave out only the mark that starts the header, and the return that ends it" {
  header = "\u{feff}a\t\u{feff}b\tc\r\td\r\r"
  expect ["a", "\u{feff}b", "c\r", "d\r"].map(name => key_of(name, header).column) == [0, 1, 2, 3]
  for name in ["\u{feff}a", "b", "c", "d"] {
    expect key_of(name, header) fails BadKey { mistake: :unknown_name, .. }
  }
}
