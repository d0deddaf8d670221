test "a position is counted from 1, and may have any number of digits" {
  expect parse("1") == SortKey { column: 0 }
  expect parse("007:desc") == SortKey { column: 6, is_descending: true }
  expect parse("2:number") == SortKey { column: 1, is_number: true }
  expect parse("2:number:desc") == SortKey { column: 1, is_number: true, is_descending: true }
  expect parse("9".repeat(40)).text_in("a\tb").is_empty()
}
