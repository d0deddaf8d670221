fn sorted(lines: [Str], sort_keys: [SortKey]) -> List<Str> {
  lines.sorted_by(line => encode(sort_keys, line))
}

const first = SortKey { column: 0 }
const second = SortKey { column: 1 }

fn SortKey.reversed(self) -> SortKey { SortKey { ..self, is_descending: true } }

test "tabs separate columns, whatever the quotes, and a column that's not there is empty" {
  expect [0, 1, 2, 3, 4].map(column => SortKey { column }.text_in("\"a\tb\"\t\tc\r").utf8_lossy())
    == ["\"a", "b\"", "", "c\r", ""]
}

test "the first key decides, and the next settles its ties" {
  expect sorted(["b\ty", "b\tx", "a\tz", "a"], [first, second]) == ["a", "a\tz", "b\tx", "b\ty"]
  expect sorted(["b\tx", "a\ty", "a\tx", "c"], [second, first]) == ["c", "a\tx", "b\tx", "a\ty"]
}

test "a descending key reverses only itself" {
  lines: List<Str> = ["a\ty", "b\ty", "a\tx", "b\tx"]
  expect sorted(lines, [first.reversed(), second]) == ["b\tx", "b\ty", "a\tx", "a\ty"]
  expect sorted(lines, [first, second.reversed()]) == ["a\ty", "a\tx", "b\ty", "b\tx"]
}

test "a prefix comes before the longer text, whatever the next key is" {
  texts: List<Str> = ["", "\u{0}", "a", "a\u{0}", "a\u{1}", "a\u{8}", "a\u{b}", "ab", "\u{10ffff}"]
  next = each(second, second.reversed())
  for later in 0..texts.size {
    for earlier in 0..later {
      for (ours, theirs) in [("", "\u{10ffff}"), ("\u{10ffff}", "")] {
        (low, high) = ("{texts[earlier]}\t{ours}", "{texts[later]}\t{theirs}")
        expect encode([first, next], low) < encode([first, next], high)
        expect encode([first.reversed(), next], low) > encode([first.reversed(), next], high)
      }
    }
  }
}
