fn sorted(lines: [Str], sort_keys: [SortKey]) -> List<Str> {
  lines.map(line => (encode(sort_keys, line), line)).sorted_by(pair => pair.0).map(pair => pair.1)
}

const first = SortKey { column: 0 }
const second = SortKey { column: 1 }

fn SortKey.reversed(self) -> SortKey { SortKey { ..self, is_descending: true } }

test "tabs separate columns, whatever the quotes, and a column that's not there is empty" {
  expect [0, 1, 2, 3, 4].map(column => SortKey { column }.text_in("\"a\tb\"\t\tc\r").utf8_lossy())
    == ["\"a", "b\"", "", "c", ""]
}

test "the first key decides, and the next settles its ties" {
  expect sorted(["b\ty", "b\tx", "a\tz", "a"], [first, second]) == ["a", "a\tz", "b\tx", "b\ty"]
  expect sorted(["b\tx", "a\ty", "a\tx", "c"], [second, first]) == ["c", "a\tx", "b\tx", "a\ty"]
}

test "a descending key reverses only itself" {
  lines: List<Str> = ["a\ty", "b\ty", "a\tx", "b\tx"]
  expect sorted(lines, [first.reversed(), second]) == ["b\tx", "b\ty", "a\tx", "a\ty"]
  expect sorted(lines, [first, second.reversed()]) == ["a\ty", "a\tx", "b\ty", "b\tx"]
}

test "a prefix comes before the longer text, whatever the next key is" {
  texts: List<Str> = ["", "\u{0}", "a", "a\u{0}", "a\u{1}", "a\u{8}", "a\u{b}", "ab", "\u{10ffff}"]
  next = each(second, second.reversed())
  for later in 0..texts.size {
    for earlier in 0..later {
      for (ours, theirs) in [("", "\u{10ffff}"), ("\u{10ffff}", "")] {
        (low, high) = ("{texts[earlier]}\t{ours}", "{texts[later]}\t{theirs}")
        expect encode([first, next], low) < encode([first, next], high)
        expect encode([first.reversed(), next], low) > encode([first.reversed(), next], high)
      }
    }
  }
}

const amount = SortKey { column: 0, is_number: true }

// Each row has a larger value than the one before, written in several ways.
const rising: List<List<Text>> = [
  ["-100000000000000000000000000000000000000000"],
  ["-10", "-010.0"],
  ["-9.99"],
  ["-1.55"],
  ["-1.5", "-1.50"],
  ["-1"],
  ["-0.01"],
  ["0", "-0", "+00", "-0.0", "0.000"],
  ["0.01"],
  ["0.1"],
  ["0.10000000000000000001"],
  ["7", "+7", "007", "7.0", "7\r"],
  ["7.01"],
  ["70", "70.0"],
  ["9007199254740992"],
  ["9007199254740993"],
  ["9".repeat(300)],
  ["1{"0".repeat(300)}"],
]

test "numbers go by their exact value, and missing ones come last in both directions" {
  key = each(amount, amount.reversed())
  missing: List<Text> = ["", "\r", "\tx"]
  rows = (if key.is_descending { rising.reversed() } else { rising }) + [missing]
  placed = List.filled_by(rows.size, at => rows[at].map(line => (at, encode([key], line))))
  for (our_place, ours) in placed.flat_map(row => row) {
    for (their_place, theirs) in placed.flat_map(row => row) {
      expect (ours < theirs) == (our_place < their_place)
    }
  }
}

test "the next key settles numbers that tie, and no others" {
  lines: List<Str> = ["1.5\ta", "1\tz", "\tb", "1.0\ty", "\ta", "-1\ta", "-1.5\tz"]
  expect sorted(lines, [amount, second])
    == ["-1.5\tz", "-1\ta", "1.0\ty", "1\tz", "1.5\ta", "\ta", "\tb"]
}

test "a key ignores only one carriage return, which has to end the line" {
  expect encode([amount], "7\r\r") fails NotANumber { text: "7\r" }
  expect encode([amount], "7\r\tx") fails NotANumber { text: "7\r" }
  expect encode([first], "7\r") == encode([first], "7")
  expect encode([first], each("7\r\r", "7\r\tx")) > encode([first], "7")
}
