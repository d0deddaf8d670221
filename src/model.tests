// Compares the whole command with a slow sort that's written from the rules, and uses no codes.
import server/scenarios { CommandResult, run_command, write_file }
import ./main

// Texts that begin with one another, one with bytes at each end of the range, and a marked one.
const texts: List<Text> = [
  "",
  "\u{feff}a",
  "a",
  "a\u{0}",
  "a\u{8}",
  "a\r",
  "ab",
  "B",
  "\u{10ffff}",
  "10",
  "9",
]

// Each number is given with its value in hundredths.
const amounts: List<(Text, Int?)> = [
  ("", none),
  ("-10", -1000),
  ("-1.55", -155),
  ("-1.5", -150),
  ("-01.50", -150),
  ("-0.0", 0),
  ("0", 0),
  ("0.05", 5),
  ("+7", 700),
  ("007.0", 700),
  ("9.99", 999),
  ("70", 7000),
]

const header_line = "c0\tc1\tc2\tc3\n"

type Pick = Size where it < 60
type Column = Size where it < 4
type Width = Size where 1 <= it <= 4

// The first and third columns are text, and the others are numbers. A line may stop short.
data Row { picks: [Pick; 4], width: Width, has_mark: Bool, has_return: Bool }
data Wish { column: Column, is_number: Bool, is_descending: Bool, is_named: Bool }

type Rows = List<Row> where it.size <= 24
type Wishes = List<Wish> where 1 <= it.size <= 4

fn Row.written(self, column: Column) -> Text {
  if column >= @width { return "" }
  pick = @picks[column]
  text = if column % 2 == 0 { texts[pick % texts.size] } else { amounts[pick % amounts.size].0 }
  mark = if @has_mark and column == 0 { "\u{feff}" } else { "" }
  if @has_return and column == @width - 1 { "{mark}{text}\r" } else { "{mark}{text}" }
}

// One mark that begins the line is no part of a key, and nor is one carriage return that ends it.
fn Row.cell(self, column: Column) -> Text {
  written = @written(column)
  text = if column == 0 { written.trim_prefix("\u{feff}") } else { written }
  if column == @width - 1 { text.trim_suffix("\r") } else { text }
}

fn Row.line(self) -> Text {
  "{List.filled_by(@width, column => @written(column)).join("\t")}\n"
}

fn Row.value(self, column: Column) -> Int? {
  if column < @width { amounts[@picks[column] % amounts.size].1 } else { none }
}

fn Wish.wants_number(self) -> Bool { @is_number and @column % 2 == 1 }

fn Wish.option(self, has_header: Bool) -> Text {
  column = if has_header and @is_named { "c{@column}" } else { "{@column + 1}" }
  kind = if @wants_number() { ":number" } else { "" }
  "--key {column}{kind}{if @is_descending { ":desc" } else { "" }}"
}

fn Wish.puts_first(self, a: Row, b: Row) -> Bool {
  if not @wants_number() {
    (ours, theirs) = (a.cell(@column), b.cell(@column))
    return if @is_descending { ours > theirs } else { ours < theirs }
  }

  ours = a.value(@column) else return false
  theirs = b.value(@column) else return true
  if @is_descending { ours > theirs } else { ours < theirs }
}

fn comes_first(wishes: [Wish], a: Row, b: Row) -> Bool {
  for wish in wishes {
    if wish.puts_first(a, b) { return true }
    if wish.puts_first(b, a) { return false }
  }

  false
}

fn slowly_sorted(rows: [Row], wishes: [Wish]) -> List<Row> {
  var sorted = List<Row>()
  for row in rows {
    sorted.insert(sorted.find_where(other => comes_first(wishes, row, other)) else sorted.size, row)
  }

  sorted
}

test "any keys give the model's order, through overflows and a crash" (
  rows: Rows,
  wishes: Wishes,
  has_header: Bool,
  seed: u8,
) with scenarios {
  header = if has_header { header_line } else { "" }
  var options = wishes.map(wish => wish.option(has_header))
  if has_header { options.push("--header") }
  command = "--nodes 9,5,11,7 --samples 1 --crash 1@20 --seed {seed} {options.join(" ")}"
  input = header + rows.map(row => row.line()).join("")
  expected = header + slowly_sorted(rows, wishes).map(row => row.line()).join("")
  scenarios.run(main.main, autostart: false, () => {
    expect run_command("{command} --show records", input: input)
      == CommandResult { stdout: expected }
    expect run_command("{command} --show timeline", input: input).exit_code == 0
  })
}

// How a file begins when there are headers.
table Top  | line: Str {
  plain    | "c0\tc1\tc2\tc3\n"
  marked   | "\u{feff}c0\tc1\tc2\tc3\n"
  returned | "c0\tc1\tc2\tc3\r\n"
  windows  | "\u{feff}c0\tc1\tc2\tc3\r\n"
  swapped  | "c1\tc0\tc2\tc3\n"
  absent   | ""
}

data Day { rows: DayRows, top: Top, is_unfinished: Bool }

type DayRows = List<Row> where it.size <= 5
type Days = List<Day> where 1 <= it.size <= 4
type Order = List<Pick> where 2 <= it.size <= 5

fn Day.lines(self, uses_headers: Bool) -> List<Text> {
  rows = @rows.map(row => row.line())
  if uses_headers and @top is not :absent { [copy @top.line] + rows } else { rows }
}

fn Day.text(self, uses_headers: Bool) -> Text {
  lines = @lines(uses_headers)
  text = lines.join("")
  if @is_unfinished and lines.last() != "\n" { text.trim_suffix("\n") } else { text }
}

fn names_on(text: Str) -> Str { text.cut('\n').0.trim_prefix("\u{feff}").trim_suffix("\r") }

test "several files print what one would, apart from where each line is, or one is refused" (
  days: Days,
  order: Order,
  wishes: Wishes,
  uses_headers: Bool,
  seed: u8,
) with scenarios {
  var names = List<Text>(), joined = "", places = List<Text>(), refusal: Text? = none
  for pick in order {
    name = "day{pick % days.size}"
    names.push(name)
    for index, line in days[pick % days.size].lines(uses_headers) {
      if uses_headers and index == 0 and not joined.is_empty() {
        if refusal is none and names_on(line) != names_on(joined) {
          refusal = "unevensort: {name} line 1: doesn't match the header at {places[0]}\n"
        }

        continue
      }

      joined.add(line)
      places.push("{name} line {index + 1}")
    }
  }

  // If the first file has no header of its own, its first row is taken for one.
  var options = wishes.map(wish => wish.option(false))
  if uses_headers { options.push("--header") }
  command = "--nodes 9,5,11,7 --samples 1 --crash 1@20 --seed {seed} {options.join(" ")}"
  scenarios.run(main.main, autostart: false, () => {
    for index, day in days { write_file("day{index}", day.text(uses_headers)) }
    for show in ["all", "timeline"] {
      var expected = run_command("{command} --show {show}", input: joined)
      for index, place in places {
        expected.stdout = expected.stdout.replace("(line {index + 1})", "({place})")
        expected.stderr = expected.stderr.replace(": line {index + 1}:", ": {place}:")
      }

      if refusal is some(stderr) { expected = CommandResult { exit_code: 2, stderr } }
      expect run_command("{names.join(" ")} {command} --show {show}") == expected
    }
  })
}
