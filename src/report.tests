import ./dividing { Piece, Sample }
import ./fixtures { span }

test "a plan's outline shows each stretch that nobody owns" {
  pieces: List<Piece> = [
    Piece { interval: span("b", "c"), owner: 2 },
    Piece { interval: span("d", ""), owner: 0 },
  ]
  plan = Plan { version: plans.no_version, pieces, readers: [0, 2], sample: Sample([], 9) }
  expect outline(plan, point => describe(records.parse(point.code.utf8_lossy())[0], Layout {}))
    == `nobody | "b" (line 1) | node 2 | "c" (line 1) | nobody | "d" (line 1) | node 0`
}

test "a key in a heading can't send controls to the terminal" {
  expect describe(records.parse("\n\n\n\na\rb")[4], Layout {}) == "\"a�b\" (line 5)"
}
