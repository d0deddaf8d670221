import ./fixtures { point, span }

test "an interval has its start but not its end" {
  expect span("b", "d").has(point("b")) and span("b", "d").has(point("c", 99))
  expect not span("b", "d").has(point("a", 99)) and not span("b", "d").has(point("d"))
  expect span("b", "b").is_empty() and not span("b", "").is_empty()
}

test "an interval can end among equal keys" {
  interval = Interval { start: point("a", 3), end: point("a", 5) }
  expect [2, 3, 4, 5].filter(position => interval.has(point("a", position))) == [3, 4]
}

test "an interval covers itself and its parts" {
  expect span("b", "d").covers(each(span("b", "d"), span("b", "c"), span("c", "d")))
  expect not span("b", "d").covers(each(span("a", "d"), span("b", "e"), span("b", "")))
  expect span("b", "").covers(each(span("b", ""), span("c", "d")))
}

test "finds the gaps before, between and after intervals" {
  expect gaps_between([]) == [everything()]
  expect gaps_between([span("", "c"), span("c", "")]).is_empty()
  expect gaps_between([span("b", "c"), span("c", "d"), span("f", "g")])
    == [span("", "b"), span("d", "f"), span("g", "")]
}
