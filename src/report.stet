// The text that the command prints.
import io
import printf
import unicode
import ./cluster { Milestone, Outcome, SortedPiece }
import ./intervals { Point }
import ./plans { Plan }
import ./records { Rank, Record }
import ./storage { Receipt }
import ./tables { Layout }
import ./totals { Totals, Traffic }

pub type Detail = all | summary | records | timeline

pub fn write(outcome: Outcome, layout: Layout, detail: Detail, add: fn([u8]) fails io.Error) {
  if detail is :timeline {
    for milestone in outcome.timeline { add(timeline_line(milestone, outcome, layout)) }
    return add(closing_lines(outcome))
  }

  if layout.header is some(header) and detail is not :summary {
    add(if detail is :all { "header: {header}\n" } else { "{header}\n" })
  }

  for index, piece in outcome.pieces {
    if detail is not :records { add(heading(index + 1, piece, layout)) }
    if detail is :summary { continue }
    indent = if detail is :all { "  " } else { "" }
    for record in piece.records { add(concat([indent, record.line(), "\n"])) }
  }

  if detail is :records { return }
  if not outcome.pieces.is_empty() { add("\n") }
  add("{node_table(outcome)}\n{traffic_table(outcome.totals)}\n{closing_lines(outcome)}")
}

// The line number shows where a flood of one key was divided.
fn describe(record: Record, layout: Layout) -> Text {
  line = record.line()
  texts = layout.sort_keys.map(key => {
    "\"{printf.replace_control_chars(key.text_in(line).utf8_lossy())}\""
  })

  place = layout.place_of(record.rank.position)
  "{texts.join(", ")} ({place.text_among(layout.origins.size)})"
}

// A dividing point is some record's rank, and only the record can say how its keys were written.
fn record_at(rank: Rank, pieces: [SortedPiece]) -> read Record {
  piece = pieces[pieces.partition_point(piece => piece.records[0].rank <= rank) - 1]
  found = piece.records[piece.records.partition_point(record => record.rank < rank)]
  if found.rank != rank { panic("a dividing point isn't a record") }
  found
}

fn heading(number: Size, piece: SortedPiece, layout: Layout) -> Text {
  count = piece.records.size
  span = "from {describe(piece.records[0], layout)} to {describe(piece.records[count - 1], layout)}"
  "piece {number}: node {piece.owner}, {count.with_noun("record")}, {span}\n"
}

// Lists the owners in order, with the dividing points between them.
fn outline(plan: Plan, describe_point: fn(Rank) -> Text) -> Text {
  var parts = List<Text>(), reached: Point? = intervals.everything().start
  for piece in plan.pieces {
    if reached != piece.interval.start { parts += ["nobody", describe_point(piece.interval.start)] }
    parts.push("node {piece.owner}")
    reached = piece.interval.end
    if reached is some(end) { parts.push(describe_point(end)) }
  }

  if reached is not none { parts.push("nobody") }
  parts.join(" | ")
}

fn timeline_line(milestone: Milestone, outcome: Outcome, layout: Layout) -> Text {
  action = match milestone.action {
    :sat_out => "sits out, since it can't hold a batch"
    :crashed => "crashes"
    :restarted => "restarts"
    :overflowed => "overflows, and gives up the top of an interval"
    :announced(plan) => {
      owners = outline(plan, point => describe(record_at(point, outcome.pieces), layout))
      "announces plan {plan.version.number}: {owners}"
    }
  }

  "tick {milestone.tick}: node {milestone.node} {action}\n"
}

fn number_table(titles: List<Text>, rows: [(Text, List<Int>)]) -> Text {
  var cells: List<List<Text>> = [titles]
  for (name, numbers) in rows {
    cells.push([name] + numbers.map(number => number.with_commas()))
  }

  unicode.format_table(
    cells,
    [unicode.Align.left] + List.filled(titles.size - 1, unicode.Align.right),
  )
}

fn node_table(outcome: Outcome) -> Text {
  var rows = List<(Text, List<Int>)>()
  for id, node in outcome.totals.nodes {
    held = outcome.held_by(id)
    rows.push(("{id}", [node.capacity, node.peak, held, node.records_sent, node.records_received]))
  }

  number_table(["node", "capacity", "peak", "output", "sent", "received"], rows)
}

fn traffic_row(name: Str, traffic: Traffic) -> (Text, List<Int>) {
  (name, [traffic.sent, traffic.lost, traffic.duplicated, traffic.undeliverable])
}

fn traffic_table(totals: Totals) -> Text {
  number_table(
    ["messages", "sent", "lost", "duplicated", "undeliverable"],
    [traffic_row("batches", totals.batches), traffic_row("control", totals.control)],
  )
}

fn closing_lines(outcome: Outcome) -> Text {
  counts = outcome.totals
  receipts =
    Receipt.all.map(receipt => "{counts.batches_that_were(receipt).with_commas()} {receipt.name}")
  sorted = outcome.pieces.sum(piece => piece.records.size)
  sent = counts.nodes.sum(node => node.records_sent)
  """
    batches: {receipts.join(", ")}, {counts.batches_in_flight.with_commas()} still in flight
    records: {sorted.with_commas()} sorted, {sent.with_commas()} sent, {counts.local_records.with_commas()} passed within a node
    finished in {outcome.ticks.with_noun("tick")}, after {counts.plans.with_noun("plan")}

    """
}
