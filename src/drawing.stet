// Draws a graph for a terminal. Each event has a row, and each arrow has a column of its own, so
// no two arrows ever meet.
import ./events { Event }
import ./graphs { Graph }
import ./litmus { Test }

pub const legend = """
  An arrow runs down or up its own column, from ● to ▼ or ▲.
    rf  from a write to a read that sees it
    co  from a write to the next one that reaches the same location
    fr  from a read to the write that overwrites what it saw

  """

type ArrowKind = rf | co | fr
data Arrow { kind: ArrowKind, from: Size, to: Size }

fn reads_from_arrows(graph: Graph) -> List<Arrow> {
  // Rule 1, for the picture: one arrow ends at each read, and it comes from the same location.
  claim every arrow in result {
    arrow.kind == :rf and graphs.reads_same_location(graph.choices.events, arrow.to, arrow.from)
  }

  claim every at, event in graph.choices.events {
    if event.access is :load(_, _) { result.count(arrow => arrow.to == at) == 1 }
  }

  var arrows = List<Arrow>()
  for load, source in graph.choices.sources {
    invariant every at, chosen in graph.choices.sources {
      arrows.count(arrow => arrow.to == at) == if at < load and chosen is not none { 1 } else { 0 }
    }

    if source is some(store) { arrows.push(Arrow { kind: :rf, from: store, to: load }) }
  }

  arrows
}

// Arrows that follow from the others by more steps of co are left out.
fn arrows_of(graph: Graph) -> List<Arrow> {
  seen = reads_from_arrows(graph)
  var overwritten = List<Arrow>()
  for order in graph.choices.write_orders {
    for rank in 1..order.size {
      overwritten.push(Arrow { kind: :co, from: order[rank - 1], to: order[rank] })
    }
  }

  missed = seen.filter_map(rf => {
    co = try overwritten.first_where(arrow => arrow.from == rf.from)
    Arrow { kind: :fr, from: rf.to, to: co.to }
  })

  seen + overwritten + missed
}

fn event_name(at: Size) -> Text { "e{at + 1}" }

fn describe_event(litmus: Test, graph: Graph, at: Size) -> Text {
  event = graph.choices.events[at]
  instruction = event.instruction else {
    location = litmus.locations[at]
    return "{location.name} = {location.initial}"
  }

  if event.ends_swap() { return "  and the swap's write" }
  seen = if graph.choices.value_read(at) is some(value) { ", sees {value}" } else { "" }
  guards = instruction.guards.map(guard => "if {litmus.describe(guard.condition())}: ")
  guards.join("") + litmus.spell(instruction) + seen
}

fn heading_for(litmus: Test, event: Event) -> Text {
  if event.thread() is some(thread) { "thread {litmus.threads[thread]}" } else { "initially" }
}

pub fn draw(litmus: Test, graph: Graph) -> Text {
  all = graph.choices.events
  arrows = arrows_of(graph)
  name_width = event_name(all.size).size
  headings = all.map(event => heading_for(litmus, event))
  labels = List.filled_by(all.size, at => {
    "  {event_name(at).pad_end(name_width)} {describe_event(litmus, graph, at)} "
  })

  width = ((labels + headings).map(label => label.size).max() else 0) + 1

  var rows: List<Text> = [" ".repeat(width) + arrows.map(arrow => " {arrow.kind.name} ").join("")]
  for at in 0..all.size {
    if at == 0 or all[at].thread() != all[at - 1].thread() {
      rows.push(heading_row(headings[at].pad_end(width), arrows, at))
    }

    rows.push(event_row(labels[at], width, arrows, at))
  }

  rows.map(row => "{row.trim_end()}\n").join("")
}

// Whether the arrow passes between event `at` and the one above it.
fn Arrow.passes_above(self, at: Size) -> Bool { min(@from, @to) < at <= max(@from, @to) }

fn heading_row(heading: Str, arrows: [Arrow], at: Size) -> Text {
  heading + arrows.map(arrow => if arrow.passes_above(at) { " │  " } else { "    " }).join("")
}

// A dotted line leads from the event to the last arrow that starts or ends there.
fn event_row(label: Str, width: Size, arrows: [Arrow], at: Size) -> Text {
  last_end = arrows.find_last_where(arrow => arrow.from == at or arrow.to == at)
  var gap = if last_end is none { " " } else { "·" }
  var row = label + gap.repeat(width - label.size)
  for column, arrow in arrows {
    row += gap
    row += arrow.symbol_at(at) else gap
    if column == last_end { gap = " " }
    row += gap.repeat(2)
  }

  row
}

fn Arrow.symbol_at(self, at: Size) -> Str? {
  if at == @from { return "●" }
  if at == @to {
    return if @from < @to { "▼" } else { "▲" }
  }

  if @passes_above(at) { "│" } else { none }
}
