// The times for which the audit trail is declared complete.

// Microseconds, including both ends. They're Ints because arithmetic on a Moment is clamped.
pub data Span { first: Int, last: Int }

pub fn Span.has(self, time: Int) -> Bool { @first <= time <= @last }

pub spec fn includes(spans: [Span], time: Int) -> Bool {
  any span in spans { span.first <= time <= span.last }
}

// The declarations for one scope, merged into spans that are in order and apart.
pub type Layer { spans: List<Span> }

pub spec fn Layer.has(self, time: Int) -> Bool { includes(@spans, time) }

pub fn Layer.of(declared: [Span]) -> Layer {
  // Merging covers exactly the times that were declared.
  claim every time: Int { result.has(time) == includes(declared, time) }

  // There's a hole after each span, so an unbroken stretch is crossed in one step.
  claim every index in 1..result.spans.size {
    result.spans[index - 1].last + 1 < result.spans[index].first
  }

  var spans = List<Span>()
  in_order = declared.sorted_by(each => each.first)
  for index, span in in_order {
    invariant every time: Int { includes(spans, time) == includes(in_order[..index], time) }
    invariant spans.is_empty()
      or every later in in_order[index..] { spans[spans.size - 1].first <= later.first }

    if not spans.is_empty() and span.first <= spans[spans.size - 1].last + 1 {
      edit latest = spans[spans.size - 1]
      latest.last = max(latest.last, span.last)
    } else {
      spans.push(span)
    }
  }

  Layer { spans }
}

// Returns the first span that isn't over by this time.
fn Layer.span_from(self, time: Int) -> Span? {
  @spans.get(@spans.partition_point(span => span.last < time))
}

// The layers that apply to one field. They're shared, and not merged, since one layer can have
// thousands of spans and apply to every field.
pub data Coverage { layers: List<Frozen<Layer>> }

pub spec fn Coverage.has(self, time: Int) -> Bool {
  any layer in @layers { layer.has(time) }
}

// Returns the first time in a span that isn't covered.
pub fn Coverage.first_hole(self, span: Span) -> Int? {
  claim every time in span.first..=span.last {
    @has(time) or (result is some(hole) and hole <= time)
  }

  var time = span.first
  while time <= span.last {
    covered = @span_at(time) else return time
    time = covered.last + 1
  }

  none
}

// Returns the last time in a span that isn't covered.
pub fn Coverage.last_hole(self, span: Span) -> Int? {
  var time = span.last
  while time >= span.first {
    covered = @span_at(time) else return time
    time = covered.first - 1
  }

  none
}

fn Coverage.span_at(self, time: Int) -> Span? {
  for layer in @layers {
    if layer.span_from(time) is some(span) and span.has(time) { return span }
  }

  none
}

pub fn Coverage.covers(self, span: Span) -> Bool {
  claim if result {
    every time in span.first..=span.last { @has(time) }
  }

  @first_hole(span) is none
}

// Returns the parts of a span that aren't covered, in order.
pub fn Coverage.holes(self, span: Span) -> List<Span> {
  claim every time in span.first..=span.last { @has(time) or includes(result, time) }

  var holes = List<Span>(), rest = span
  while @first_hole(rest) is some(first) {
    var last = span.last
    for layer in @layers {
      if layer.span_from(first) is some(next) { last = min(last, next.first - 1) }
    }

    holes.push(Span { first, last })
    rest.first = last + 1
  }

  holes
}
