// Divides a flight's time among its slices.
import json { Json }

pub type Positive = Int where it >= 1

// The whole seconds from `from` up to `to`, counted from the start of the flight. The second that
// begins at `to` belongs to the next span.
pub data Span { from: Int, to: Int } where 0 <= from < to

pub Span is Json

pub fn Span.seconds(self) -> Positive { @to - @from }

pub spec fn Span.has(self, second: Int) -> Bool { @from <= second < @to }

// The spans run from 0 to `duration`, and each begins where the one before it ends.
pub spec fn is_tiling(spans: [Span], duration: Int) -> Bool {
  spans.size > 0
    and spans[0].from == 0
    and spans[spans.size - 1].to == duration
    and every i in 1..spans.size { spans[i].from == spans[i - 1].to }
}

// Splits a flight as evenly as whole seconds allow. The longer spans come first.
pub fn split(duration: Positive, count: Positive) -> List<Span> {
  require count <= duration
  claim result.size == count and is_tiling(result, duration)
  claim every span in result { 0 <= span.to - span.from - duration / count <= 1 }

  shortest = duration / count
  spare = duration % count
  var spans = List<Span>(), from = 0
  for index in 0..count {
    invariant spans.size == index and from == index * shortest + min(index, spare)
    invariant index == 0 or is_tiling(spans, from)

    to = from + if index < spare { shortest + 1 } else { shortest }
    spans.push(Span { from, to })
    from = to
  }

  spans
}

// No second of the flight is skipped or flown twice, and no other second is flown.
pub proof fn each_second_is_covered_once(spans: [Span], duration: Int, second: Int) {
  require is_tiling(spans, duration)
  claim spans.count(span => span.has(second)) == if 0 <= second < duration { 1 } else { 0 }

  last = spans.size - 1
  if last > 0 {
    each_second_is_covered_once(spans[..last], spans[last].from, second)
  }
}
