// Divides a flight's time among its slices.
import json { Json }
import ./numbers { Positive }
import ./times { Time }

// The whole seconds from `from` up to `to`, counted from the start of the flight. The second that
// begins at `to` belongs to the next span.
pub data Span { from: Time, to: Time } where 0 <= from < to

pub Span is Json

pub fn Span.seconds(self) -> Positive { @to - @from }

pub spec fn Span.has(self, second: Int) -> Bool { @from <= second < @to }

// The spans run from 0 to `duration`, and each begins where the one before it ends.
pub spec fn is_tiling(spans: [Span], duration: Int) -> Bool {
  spans.size > 0
    and spans[0].from == 0
    and spans[spans.size - 1].to == duration
    and every i in 1..spans.size { spans[i].from == spans[i - 1].to }
}

// Shares out a flight's whole steps of `grid` seconds as evenly as it can, and the spans with more
// of them come first. The last span also takes any seconds that are left after the last whole step.
pub fn split(duration: Positive, count: Positive, grid: Positive) -> List<Span> {
  require count <= duration / grid
  claim result.size == count and is_tiling(result, duration)
  claim every span in result { span.from % grid == 0 }

  // The lengths are within a step of each other, even with the seconds that are left over.
  claim every span in result {
    0 <= span.to - span.from - duration / grid / count * grid <= grid
  }

  // Each span has its share of the whole steps, and the spare ones go to the earliest.
  claim every index, span in result {
    (span.to - span.from) / grid
      == duration / grid / count + if index < duration / grid % count { 1 } else { 0 }
  }

  steps = duration / grid
  fewest = steps / count
  spare = steps % count
  var spans = List<Span>(), from_step = 0
  for index in 0..count - 1 {
    invariant spans.size == index and from_step == index * fewest + min(index, spare)
    invariant index == 0 or is_tiling(spans, from_step * grid)

    to_step = from_step + if index < spare { fewest + 1 } else { fewest }
    spans.push(Span { from: from_step * grid, to: to_step * grid })
    from_step = to_step
  }

  spans.push(Span { from: from_step * grid, to: duration })
  spans
}

// No second of the flight is skipped or flown twice, and no other second is flown.
pub proof fn each_second_is_covered_once(spans: [Span], duration: Int, second: Int) {
  require is_tiling(spans, duration)
  claim spans.count(span => span.has(second)) == if 0 <= second < duration { 1 } else { 0 }

  last = spans.size - 1
  if last > 0 {
    each_second_is_covered_once(spans[..last], spans[last].from, second)
  }
}
