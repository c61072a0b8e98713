// Combines what the stations heard on one channel. The order of the copies doesn't matter, so
// passes may overlap, and frames that were sent again may come at any point.
import ./frames { Counter, Frame }

pub type Heard =
  | agreed(Frame)  // Every good copy is the same.
  | disputed       // Two good copies differ, so neither can be trusted.

// Returns what was heard under each counter.
pub fn combine(copies: [Frame]) -> Map<Counter, Heard> {
  var heard = Map<Counter, Heard>()
  for frame in copies {
    edit so_far = heard.get_or_insert(frame.counter, :agreed(frame))
    if so_far is :agreed(earlier) and earlier != frame { so_far = :disputed }
  }

  heard
}

// The counter wraps, so the lowest needn't be the earliest. Picture the counters on a circle: the
// frames are taken to begin just after the widest gap in it.
pub fn in_sending_order(take counters: List<Counter>) -> List<Counter> {
  counters.sort()
  var first: Size = 0, widest = 0
  for index, counter in counters {
    previous = counters[if index == 0 { counters.size - 1 } else { index - 1 }]
    gap = frames.steps_between(previous, counter)
    if gap > widest { (first, widest) = (index, gap) }
  }

  counters[first..] + counters[..first]
}
