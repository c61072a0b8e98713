// Combines what the stations heard on one channel. The order of the copies doesn't matter, so
// passes may overlap, and frames that were sent again may come at any point.
import ./frames { Counter, Frame }

pub type Heard =
  | agreed(Frame)  // Every good copy is the same.
  | disputed       // Two good copies differ, so neither can be trusted.

spec fn is_fair(verdict: Heard, counter: Counter, copies: [Frame]) -> Bool {
  match verdict {
    :agreed(frame) => frame.counter == counter and copies.has(frame) and every other in copies {
      if other.counter == counter { other == frame }
    }
    :disputed => any one in copies {
      one.counter == counter and any other in copies { other.counter == counter and other != one }
    }
  }
}

// Returns what was heard under each counter.
pub fn combine(copies: [Frame]) -> Map<Counter, Heard> {
  // Every copy is accounted for, and none is made up.
  claim every frame in copies { result.has(frame.counter) }
  claim every counter, verdict in result { is_fair(verdict, counter, copies) }

  var heard = Map<Counter, Heard>()
  for index, frame in copies {
    invariant every each in copies[..index] { heard.has(each.counter) }
    invariant every counter, verdict in heard { is_fair(verdict, counter, copies[..index]) }

    edit so_far = heard.get_or_insert(frame.counter, :agreed(frame))
    if so_far is :agreed(earlier) and earlier != frame { so_far = :disputed }
  }

  heard
}

// The counter wraps, so the lowest needn't be the earliest. Picture the counters on a circle: the
// frames are taken to begin just after the widest gap in it.
pub fn in_sending_order(take counters: List<Counter>) -> List<Counter> {
  claim is_permutation(result, old counters)

  counters.sort()
  var first: Size = 0, widest = 0
  for index, counter in counters {
    previous = counters[if index == 0 { counters.size - 1 } else { index - 1 }]
    gap = frames.steps_between(previous, counter)
    if gap > widest { (first, widest) = (index, gap) }
  }

  counters[first..] + counters[..first]
}
