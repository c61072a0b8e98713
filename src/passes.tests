fn frame(counter: Counter, data: [u8]) -> Frame {
  Frame { channel: 0, counter, pointer: :no_start, data }
}

test "copies that agree count as one" {
  heard = combine([frame(1, "a"), frame(2, "b"), frame(2, "b"), frame(3, "c"), frame(1, "a")])
  expect heard.keys() == [1, 2, 3]
  expect heard.get(2) == Heard.agreed(frame(2, "b"))
}

test "copies that differ are disputed, even if one is outvoted" {
  var copies = List.filled(3, frame(1, "a"))
  copies[each(0..3)] = each(frame(1, "b"), Frame { ..frame(1, "a"), pointer: :first_packet(0) })
  expect combine(copies).get(1) == Heard.disputed
}

test "the order runs through the counter's wrap" {
  expect in_sending_order([]) == []
  expect in_sending_order([9]) == [9]
  expect in_sending_order([7, 2, 900]) == [2, 7, 900]
  expect in_sending_order([1, 0xff_ffff, 4, 0xff_fff0]) == [0xff_fff0, 0xff_ffff, 1, 4]
}

type Step = Int where 0 <= it < frames.max_span

test "any frames within the longest span are put in order" (first: Counter, steps: List<Step>) {
  different = Set.of(steps + [0]).keys()
  expect in_sending_order(different.map(step => frames.counter_after(first, step)))
    == different.sorted().map(step => frames.counter_after(first, step))
}

test "the two ends of the longest span are put in order" {
  first: Counter = each(0, 5, frames.max_span, frames.max_span + 1, 0xff_ffff)
  last = frames.counter_after(first, frames.max_span - 1)
  expect in_sending_order([last, first]) == [first, last]
}

test "the order is only a guess beyond the longest span" {
  first: Counter = each(0, 5, frames.max_span, 0xff_ffff)
  (span, is_guess) = each((8_388_608, false), (8_388_609, true), (12_000_000, true))
  copies = [span - 1, 0, span / 2].map(step => frame(frames.counter_after(first, step), "a"))
  expect merge(copies).is_guess == is_guess
}
