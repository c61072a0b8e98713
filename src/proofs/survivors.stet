// Why the packets that are found are just those that lie wholly in good frames. Both are listed by
// where they begin in the transmission, and two rising lists with the same members are equal.
part of runs

spec fn is_rising(offsets: [Int]) -> Bool {
  every later in 0..offsets.size {
    every earlier in 0..later { offsets[earlier] < offsets[later] }
  }
}

proof fn filter_keeps_rising(offsets: [Int], keep: fn(Int) -> Bool) {
  require is_rising(offsets)

  claim is_rising(offsets.filter(keep))
}

// Whether the packet that begins at `start` in the transmission lies wholly in the run.
spec fn Run.holds(self, start: Int, sent: Transmission) -> Bool {
  @origin(sent) <= start and end_of(sent.bytes, start) <= sent.cut(@to(sent))
}

spec fn any_holds(found: [Run], start: Int, sent: Transmission) -> Bool {
  any run in found { run.holds(start, sent) }
}

proof fn finds_what_it_holds(run: Run, sent: Transmission) {
  require sent.is_sound() and run.is_piece_of(sent) and run.packets() returns _

  claim run.packets().map(span => run.bytes_at(span))
    == sent.starts
      .filter(start => run.holds(start, sent))
      .map(start => packet_at(sent.bytes, start))

  piece_is_true(run, sent)
  spans = run.packets()
  starts = run.starts_in(sent)
  origin = run.origin(sent)
  found = spans.map(span => origin + span.start)
  held = sent.starts.filter(start => run.holds(start, sent))
  prove is_rising(held)
  prove every span in spans {
    starts.has(span.start) and end_of(sent.bytes, origin + span.start) == origin + span.end
  }

  prove every start in held { found.has(start) } by {
    prove 0 <= start - origin < run.bytes.size
    prove starts.has(start - origin) and run.has_whole_packet(start - origin)
  }

  same_members_sorted(found, held, (a, b) => a < b)
}

proof fn find_what_they_hold(found: [Run], sent: Transmission) {
  require sent.is_sound() and are_apart(found, sent)
  require every run in found { run.is_piece_of(sent) and run.packets() returns _ }

  claim packets_in(found) == sent.starts
    .filter(start => any_holds(found, start, sent))
    .map(start => packet_at(sent.bytes, start))

  if found.last() is some(run) {
    rest = found[..found.size - 1]
    find_what_they_hold(rest, sent)
    finds_what_it_holds(run, sent)
    earlier = sent.starts.filter(start => any_holds(rest, start, sent))
    later = sent.starts.filter(start => run.holds(start, sent))
    both = sent.starts.filter(start => any_holds(found, start, sent))
    filter_keeps_rising(sent.starts, start => any_holds(rest, start, sent))
    filter_keeps_rising(sent.starts, start => run.holds(start, sent))
    filter_keeps_rising(sent.starts, start => any_holds(found, start, sent))
    prove (earlier + later).strictly_sorted((a, b) => a < b)
    prove every start in sent.starts {
      any_holds(found, start, sent) == (any_holds(rest, start, sent) or run.holds(start, sent))
    }

    same_members_sorted(earlier + later, both, (a, b) => a < b)
  }
}

// The frame that has the byte at `at`, among the first `count`.
spec fn frame_with(sent: Transmission, at: Int, count: Int) -> Int {
  decreases count
  claim if count >= 0 and sent.cut(0) <= at < sent.cut(count) {
    0 <= result < count and sent.cut(result) <= at < sent.cut(result + 1)
  }

  if count <= 1 or sent.cut(count - 1) <= at { count - 1 } else { frame_with(sent, at, count - 1) }
}

// Runs have gaps between them, so a packet whose frames are all good lies in just one.
proof fn survives_in_one_run(start: Int, found: [Run], copies: [Frame], sent: Transmission) {
  require sent.is_sound() and sent.starts.has(start) and are_apart(found, sent)
  require every run in found { run.from(sent) <= run.to(sent) <= sent.frame_count() }
  require every index in 0..sent.frame_count() {
    runs_cover(found, index, sent) == sent.frame_is_good(index, copies)
  }

  claim sent.survives(start, copies) == any_holds(found, start, sent)

  if sent.survives(start, copies) {
    index = frame_with(sent, start, sent.frame_count())
    if found.first_where(run => run.from(sent) <= index < run.to(sent)) is some(run) {
      // The frame after the run isn't good, so the packet can't reach into it.
      prove not runs_cover(found, run.to(sent), sent)
    }
  }
}

pub proof fn finds_the_survivors(
  found: [Run],
  trusted: [Frame],
  copies: [Frame],
  sent: Transmission,
) {
  require sent.explains(copies) and passes.are_the_good_ones(trusted, copies)
  require passes.is_sending_order(trusted.map(frame => frame.counter), copies)
  require split(trusted) returns _ and found == split(trusted)
  require every run in found { run.packets() returns _ }

  claim packets_in(found) == sent.survivors(copies)

  prove are_from(trusted, sent)
  prove every index in 0..sent.frame_count() {
    frames_cover(trusted, index, sent) == sent.frame_is_good(index, copies)
  }

  find_what_they_hold(found, sent)
  prove every start in sent.starts {
    sent.survives(start, copies) == any_holds(found, start, sent)
  } by {
    survives_in_one_run(start, found, copies, sent)
  }
}

pub proof fn nothing_survives_unheard() {
  claim every sent: Transmission {
    if sent.is_sound() { sent.survivors([]) == [] }
  } by {
    prove every start in sent.starts { not sent.survives(start, []) }
  }
}
