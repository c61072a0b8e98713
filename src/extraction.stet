// The ground's side: from the good frames of every recording to each instrument's packets, and
// the frames to request again.
import ./frames { Channel, Counter, Frame, Link }
import ./instruments
import ./packets
import ./passes { Merged }
import ./requests { CutEnds, Requests }
import ./runs
import ./transmissions { Transmission }

pub data ChannelTally {
  channel: Channel,
  frame_count: Size,     // the good frames, each counted once
  stranded_bytes: Size,  // their bytes that are in no whole packet
}

// A channel whose counters span too many frames for their order to be known, and the frames that
// it was taken to begin and end with.
pub data Guess { channel: Channel, first: Counter, last: Counter }

// The failure for a channel whose good frames use every counter. Wherever it was taken to begin,
// its last frame might be joined to its first.
pub data NoBeginning { channel: Channel }

pub NoBeginning is Shown {
  fn text(self) -> LogLine {
    "channel {@channel} has a good frame for every counter, so nothing shows where it began"
  }
}

pub data Extraction {
  files: instruments.Files,
  requests: Requests,
  channels: List<ChannelTally>,
  guesses: List<Guess> = [],
}

pub spec fn Extraction.has_guess(self, channel: Int) -> Bool {
  any guess in @guesses { guess.channel == channel }
}

pub spec fn on_channel(good_frames: [Frame], channel: Int) -> [Frame] {
  good_frames.filter(frame => frame.channel == channel)
}

// The packets that are found in the runs of one channel's undisputed frames.
pub spec fn found_in(copies: [Frame]) -> [List<u8>] {
  opaque
  if not (0 < copies.size <= Size.max_items()) { return [] }
  runs.packets_in(runs.split(passes.merge(copies).trusted))
}

// Rules 1 to 3 for one channel: whatever the probe sent, the packets that are found are just those
// that lie wholly in good frames, each once and in order.
pub spec fn finds_just_survivors(copies: [Frame]) -> Bool {
  opaque
  every sent: Transmission {
    if sent.explains(copies) { found_in(copies) == sent.survivors(copies) }
  }
}

pub fn extract(good_frames: [Frame], link: Link) -> Extraction {
  // No results come from a channel whose frames have no beginning, and nothing else is refused.
  claim succeeds == every channel in 0..63 {
    not passes.have_no_beginning(on_channel(good_frames, channel))
  }

  // Each packet that's found on channels 0 to 62 is filed once, and nothing else is.
  claim if succeeds {
    result.files.given
      == range_list(0, 63).flat_map(channel => found_in(on_channel(good_frames, channel)))
  }

  claim if succeeds {
    every channel in 0..63 { finds_just_survivors(on_channel(good_frames, channel)) }
  }

  // A frame that's missing between two others is requested, and so is a disputed one. No frame is
  // requested twice, and a good one never is.
  claim if succeeds {
    every channel in 0..63 {
      result.requests.are_right(channel, on_channel(good_frames, channel))
    }
  }

  claim if succeeds {
    every counter: Counter { result.requests.reasons(63, counter) == [] }
  }

  // Those claims need a channel's counters to fit in a span. If they don't, that's reported.
  claim if succeeds {
    every channel in 0..63 {
      result.has_guess(channel) == not passes.fit_in_some_span(on_channel(good_frames, channel))
    }
  }

  claim if succeeds and result.is_complete() {
    every channel in 0..63 { passes.fit_in_some_span(on_channel(good_frames, channel)) }
  }

  var extraction = Extraction { files: instruments.Files(), requests: Requests(), channels: [] }
  by_channel = good_frames.group_by(frame => frame.channel)
  for channel in 0..frames.idle_channel {
    invariant every done in 0..channel {
      not passes.have_no_beginning(on_channel(good_frames, done))
    }

    invariant extraction.files.given
      == range_list(0, channel).flat_map(done => found_in(on_channel(good_frames, done)))
    invariant every done in 0..channel { finds_just_survivors(on_channel(good_frames, done)) }
    invariant every done in 0..channel {
      extraction.requests.are_right(done, on_channel(good_frames, done))
    }

    invariant every done in 0..channel {
      extraction.has_guess(done) == not passes.fit_in_some_span(on_channel(good_frames, done))
    }

    invariant every later in channel..63 { not extraction.has_guess(later) }
    invariant every later in channel..64 {
      every counter: Counter { extraction.requests.reasons(later, counter) == [] }
    }

    prove finds_just_survivors([]) by { runs.nothing_survives_unheard() }
    prove identical(by_channel.get(channel) else [], on_channel(good_frames, channel))
    prove found_in([]) == []
    prove not passes.is_good([], 0)
    prove passes.fit_in_span(0, [])
    if by_channel.get(channel) is some(copies) { extraction.add_channel(channel, copies, link) }
  }

  extraction
}

fn Extraction.add_channel(edit self, channel: Channel, copies: [Frame], link: Link) {
  proved require every counter: Counter { @requests.reasons(channel, counter) == [] }
  proved require copies.size > 0

  claim succeeds == not passes.have_no_beginning(copies)
  claim if succeeds { @files.given == old @files.given + found_in(copies) }
  claim if succeeds { finds_just_survivors(copies) }
  claim if succeeds { @requests.are_right(channel, copies) }
  claim every other: Channel {
    every counter: Counter {
      if other != channel {
        @requests.reasons(other, counter) == (old @requests).reasons(other, counter)
      }
    }
  }

  claim if succeeds {
    every other: Int {
      @has_guess(other)
        == ((old self).has_guess(other)
          or (other == channel and not passes.fit_in_some_span(copies)))
    }
  }

  merged = merge_or_refuse(channel, copies)
  found = runs.split(merged.trusted)
  stranded_bytes = deliver_all(found, edit @files)
  @channels.push(ChannelTally { channel, frame_count: merged.trusted.size, stranded_bytes })
  if guess_for(channel, merged) is some(guess) { @guesses.push(guess) }
  cut = cut_ends(found, merged, link)
  @requests.add_channel(channel, merged.order, merged.heard, cut)

  prove every sent: Transmission {
    if sent.explains(copies) { runs.packets_in(found) == sent.survivors(copies) }
  } by {
    runs.finds_the_survivors(found, merged.trusted, copies, sent)
  }

  prove every counter: Counter {
    requests.is_right(requests.wanted(counter, merged.order, merged.heard, cut), counter, copies)
  } by {
    requests.wanted_is_right(counter, merged.order, merged.heard, cut, copies)
  }
}

fn merge_or_refuse(channel: Channel, copies: [Frame]) -> Merged {
  proved require copies.size > 0

  claim succeeds == not passes.have_no_beginning(copies)
  claim if succeeds {
    identical(result, passes.merge(copies)) and result.order.size > 0
  }

  merged = passes.merge(copies)
  proof passes.count_shows_no_beginning(merged.trusted, copies)
  if merged.trusted.size == frames.counter_count { fail NoBeginning { channel } }
  merged
}

fn guess_for(channel: Channel, merged: Merged) -> Guess? {
  require merged.order.size > 0

  if not merged.is_guess { return none }
  Guess { channel, first: merged.order[0], last: merged.order[merged.order.size - 1] }
}

// Beyond the frames that were heard, only a packet that's cut shows that there were others.
fn cut_ends(found: [runs.Run], merged: Merged, link: Link) -> CutEnds {
  require merged.order.size > 0

  CutEnds {
    frames_before: frames_before(found, merged.order[0]),
    frames_after: frames_after(found, merged.trusted, merged.order[merged.order.size - 1], link),
  }
}

// Returns how many frames are known to precede `first`, because it begins inside a packet. If that
// frame is disputed, nothing shows whether one was under way.
fn frames_before(found: [runs.Run], first: Counter) -> Size {
  run = found.first() else return 0
  if run.first_counter == first and run.begins_inside_packet() { 1 } else { 0 }
}

// Returns how many frames are known to follow `last`, because the last packet that was seen to
// begin can't have ended by then. Frames may have been lost or disputed since its header.
fn frames_after(found: [runs.Run], trusted: [Frame], last: Counter, link: Link) -> Size {
  run = found.last_where(each => not each.footholds.is_empty()) else return 0

  // Each frame since that run may have carried some of the packet, unless it was heard to be idle.
  since = frames.steps_between(run.next_counter, frames.counter_after(last, 1))
  idle = trusted.count(frame => {
    frame.pointer is :idle and frames.steps_between(run.next_counter, frame.counter) < since
  })

  max(run.bytes_owed().ceil_div(link.data_size()) - (since - idle), 0)
}

// Files the packets of each run, and returns how many bytes are in none of them.
fn deliver_all(found: [runs.Run], edit files: instruments.Files) -> Size {
  claim files.given == old files.given + runs.packets_in(found)
  claim every run in found { run.packets() returns _ }

  var stranded_bytes: Size = 0
  for index, run in found {
    invariant files.given == old files.given + runs.packets_in(found[..index])

    stranded = deliver(run, edit files)
    stranded_bytes = Size.of(stranded_bytes + stranded) else panic("the runs are all in memory")
  }

  stranded_bytes
}

// Files the run's packets, and returns how many of its bytes are in none of them.
fn deliver(run: runs.Run, edit files: instruments.Files) -> Size {
  claim run.packets() returns _
  claim files.given == old files.given + run.packets().map(span => run.bytes_at(span))

  spans = run.packets()
  var stranded_bytes: Size = run.bytes.size
  for index, span in spans {
    invariant files.given == old files.given + spans[..index].map(each => run.bytes_at(each))
    invariant stranded_bytes >= run.bytes.size - if index == 0 { 0 } else { spans[index - 1].end }

    files.add(run.bytes[span.start..span.end])
    stranded_bytes -= span.end - span.start
  }

  stranded_bytes
}

// Whether there's no sign of a loss. Frames may still be missing at either end of a channel.
pub fn Extraction.is_complete(self) -> Bool {
  @requests.rows.is_empty()
    and @guesses.is_empty()
    and @channels.all(tally => tally.stranded_bytes == 0)
}

// A line for each channel, one for each instrument, and a warning for each guess.
pub fn Extraction.summary(self) -> Text {
  var text = ""
  for tally in @channels {
    good = tally.frame_count.with_noun("frame", "frames")
    wanted = @requests.frame_count(tally.channel).with_commas()
    stranded = tally.stranded_bytes.with_noun("byte", "bytes")
    text.add("channel {tally.channel}: {good}, {wanted} to request, {stranded} in broken packets\n")
  }

  for instrument in 0..packets.idle_id {
    file = @files.by_instrument.get(instrument) else continue
    text.add("instrument {instrument}: {file.packet_count.with_noun("packet", "packets")}\n")
  }

  for guess in @guesses { text.add("{guess.warning()}\n") }

  text
}

fn Guess.warning(self) -> Text {
  "channel {@channel}: the counters span more than {frames.max_span.with_commas()} frames, so "
    + "their order is a guess, and the gap between {@last} and {@first} isn't requested as missing"
}
