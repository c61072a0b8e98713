// Joins the claims on `build` to those on `extract`. This file holds only proofs.
import ./extraction { extract, found_in, on_channel }
import ./frames { Counter, Frame, Link }
import ./framing { DataChannel, Stream, are_sent_for, build }
import ./instruments { share }
import ./packets { Instrument }
import ./passes
import ./randomizer
import ./raw
import ./recordings { scan }
import ./transmissions { Transmission }

type Streams = Map<DataChannel, Stream>

spec fn packets_on(streams: Streams, channel: Int) -> [List<u8>] {
  if 0 <= channel < 63 and streams.get(channel) is some(stream) { stream.packets() } else { [] }
}

// Rule 6: each instrument's file has just its packets from the streams, byte for byte, by channel
// and then in order.
pub proof fn what_is_built_comes_back(
  streams: Streams,
  link: Link,
  first: Counter,
  recording: List<u8>,
  instrument: Instrument,
) {
  require build(streams, link, first) returns built and built == recording
  require scan(recording, link) returns _
    and extract(scan(recording, link).good_frames, link) returns _

  claim extract(scan(recording, link).good_frames, link).files.contents(instrument)
    == range_list(0, 63).flat_map(channel => share(packets_on(streams, channel), instrument))

  frames_come_back(scan(recording, link).good_frames, streams, link, first, instrument)
}

// Rules 1 and 8: the claims on `raw.restore` hold for the frames that `extract` is given.
pub proof fn restored_frames_are_found(heard: List<u8>, link: Link) {
  require raw.restore(heard, link) returns _
    and scan(raw.restore(heard, link).recording, link) returns _

  claim raw.are_right(scan(raw.restore(heard, link).recording, link).good_frames, heard, link)
}

// Rule 6 again, when the recording is read as a raw one, randomized or not.
pub proof fn what_is_built_comes_back_raw(
  streams: Streams,
  link: Link,
  first: Counter,
  recording: List<u8>,
  heard: List<u8>,
  instrument: Instrument,
) {
  require build(streams, link, first) returns built and built == recording
  require heard == recording or randomizer.is_randomized(heard, recording, link)
  require raw.restore(heard, link) returns _
    and scan(raw.restore(heard, link).recording, link) returns _
    and extract(scan(raw.restore(heard, link).recording, link).good_frames, link) returns _

  claim extract(scan(raw.restore(heard, link).recording, link).good_frames, link).files
      .contents(instrument)
    == range_list(0, 63).flat_map(channel => share(packets_on(streams, channel), instrument))

  found = scan(raw.restore(heard, link).recording, link).good_frames
  prove every sent: List<Frame> {
    if link.spells_all(recording, sent) { found == sent }
  } by {
    raw.clean_is_undamaged(heard, recording, sent, link)
  }

  frames_come_back(found, streams, link, first, instrument)
}

proof fn frames_come_back(
  heard: [Frame],
  streams: Streams,
  link: Link,
  first: Counter,
  instrument: Instrument,
) {
  require are_sent_for(heard, streams, link, first) and extract(heard, link) returns _

  claim extract(heard, link).files.contents(instrument)
    == range_list(0, 63).flat_map(channel => share(packets_on(streams, channel), instrument))

  prove every channel in 0..63 {
    share(found_in(on_channel(heard, channel)), instrument)
      == share(packets_on(streams, channel), instrument)
  } by {
    channel_comes_back(heard, streams, link, first, channel, instrument)
  }

  share_by_channel(heard, streams, 63, instrument)
}

// However many of the frames from `build` are lost, repeated or reordered, the rest meet the
// condition of the claims on `extract`.
pub proof fn built_frames_are_explained(
  heard: [Frame],
  sent: [Frame],
  streams: Streams,
  link: Link,
  first: Counter,
  channel: DataChannel,
) {
  require are_sent_for(sent, streams, link, first) and streams.has(channel)
  require every frame in heard { sent.has(frame) }

  claim streams[channel].as_sent(link, first).explains(on_channel(heard, channel))

  prove every frame in on_channel(heard, channel) {
    streams[channel].as_sent(link, first).has(frame)
  }
}

// Nor does `extract` refuse the frames from `build`, which the claims above take for granted.
pub proof fn built_frames_have_a_beginning(
  sent: [Frame],
  streams: Streams,
  link: Link,
  first: Counter,
  channel: DataChannel,
) {
  require are_sent_for(sent, streams, link, first)

  claim not passes.have_no_beginning(on_channel(sent, channel))

  prove not passes.is_good(on_channel(sent, channel), frames.counter_after(first, 16_777_215))
}

proof fn channel_comes_back(
  heard: [Frame],
  streams: Streams,
  link: Link,
  first: Counter,
  channel: DataChannel,
  instrument: Instrument,
) {
  require are_sent_for(heard, streams, link, first)
    and extraction.finds_just_survivors(on_channel(heard, channel))

  claim share(found_in(on_channel(heard, channel)), instrument)
    == share(packets_on(streams, channel), instrument)

  copies = on_channel(heard, channel)
  if streams.get(channel) is some(stream) {
    sent = stream.as_sent(link, first)
    built_frames_are_explained(heard, heard, streams, link, first, channel)
    prove every frame in copies {
      sent.has(frame) and frame.channel == channel and frame.pointer is not :idle
    }

    prove every one in copies {
      every other in copies {
        if one.counter == other.counter { one == other }
      }
    }

    prove every index in 0..sent.frame_count() { sent.frame_is_good(index, copies) }
    filter_all(sent.starts, start => sent.survives(start, copies))
    framing.fill_has_no_share(stream, link, first, instrument)
  }
}

proof fn share_by_channel(heard: [Frame], streams: Streams, count: Size, instrument: Instrument) {
  require every channel in 0..count {
    share(found_in(on_channel(heard, channel)), instrument)
      == share(packets_on(streams, channel), instrument)
  }

  claim share(
    range_list(0, count).flat_map(channel => found_in(on_channel(heard, channel))),
    instrument,
  ) == range_list(0, count).flat_map(channel => share(packets_on(streams, channel), instrument))

  if count > 0 { share_by_channel(heard, streams, count - 1, instrument) }
}
