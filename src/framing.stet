// The probe's side: pours each channel's packets into frames.
part proofs/framing

import ./frames { Counter, Frame, Link, Pointer, place }
import ./instruments { share }
import ./packets { Instrument }
import ./transmissions { Transmission, are_packets, packet_at }

pub type DataChannel = Int where 0 <= it < frames.idle_channel

// One channel's packets, end to end.
pub type Stream { bytes: List<u8>, starts: List<Size> }
  claim are_packets(@bytes, @starts)

pub spec fn Stream.packets(self) -> [List<u8>] { @starts.map(start => packet_at(@bytes, start)) }

pub fn Stream.new() -> Stream {
  claim result.packets() == []

  Stream { bytes: [], starts: [] }
}

// Adds the packets that a file holds, or fails and adds none.
pub fn Stream.add_file(edit self, file: [u8]) {
  claim if succeeds { @packets() == (old self).packets() + packets.split(file) }
  claim if succeeds { @bytes == old @bytes + file }
  claim if fails { self == old self }
  claim every starts: List<Int> {
    if are_packets(file, starts) { succeeds }
  }

  found = packets.split(file)
  for index, packet in found {
    invariant @bytes == old @bytes + found[..index].flat_map(each => each)

    @add(packet)
  }
}

fn Stream.add(edit self, packet: [u8]) {
  proved require packets.is_whole(packet)

  claim @bytes == old @bytes + packet and @starts == old @starts + [old @bytes.size]
  claim @packets() == (old self).packets() + [packet]

  @starts.push(@bytes.size)
  @bytes.extend(packet)
}

// Returns the size of the idle packet that completes a stream's last frame, or none if that's full.
// Where there's no room for even the smallest packet, the fill runs on to the end of a later frame.
fn fill_size(stream_size: Size, link: Link) -> packets.PacketSize? {
  claim (stream_size + (result else 0)) % link.data_size() == 0

  if stream_size % link.data_size() == 0 { return none }
  (stream_size + packets.min_size).round_up(link.data_size()) - stream_size
}

// What goes out for this stream: its packets and any fill, cut into frames of the link's size.
pub spec fn Stream.as_sent(self, link: Link, first: Counter) -> Transmission {
  fill = fill_size(@bytes.size, link)
  bytes = if fill is some(size) { @bytes + packets.idle_bytes(size) } else { @bytes }
  Transmission {
    bytes,
    starts: if fill is none { @starts } else { @starts + [@bytes.size] },
    first,
    cuts: range_list(0, bytes.size / link.data_size() + 1).map(index => index * link.data_size()),
  }
}

fn Stream.fill(edit self, link: Link) {
  claim @bytes.size % link.data_size() == 0
  claim every first: Counter { @as_sent(link, first) == (old self).as_sent(link, first) }

  if fill_size(@bytes.size, link) is some(size) { @add(packets.idle(size)) }
}

// Returns the pointer of the frame that has the stream's bytes from `from` up to `to`.
fn Stream.pointer(self, from: Size, to: Size) -> Pointer {
  claim match result {
    :first_packet(offset) => from + offset < to
      and @starts.has(from + offset)
      and not any start in @starts { from <= start < from + offset }
    :no_start => not any start in @starts { from <= start < to }
    :idle => false
  }

  if @starts.get(@starts.partition_point(start => start < from)) is some(start) and start < to {
    :first_packet(start - from)
  } else {
    :no_start
  }
}

pub data TooManyFrames { channel: DataChannel }

TooManyFrames is Shown {
  fn text(self) -> Text {
    limit = frames.max_span.with_commas()
    "channel {@channel} needs more than {limit} frames, which its counter can't keep in order"
  }
}

// Whether the frames are all those that go out for the streams, and no others.
pub spec fn are_sent_for(
  sent: [Frame],
  streams: Map<DataChannel, Stream>,
  link: Link,
  first: Counter,
) -> Bool {
  all_belong(sent, streams, link, first) and every channel, stream in streams {
    stream.as_sent(link, first).is_sound()
      and has_first(sent, channel, stream.as_sent(link, first).frame_count(), first)
  }
}

spec fn all_belong(
  sent: [Frame],
  streams: Map<DataChannel, Stream>,
  link: Link,
  first: Counter,
) -> Bool {
  every frame in sent {
    frame.channel < 63
      and frame.pointer is not :idle
      and streams.get(frame.channel) is some(stream)
      and stream.as_sent(link, first).has(frame)
  }
}

// Whether the channel's first `count` frames are among those sent.
spec fn has_first(sent: [Frame], channel: Int, count: Int, first: Counter) -> Bool {
  every index in 0..count {
    any frame in sent {
      frame.channel == channel and place(first, frame.counter) == index
    }
  }
}

// Returns a recording in which the channels take turns, a frame at a time.
pub fn build(take streams: Map<DataChannel, Stream>, link: Link, first: Counter) -> List<u8> {
  claim if succeeds {
    any sent: List<Frame> {
      link.spells_all(result, sent) and are_sent_for(sent, old streams, link, first)
    }
  }

  claim fails
    == any _, stream in old streams { stream.as_sent(link, first).frame_count() > 8_388_608 }

  var turn_count = 0
  for channel, edit stream in streams {
    stream.fill(link)
    frame_count = stream.bytes.size / link.data_size()
    if frame_count > frames.max_span { fail TooManyFrames { channel } }
    turn_count = max(turn_count, frame_count)
  }

  pour(streams, turn_count, link, first)
}

fn pour(
  streams: Map<DataChannel, Stream>,
  turn_count: Int,
  link: Link,
  first: Counter,
) -> List<u8> {
  require 0 <= turn_count <= frames.max_span
  proved require every _, stream in streams { stream.fits(turn_count, link) }

  claim any sent: List<Frame> {
    link.spells_all(result, sent) and are_sent_for(sent, streams, link, first)
  }

  data_size = link.data_size()
  var recording = List<u8>()
  spec var sent = List<Frame>()
  for turn in 0..turn_count {
    invariant link.spells_all(recording, sent) and all_belong(sent, streams, link, first)

    // Each channel has sent a frame in every turn so far, until it ran out.
    invariant every channel, stream in streams {
      has_first(sent, channel, min(turn, stream.bytes.size / data_size), first)
    }

    counter = frames.counter_after(first, turn)
    from = turn * data_size
    for channel, stream in streams {
      invariant every other, each in streams {
        has_first(
          sent,
          other,
          min(if _rest.has(other) { turn } else { turn + 1 }, each.bytes.size / data_size),
          first,
        )
      }

      data = stream.bytes.slice(from, from + data_size) else continue
      frame = Frame { channel, counter, pointer: stream.pointer(from, from + data_size), data }
      prove stream.as_sent(link, first).has(frame)
      spec before = recording
      link.write(frame, edit recording)
      proof link.one_more_frame(before, recording, sent, frame)
      spec sent = sent + [frame]
    }
  }

  prove every _, stream in streams { stream.as_sent(link, first).is_sound() }

  recording
}
