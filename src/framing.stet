// The probe's side: pours each channel's packets into frames.
import ./frames { Counter, Frame, Link, Pointer }
import ./packets
import ./transmissions { are_packets, packet_at }

pub type DataChannel = Int where 0 <= it < frames.idle_channel

// One channel's packets, end to end.
pub type Stream { bytes: List<u8>, starts: List<Size> }
  claim are_packets(@bytes, @starts)

pub spec fn Stream.packets(self) -> [List<u8>] { @starts.map(start => packet_at(@bytes, start)) }

pub fn Stream.new() -> Stream { Stream { bytes: [], starts: [] } }

// Adds the packets that a file holds, or fails and adds none.
pub fn Stream.add_file(edit self, file: [u8]) {
  claim if succeeds { @packets() == (old self).packets() + packets.split(file) }
  claim if succeeds { @bytes == old @bytes + file }
  claim if fails { self == old self }

  found = packets.split(file)
  for index, packet in found {
    invariant @packets() == (old self).packets() + found[..index]
    invariant @bytes == old @bytes + found[..index].flat_map(each => each)

    @add(packet)
  }
}

fn Stream.add(edit self, packet: [u8]) {
  proved require packets.is_whole(packet)

  claim @bytes == old @bytes + packet and @starts == old @starts + [old @bytes.size]
  claim @packets() == (old self).packets() + [packet]

  proof transmissions.one_more_packet(@bytes, @starts, packet)
  @starts.push(@bytes.size)
  @bytes.extend(packet)
}

// Returns the size of the idle packet that completes a stream's last frame, or none if that's full.
// Where there's no room for even the smallest packet, the fill runs on to the end of a later frame.
fn fill_size(stream_size: Size, link: Link) -> packets.PacketSize? {
  claim (stream_size + (result else 0)) % link.data_size() == 0

  if stream_size % link.data_size() == 0 { return none }
  (stream_size + packets.min_size).round_up(link.data_size()) - stream_size
}

fn Stream.fill(edit self, link: Link) {
  if fill_size(@bytes.size, link) is some(size) { @add(packets.idle(size)) }
}

// Returns the pointer of the frame that has the stream's bytes from `from` up to `to`.
fn Stream.pointer(self, from: Size, to: Size) -> Pointer {
  if @starts.get(@starts.partition_point(start => start < from)) is some(start) and start < to {
    :first_packet(start - from)
  } else {
    :no_start
  }
}

pub data TooManyFrames { channel: DataChannel }

TooManyFrames is Shown {
  fn text(self) -> Text {
    limit = frames.max_span.with_commas()
    "channel {@channel} needs more than {limit} frames, which its counter can't keep in order"
  }
}

// Returns a recording in which the channels take turns, a frame at a time.
pub fn build(take streams: Map<DataChannel, Stream>, link: Link, first: Counter) -> List<u8> {
  data_size = link.data_size()
  var turn_count = 0
  for channel, edit stream in streams {
    stream.fill(link)
    frame_count = stream.bytes.size / data_size
    if frame_count > frames.max_span { fail TooManyFrames { channel } }
    turn_count = max(turn_count, frame_count)
  }

  var recording = List<u8>()
  for turn in 0..turn_count {
    counter = frames.counter_after(first, turn)
    from = turn * data_size
    for channel, stream in streams {
      data = stream.bytes.slice(from, from + data_size) else continue
      pointer = stream.pointer(from, from + data_size)
      link.write(Frame { channel, counter, pointer, data }, edit recording)
    }
  }

  recording
}
