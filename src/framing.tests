import ./samples { packet }

// Each frame has ten bytes of data.
pub const link = Link { spacecraft: 1, frame_size: 20 }

pub fn built(files: [(DataChannel, List<u8>)], first: Counter = 0) -> List<u8> {
  var streams = Map<DataChannel, Stream>()
  for (channel, file) in files { streams.get_or_insert(channel, Stream()).add_file(file) }
  build(streams, link, first)
}

fn frames_of(recording: [u8]) -> List<Frame> {
  recording.chunks(link.recorded_size()).map(bytes => link.read(bytes) else panic("a bad frame"))
}

test "a pointer gives the first packet that begins in its frame" {
  // The packets begin at 0, 7, 33 and 40. The second one's header straddles two frames.
  file = packet(1, "a") + packet(1, "b".repeat(20)) + packet(2, "c") + packet(1, "dddd")
  recording = built([(0, file)])
  expect frames_of(recording).map(frame => frame.pointer)
    == [:first_packet(0), :no_start, :no_start, :first_packet(3), :first_packet(0)]

  expect frames_of(recording).flat_map(frame => copy frame.data) == file
}

test "an idle packet completes the last frame, and has a pointer like any other" {
  file = packet(1, "abcdefg")
  recording = built([(0, file)])
  expect frames_of(recording).map(frame => frame.pointer) == [:first_packet(0), :first_packet(3)]
  expect frames_of(recording).flat_map(frame => copy frame.data) == file + packets.idle(7)
}

test "fill that doesn't fit runs on through another frame" {
  file = packet(1, "abcdefgh")
  recording = built([(0, file)])
  expect frames_of(recording).flat_map(frame => copy frame.data) == file + packets.idle(16)
}

test "channels take turns, and each counts its own frames through the wrap" {
  recording = built([(7, packet(1, "a".repeat(24))), (2, packet(2, "bbbb"))], first: 0xff_fffe)
  expect frames_of(recording).map(frame => (frame.channel, frame.counter))
    == [(7, 0xff_fffe), (2, 0xff_fffe), (7, 0xff_ffff), (7, 0)]
}

test "a channel with no packets has no frames" { expect built([(0, [])]).is_empty() }
