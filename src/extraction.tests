import ./frames { Counter, Link }
import ./framing
import ./recordings
import ./samples { packet }

// Each frame has ten bytes of data.
const link = Link { spacecraft: 1, frame_size: 20 }

fn recording_of(file: [u8], first: Counter = 0) -> List<u8> {
  var stream = framing.Stream()
  stream.add_file(file)
  framing.build(Map.of_pairs([(framing.DataChannel(3), stream)]), link, first)
}

fn frames_of(recording: [u8]) -> List<Frame> { recordings.scan(recording, link).good_frames }

fn Extraction.contents(self) -> List<(Int, List<u8>)> {
  @files.by_instrument.map((instrument, file) => (Int(instrument), file.bytes))
}

// Each of these fills two frames.
fn long(letter: Str) -> List<u8> { packet(1, letter.repeat(14)) }

test "each instrument gets its own packets, and no idle fill" {
  recording = recording_of(concat([packet(1, "a"), packet(2, "b"), packet(2047, "U"), long("c")]))
  extraction = extract(frames_of(recording))
  expect extraction.contents() == [(1, packet(1, "a") + long("c")), (2, packet(2, "b"))]
  expect extraction.channels == [ChannelTally { channel: 3, frame_count: 5, stranded_bytes: 0 }]
}

// The sizes and the pointers all fit here, so only the counter shows the loss.
test "the halves of two packets aren't joined across a loss" {
  lost = each(2, 256, 65_536)
  recording = recording_of(concat([long("a"), long("b"), long("c"), long("d")]))
  sent = frames_of(recording)
  later = sent[5..].map(frame => Frame { ..frame, counter: frame.counter - 2 + lost })
  extraction = extract(sent[..3] + later)
  expect extraction.contents() == [(1, long("a") + long("d"))]
  expect extraction.channels[0].stranded_bytes == 20
}

test "a packet is assembled from two stations' frames, and those that both heard come once" {
  file = concat([long("a"), long("b"), long("c")])
  recording = recording_of(file, first: each(0, 0xff_fffd))
  sent = frames_of(recording)
  expect extract(sent[3..] + sent[..2] + sent[..3] + sent[4..]).contents() == [(1, file)]
}

test "a disputed frame counts as lost" {
  recording = recording_of(concat([long("a"), long("b"), long("c")]))
  sent = frames_of(recording)
  extraction = extract(sent + [Frame { ..sent[3], data: "xxxxxxxxxx" }])
  expect extraction.contents() == [(1, long("a") + long("c"))]
}

test "the idle channel is ignored, whatever it holds" {
  recording = recording_of(long("a"))
  extraction = extract(frames_of(recording).map(frame => Frame { ..frame, channel: 63 }))
  expect extraction.contents().is_empty() and extraction.channels.is_empty()
}
