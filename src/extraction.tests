import ./frames { Counter, Link }
import ./framing
import ./recordings
import ./samples { packet }

// Each frame has ten bytes of data.
const link = Link { spacecraft: 1, frame_size: 20 }

fn recording_of(file: [u8], first: Counter = 0) -> List<u8> {
  var stream = framing.Stream()
  stream.add_file(file)
  framing.build(Map.of_pairs([(framing.DataChannel(3), stream)]), link, first)
}

fn frames_of(recording: [u8]) -> List<Frame> { recordings.scan(recording, link).good_frames }

fn Extraction.contents(self) -> List<(Int, List<u8>)> {
  @files.by_instrument.map((instrument, file) => (Int(instrument), file.bytes))
}

fn Extraction.requested(self) -> List<Text> { @requests.csv().lines()[1..].map(line => "{line}") }

// Each of these fills two frames.
fn long(letter: Str) -> List<u8> { packet(1, letter.repeat(14)) }

test "each instrument gets its own packets, and no idle fill" {
  recording = recording_of(concat([packet(1, "a"), packet(2, "b"), packet(2047, "U"), long("c")]))
  extraction = extract(frames_of(recording), link)
  expect extraction.contents() == [(1, packet(1, "a") + long("c")), (2, packet(2, "b"))]
  expect extraction.channels == [ChannelTally { channel: 3, frame_count: 5, stranded_bytes: 0 }]
  expect extraction.is_complete()
}

// The sizes and the pointers all fit here, so only the counter shows the loss.
test "the halves of two packets aren't joined across a loss" {
  lost = each(2, 256, 65_536)
  recording = recording_of(concat([long("a"), long("b"), long("c"), long("d")]))
  sent = frames_of(recording)
  later = sent[5..].map(frame => Frame { ..frame, counter: frame.counter - 2 + lost })
  extraction = extract(sent[..3] + later, link)
  expect extraction.contents() == [(1, long("a") + long("d"))]
  expect extraction.channels[0].stranded_bytes == 20
  expect extraction.requested() == ["3,3,{2 + lost},missing"]
}

test "a packet is assembled from two stations' frames, and those that both heard come once" {
  file = concat([long("a"), long("b"), long("c")])
  recording = recording_of(file, first: each(0, 0xff_fffd))
  sent = frames_of(recording)
  expect extract(sent[3..] + sent[..2] + sent[..3] + sent[4..], link).contents() == [(1, file)]
}

test "a disputed frame counts as lost" {
  recording = recording_of(concat([long("a"), long("b"), long("c")]))
  sent = frames_of(recording)
  extraction = extract(sent + [Frame { ..sent[3], data: "xxxxxxxxxx" }], link)
  expect extraction.contents() == [(1, long("a") + long("c"))]
  expect extraction.requested() == ["3,3,3,disputed"]
}

test "the idle channel is ignored, whatever it holds" {
  recording = recording_of(long("a"))
  extraction = extract(frames_of(recording).map(frame => Frame { ..frame, channel: 63 }), link)
  expect extraction.contents().is_empty() and extraction.channels.is_empty()
}

test "a packet that's cut at either end shows which frames to request" {
  recording = recording_of(concat([long("a"), long("b"), packet(1, "c".repeat(25))]))
  extraction = extract(frames_of(recording)[1..5], link)
  expect extraction.contents() == [(1, long("b"))]
  expect extraction.requested() == ["3,0,0,before_first", "3,5,7,after_last"]
}

test "a disputed frame at either end is requested just once" {
  recording = recording_of(long("a") + long("b"))
  sent = frames_of(recording)
  rivals = [sent[0], sent[3]].map(frame => Frame { ..frame, data: "xxxxxxxxxx" })
  expect extract(sent + rivals, link).requested() == ["3,0,0,disputed", "3,3,3,disputed"]
}

test "a loss of whole packets, and a malformed packet, each make the result incomplete" {
  recording = recording_of(concat([long("a"), long("b"), long("c")]))
  var sent = frames_of(recording)
  expect not extract(sent[..2] + sent[4..], link).is_complete()

  sent[2] = Frame { ..sent[2], data: "xxxxxxxxxx" }
  extraction = extract(sent, link)
  expect extraction.requested().is_empty() and not extraction.is_complete()
}
