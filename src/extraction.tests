import random
import ./frames { Counter, Link }
import ./framing
import ./recordings
import ./samples { packet }

// Each frame has ten bytes of data.
const link = Link { spacecraft: 1, frame_size: 20 }

fn recording_of(file: [u8], first: Counter = 0) -> List<u8> {
  var stream = framing.Stream()
  stream.add_file(file)
  framing.build(Map.of_pairs([(framing.DataChannel(3), stream)]), link, first)
}

fn frames_of(recording: [u8]) -> List<Frame> { recordings.scan(recording, link).good_frames }

fn Extraction.contents(self) -> List<(Int, List<u8>)> {
  @files.by_instrument.map((instrument, file) => (Int(instrument), file.bytes))
}

fn Extraction.requested(self) -> List<Text> { @requests.csv().lines()[1..].map(line => "{line}") }

// Each of these fills two frames.
fn long(letter: Str) -> List<u8> { packet(1, letter.repeat(14)) }

test "each instrument gets its own packets, and no idle fill" {
  recording = recording_of(concat([packet(1, "a"), packet(2, "b"), packet(2047, "U"), long("c")]))
  extraction = extract(frames_of(recording), link)
  expect extraction.contents() == [(1, packet(1, "a") + long("c")), (2, packet(2, "b"))]
  expect extraction.channels == [ChannelTally { channel: 3, frame_count: 5, stranded_bytes: 0 }]
  expect extraction.is_complete()
}

// The sizes and the pointers all fit here, so only the counter shows the loss.
test "the halves of two packets aren't joined across a loss" {
  lost = each(2, 256, 65_536)
  recording = recording_of(concat([long("a"), long("b"), long("c"), long("d")]))
  sent = frames_of(recording)
  later = sent[5..].map(frame => Frame { ..frame, counter: frame.counter - 2 + lost })
  extraction = extract(sent[..3] + later, link)
  expect extraction.contents() == [(1, long("a") + long("d"))]
  expect extraction.channels[0].stranded_bytes == 20
  expect extraction.requested() == ["3,3,{2 + lost},missing"]
}

test "a packet is assembled from two stations' frames, and those that both heard come once" {
  file = concat([long("a"), long("b"), long("c")])
  recording = recording_of(file, first: each(0, 0xff_fffd))
  sent = frames_of(recording)
  expect extract(sent[3..] + sent[..2] + sent[..3] + sent[4..], link).contents() == [(1, file)]
}

test "a disputed frame counts as lost" {
  recording = recording_of(concat([long("a"), long("b"), long("c")]))
  sent = frames_of(recording)
  extraction = extract(sent + [Frame { ..sent[3], data: "xxxxxxxxxx" }], link)
  expect extraction.contents() == [(1, long("a") + long("c"))]
  expect extraction.requested() == ["3,3,3,disputed"]
}

test "the idle channel is ignored, whatever it holds" {
  recording = recording_of(long("a"))
  extraction = extract(frames_of(recording).map(frame => Frame { ..frame, channel: 63 }), link)
  expect extraction.contents().is_empty() and extraction.channels.is_empty()
}

test "a packet that's cut at either end shows which frames to request" {
  recording = recording_of(concat([long("a"), long("b"), packet(1, "c".repeat(25))]))
  extraction = extract(frames_of(recording)[1..5], link)
  expect extraction.contents() == [(1, long("b"))]
  expect extraction.requested() == ["3,0,0,before_first", "3,5,7,after_last"]
}

test "a disputed frame at either end is requested just once" {
  recording = recording_of(long("a") + long("b"))
  sent = frames_of(recording)
  rivals = [sent[0], sent[3]].map(frame => Frame { ..frame, data: "xxxxxxxxxx" })
  expect extract(sent + rivals, link).requested() == ["3,0,0,disputed", "3,3,3,disputed"]
}

test "a loss of whole packets, and a malformed packet, each make the result incomplete" {
  recording = recording_of(concat([long("a"), long("b"), long("c")]))
  var sent = frames_of(recording)
  expect not extract(sent[..2] + sent[4..], link).is_complete()

  sent[2] = Frame { ..sent[2], data: "xxxxxxxxxx" }
  extraction = extract(sent, link)
  expect extraction.requested().is_empty() and not extraction.is_complete()
}

// The rest of this file compares the whole path, from packets to frames, through two stations'
// damage and back, with a model. That works from where each packet was put, and reads no header or
// pointer.

table Sender | id: Int {
  camera     | 0
  radar      | 2046
  idle       | 2047
}

type BodySize = Int where 1 <= it <= 40
type DataSize = Int where 1 <= it <= 30
data Sent { sender: Sender, body_size: BodySize, is_on_second_channel: Bool }
type Traffic = List<Sent> where it.size <= 20

// What a station makes of a frame.
type Fate = heard | heard_twice | heard_after_noise | lost | flipped | no_front | no_back

fn record(frame: [u8], fate: Fate, edit rng: random.Rng, edit recording: List<u8>) {
  match fate {
    :heard => recording.extend(frame)
    :heard_twice => recording.extend(frame.repeat(2))
    :heard_after_noise => recording.extend(concat(["...", frames.marker, ".", frame]))
    :lost => {}
    :flipped => {
      recording.extend(frame)
      recording[recording.size - 1 - rng.below(frame.size)] ^= u8(1) << rng.below(8)
    }
    :no_front => recording.extend(frame[frame.size - 3..])
    :no_back => recording.extend(frame[..5])
  }
}

// One channel as it was sent, and which of its frames some station heard.
data ModelChannel { packets: List<(Sender, List<u8>)> = [], is_heard: List<Bool> = [] }

// Each packet's start, and then where the fill starts and ends.
fn ModelChannel.boundaries(self, data_size: Int) -> List<Int> {
  var boundaries: List<Int> = [0], at = 0
  for (_, bytes) in @packets {
    at += bytes.size
    boundaries.push(at)
  }

  boundaries + [@is_heard.size * data_size]
}

fn ModelChannel.heard_all(self, start: Int, end: Int, data_size: Int) -> Bool {
  @is_heard[start / data_size..=(end - 1) / data_size].all(is_heard => is_heard)
}

// The frames to request, as places in the channel, and why.
fn ModelChannel.wanted(self, data_size: Int) -> List<(Int, requests.Reason)> {
  var wanted = List<(Int, requests.Reason)>()
  first = @is_heard.find(true) else return wanted
  last = @is_heard.find_last(true) else return wanted
  boundaries = @boundaries(data_size)
  if not boundaries.has(first * data_size) { wanted.push((first - 1, :before_first)) }
  for place in first..=last {
    if not @is_heard[place] { wanted.push((place, :missing)) }
  }

  // The last packet's size is known if it was heard from its start to the end of its header.
  heard_to = (last + 1) * data_size
  cut = boundaries.find_last_where(start => start <= heard_to) else panic("0 is a boundary")
  start = boundaries[cut]
  if start < heard_to and @heard_all(start, heard_to, data_size) {
    end = if heard_to - start >= 6 { boundaries[cut + 1] } else { start + 7 }
    for place in last + 1..end.ceil_div(data_size) { wanted.push((place, :after_last)) }
  }

  wanted
}

test "extraction agrees with a model, whatever two stations lose" (
  traffic: Traffic,
  data_size: DataSize,
  first: Counter,
  seed: u32,
) {
  agreed = Link { spacecraft: 1, frame_size: data_size + 10 }
  var rng = random.new(seed), channels = [ModelChannel {}, ModelChannel {}]
  var streams = Map<framing.DataChannel, framing.Stream>()
  for sent in traffic {
    channel = Int(sent.is_on_second_channel)
    bytes = packet(sent.sender.id, rng.bytes(sent.body_size))
    streams.get_or_insert(channel, framing.Stream()).add_file(bytes)
    channels[channel].packets.push((sent.sender, bytes))
  }

  trouble = each(0.0, 0.4, 1.0)
  var east = List<u8>(), west = List<u8>()
  signal = framing.build(streams, agreed, first)
  for frame in signal.chunks(agreed.recorded_size()) {
    fates = List.filled_by(2, _ => {
      if rng.chance(trouble) { Fate.all[rng.below(Fate.all.size)] } else { Fate.heard }
    })

    record(frame, fates[0], edit rng, edit east)
    record(frame, fates[1], edit rng, edit west)
    is_heard = fates.any(fate => fate is :heard | :heard_twice | :heard_after_noise)
    channels[frame[5] & 1].is_heard.push(is_heard)
  }

  var files = Map<Int, List<u8>>(), wanted = List<(Int, Int, requests.Reason)>()
  for channel, model in channels {
    boundaries = model.boundaries(data_size)
    for index, (sender, bytes) in model.packets {
      if sender != :idle and model.heard_all(boundaries[index], boundaries[index + 1], data_size) {
        files.get_or_insert(sender.id, []).extend(bytes)
      }
    }

    for (place, reason) in model.wanted(data_size) {
      wanted.push((channel, (first + place).floor_mod(1 << 24), reason))
    }
  }

  good_frames =
    recordings.scan(east, agreed).good_frames + recordings.scan(west, agreed).good_frames
  extraction = extract(good_frames, agreed)
  expect Map.of_pairs(extraction.contents()) == files

  var requested = List<(Int, Int, requests.Reason)>()
  for row in extraction.requests.rows {
    for counter in row.first..=row.last { requested.push((row.channel, counter, row.reason)) }
  }

  expect requested == wanted
  if trouble == 0.0 { expect extraction.is_complete() }
}
