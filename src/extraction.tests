import random
import ./frames { Counter, Link }
import ./framing { built, link }
import ./recordings
import ./requests { csv_rows }
import ./samples { packet }

fn frames_of(recording: [u8]) -> List<Frame> { recordings.scan(recording, link).good_frames }

fn Extraction.contents(self) -> List<(Int, List<u8>)> {
  @files.by_instrument.map((instrument, file) => (Int(instrument), file.bytes))
}

// Each of these fills two frames.
fn long(letter: Str) -> List<u8> { packet(1, letter.repeat(14)) }

test "each instrument gets its own packets, and no idle fill" {
  recording = built([(3, concat([packet(1, "a"), packet(2, "b"), packet(2047, "U"), long("c")]))])
  extraction = extract(frames_of(recording), link)
  expect extraction.contents() == [(1, packet(1, "a") + long("c")), (2, packet(2, "b"))]
  expect extraction.channels == [ChannelTally { channel: 3, frame_count: 5, stranded_bytes: 0 }]
  expect extraction.is_complete()
}

// The sizes and the pointers all fit here, so only the counter shows the loss.
test "the halves of two packets aren't joined across a loss" {
  lost = each(2, 256, 65_536)
  recording = built([(3, concat([long("a"), long("b"), long("c"), long("d")]))])
  sent = frames_of(recording)
  later = sent[5..].map(frame => Frame { ..frame, counter: frame.counter - 2 + lost })
  extraction = extract(sent[..3] + later, link)
  expect extraction.contents() == [(1, long("a") + long("d"))]
  expect extraction.channels[0].stranded_bytes == 20
  expect csv_rows(extraction.requests) == ["3,3,{2 + lost},missing"]
}

test "a packet is assembled from two stations' frames, and those that both heard come once" {
  file = concat([long("a"), long("b"), long("c")])
  recording = built([(3, file)], first: each(0, 0xff_fffd))
  sent = frames_of(recording)
  expect extract(sent[3..] + sent[..2] + sent[..3] + sent[4..], link).contents() == [(1, file)]
}

test "a disputed frame counts as lost" {
  recording = built([(3, concat([long("a"), long("b"), long("c")]))])
  sent = frames_of(recording)
  extraction = extract(sent + [Frame { ..sent[3], data: "xxxxxxxxxx" }], link)
  expect extraction.contents() == [(1, long("a") + long("c"))]
  expect csv_rows(extraction.requests) == ["3,3,3,disputed"]
}

test "the idle channel is ignored, whatever it holds" {
  recording = built([(3, long("a"))])
  extraction = extract(frames_of(recording).map(frame => Frame { ..frame, channel: 63 }), link)
  expect extraction.contents().is_empty() and extraction.channels.is_empty()
}

test "a packet that's cut at either end shows which frames to request" {
  recording = built([(3, concat([long("a"), long("b"), packet(1, "c".repeat(25))]))])
  extraction = extract(frames_of(recording)[1..5], link)
  expect extraction.contents() == [(1, long("b"))]
  expect csv_rows(extraction.requests) == ["3,0,0,before_first", "3,5,7,after_last"]
}

test "the rest of a cut packet is requested, even if some of its middle was lost or disputed" {
  recording = built([(3, packet(1, "a".repeat(94)))])
  sent = frames_of(recording)
  expect csv_rows(extract([sent[0], sent[2]], link).requests)
    == ["3,1,1,missing", "3,3,9,after_last"]

  rival = Frame { ..sent[2], data: "xxxxxxxxxx" }
  expect csv_rows(extract(sent[..3] + [rival], link).requests)
    == ["3,2,2,disputed", "3,3,9,after_last"]
}

test "a disputed frame at either end is requested just once" {
  recording = built([(3, long("a") + long("b"))])
  sent = frames_of(recording)
  rivals = [sent[0], sent[3]].map(frame => Frame { ..frame, data: "xxxxxxxxxx" })
  expect csv_rows(extract(sent + rivals, link).requests) == ["3,0,0,disputed", "3,3,3,disputed"]
}

// These lie too far apart to be one pass, but nothing stops a recording from holding them.
test "the requests at the ends don't run around the circle into frames that were heard" {
  narrow = Link { spacecraft: 1, frame_size: 11 }
  idle = Frame { channel: 3, counter: 0, pointer: :idle, data: "U" }
  var heard = List.filled_by(512, index => Frame { ..idle, counter: index * 32_767 })
  heard[0] = Frame { ..idle, pointer: :no_start }

  // The last frames hold the header of a packet that needs 65,536 more.
  header: [u8] = [0, 1, 0xc0, 0, 0xff, 0xff]
  for at in 0..6 {
    pointer: frames.Pointer = if at == 0 { :first_packet(0) } else { :no_start }
    heard.push(Frame { ..idle, counter: 511 * 32_767 + 1 + at, pointer, data: header[at..=at] })
  }

  expect csv_rows(extract(heard, narrow).requests).filter(row => not row.ends_with("missing"))
    == ["3,16777215,16777215,before_first", "3,16743944,16777214,after_last"]
}

test "a loss of whole packets, and a malformed packet, each make the result incomplete" {
  recording = built([(3, concat([long("a"), long("b"), long("c")]))])
  var sent = frames_of(recording)
  expect not extract(sent[..2] + sent[4..], link).is_complete()

  sent[2] = Frame { ..sent[2], data: "xxxxxxxxxx" }
  extraction = extract(sent, link)
  expect csv_rows(extraction.requests).is_empty() and not extraction.is_complete()
}

test "a header of the wrong version in the last frame shows nothing to request" {
  recording = built([(3, long("a") + long("b"))])
  sent = frames_of(recording)
  extraction = extract(sent[..2] + [Frame { ..sent[2], data: "xxxxxxxxxx" }], link)
  expect csv_rows(extraction.requests).is_empty() and not extraction.is_complete()
}

// The rest of this file compares the whole path, from packets to frames, through two stations'
// damage and back, with a model. That works from where each packet was put, and reads no header or
// pointer.

table Sender | id: Int {
  camera     | 0
  radar      | 2046
  idle       | 2047
}

// Small frames often cut a header, and large ones need every bit of their pointers.
type Scale = small | any_size | largest

fn Scale.data_size(self, edit rng: random.Rng) -> Size {
  match self {
    :small => 1 + rng.below(30)
    :any_size => 1 + rng.below(2038)
    :largest => 2038
  }
}

type BodySize = Int where 1 <= it <= 40
data Sent { sender: Sender, body_size: BodySize, is_long: Bool, is_on_second_channel: Bool }
type Traffic = List<Sent> where it.size <= 20

// A long packet takes up to about four frames, however large they are.
fn Sent.body(self, data_size: Size, edit rng: random.Rng) -> List<u8> {
  extra = if @is_long and data_size > 30 { rng.below(4 * data_size) } else { 0 }
  rng.bytes(@body_size + extra)
}

// What a station makes of a frame.
type Fate = heard | heard_twice | heard_after_noise | lost | flipped | no_front | no_back

fn record(frame: [u8], fate: Fate, edit rng: random.Rng, edit recording: List<u8>) {
  match fate {
    :heard => recording.extend(frame)
    :heard_twice => recording.extend(frame.repeat(2))
    :heard_after_noise => recording.extend(concat(["...", frames.marker, ".", frame]))
    :lost => {}
    :flipped => {
      recording.extend(frame)
      recording[recording.size - 1 - rng.below(frame.size)] ^= u8(1) << rng.below(8)
    }
    :no_front => recording.extend(frame[frame.size - 3..])
    :no_back => recording.extend(frame[..5])
  }
}

type Verdict = good | lost | disputed

data Stations { link: Link, trouble: F64, recordings: List<List<u8>> = [[], []] }

fn Stations.receive(edit self, frame: Frame, edit rng: random.Rng) -> Verdict {
  var bytes = List<u8>(), is_heard = false
  @link.write(frame, edit bytes)
  for edit recording in @recordings {
    fate = if rng.chance(@trouble) { Fate.all[rng.below(Fate.all.size)] } else { Fate.heard }
    record(bytes, fate, edit rng, edit recording)
    if fate is :heard | :heard_twice | :heard_after_noise { is_heard = true }
  }

  if not is_heard { return :lost }
  if not rng.chance(@trouble / 8.0) { return :good }

  // One of them also hears a rival, which has the right checksum but other data or another pointer.
  var data = copy frame.data, pointer = frame.pointer
  if rng.chance(0.5) {
    data[rng.below(data.size)] ^= u8(1) << rng.below(8)
  } else {
    pointer = if pointer is :no_start { :idle } else { :no_start }
  }

  @link.write(Frame { ..frame, pointer, data }, edit @recordings[rng.below(2)])
  :disputed
}

// The part of its channel's packets that a frame carried, which is empty for a frame of idle data.
data Slot { from: Int, to: Int, verdict: Verdict }

// One channel as it was sent, and what became of each of its frames.
data ModelChannel { packets: List<(Sender, List<u8>)> = [], slots: List<Slot> = [] }

fn ModelChannel.size(self) -> Int { @slots.last()?.to else 0 }

// Each packet's start, and then where the fill starts and ends.
fn ModelChannel.boundaries(self) -> List<Int> {
  var boundaries: List<Int> = [0], at = 0
  for (_, bytes) in @packets {
    at += bytes.size
    boundaries.push(at)
  }

  boundaries + [@size()]
}

fn ModelChannel.heard_all(self, start: Int, end: Int) -> Bool {
  @slots.all(slot => slot.verdict == :good or slot.to <= start or end <= slot.from)
}

fn ModelChannel.tally(self, channel: Channel) -> ChannelTally {
  good = @slots.filter(slot => slot.verdict == :good)
  var stranded_bytes = good.sum(slot => slot.to - slot.from)
  boundaries = @boundaries()
  for index in 1..boundaries.size {
    (start, end) = (boundaries[index - 1], boundaries[index])
    if @heard_all(start, end) { stranded_bytes -= end - start }
  }

  ChannelTally { channel, frame_count: good.size, stranded_bytes }
}

// The frames to request, as places in the channel, and why.
fn ModelChannel.wanted(self, data_size: Int) -> List<(Int, requests.Reason)> {
  var wanted = List<(Int, requests.Reason)>()
  first = @slots.find_where(slot => slot.verdict != :lost) else return wanted
  last = @slots.find_last_where(slot => slot.verdict != :lost) else return wanted
  boundaries = @boundaries()

  // Frames of idle data don't show whether a packet was under way.
  if @slots[first..].first_where(slot => slot.verdict != :good or slot.from < slot.to) is some(slot)
      and slot.verdict == :good
      and not boundaries.has(slot.from) {
    wanted.push((first - 1, :before_first))
  }

  for place in first..=last {
    match @slots[place].verdict {
      :good => {}
      :lost => wanted.push((place, :missing))
      :disputed => wanted.push((place, :disputed))
    }
  }

  for step in 1..=@frames_known_after(last, data_size) { wanted.push((last + step, :after_last)) }
  wanted
}

// The most frames that any packet shows to follow the one at `last`.
fn ModelChannel.frames_known_after(self, last: Size, data_size: Int) -> Int {
  var most = 0
  boundaries = @boundaries()
  for index in 1..boundaries.size {
    start = boundaries[index - 1]
    place = @slots.find_where(slot => slot.from <= start < slot.to) else continue
    if @slots[place].verdict != :good { continue }

    // A frame that isn't good may have been full of this packet, even if it was really idle.
    var room = @slots[place].to - start
    for slot in @slots[place + 1..=last] {
      room += if slot.verdict == :good { slot.to - slot.from } else { data_size }
    }

    known_size = if @heard_all(start, start + 6) { boundaries[index] - start } else { 7 }
    most = max(most, (known_size - room).ceil_div(data_size))
  }

  most
}

// The two channels that carry packets.
const data_channels: List<framing.DataChannel> = [0, 62]

// Sends the frames on to the stations, and notes what becomes of them. `build` makes no frames of
// idle data and none on channel 63, so they're mixed in here, with packets as their bait.
fn transmit(
  sent: [Frame],
  first: Counter,
  edit stations: Stations,
  edit channels: List<ModelChannel>,
  edit rng: random.Rng,
) {
  idle_chance = each(0.0, 0.2)
  data_size = stations.link.data_size()
  bait = packet(Sender.camera.id, "b").repeat(data_size.ceil_div(7))
  for frame in sent {
    edit model = channels[Int(frame.channel != data_channels[0])]
    var turn: List<Frame> = [frame]
    if rng.chance(idle_chance) {
      turn.insert(rng.below(2), Frame { ..frame, pointer: :idle, data: bait[..data_size] })
    }

    var idle_count = model.slots.count(slot => slot.from == slot.to)
    for next in turn {
      is_idle = next.pointer is :idle
      counter = if is_idle { first + model.slots.size } else { next.counter + idle_count }
      verdict = stations.receive(Frame { ..next, counter: counter % (1 << 24) }, edit rng)
      from = model.size()
      model.slots.push(Slot { from, to: if is_idle { from } else { from + data_size }, verdict })
      if is_idle { idle_count += 1 }
    }

    if rng.chance(idle_chance) {
      idle = Frame { ..frame, channel: 63, pointer: :first_packet(0), data: bait[..data_size] }
      _ = stations.receive(idle, edit rng)
    }
  }
}

test "extraction agrees with a model, whatever two stations lose" (
  traffic: Traffic,
  scale: Scale,
  first: Counter,
  seed: u32,
) {
  var rng = random.new(seed), channels: List<ModelChannel> = [ModelChannel {}, ModelChannel {}]
  data_size = scale.data_size(edit rng)
  agreed = Link { spacecraft: 1, frame_size: data_size + 10 }
  var streams = Map<framing.DataChannel, framing.Stream>()
  for sent in traffic {
    index = Int(sent.is_on_second_channel)
    bytes = packet(sent.sender.id, sent.body(data_size, edit rng))
    streams.get_or_insert(data_channels[index], framing.Stream()).add_file(bytes)
    channels[index].packets.push((sent.sender, bytes))
  }

  var stations = Stations { link: agreed, trouble: each(0.0, 0.4, 1.0) }
  signal = framing.build(streams, agreed, first)
  scan = recordings.scan(signal, agreed)
  expect scan.skipped_bytes == 0
  transmit(scan.good_frames, first, edit stations, edit channels, edit rng)

  var files = Map<Int, List<u8>>(), wanted = List<(Int, Int, requests.Reason)>()
  var tallies = List<ChannelTally>()
  for index, model in channels {
    boundaries = model.boundaries()
    for place, (sender, bytes) in model.packets {
      if sender != :idle and model.heard_all(boundaries[place], boundaries[place + 1]) {
        files.get_or_insert(sender.id, []).extend(bytes)
      }
    }

    for (place, reason) in model.wanted(data_size) {
      expect 0 <= place < model.slots.size  // The probe is only asked for frames that it sent.
      wanted.push((data_channels[index], (first + place).floor_mod(1 << 24), reason))
    }

    if model.slots.any(slot => slot.verdict != :lost) {
      tallies.push(model.tally(data_channels[index]))
    }
  }

  good_frames = recordings.scan(stations.recordings[0], agreed).good_frames
    + recordings.scan(stations.recordings[1], agreed).good_frames
  extraction = extract(good_frames, agreed)
  expect Map.of_pairs(extraction.contents()) == files
  expect extraction.channels == tallies

  var requested = List<(Int, Int, requests.Reason)>()
  for row in extraction.requests.rows {
    for counter in row.first..=row.last { requested.push((row.channel, counter, row.reason)) }
  }

  expect requested == wanted
  expect extraction.is_complete()
    == (wanted.is_empty() and tallies.all(tally => tally.stranded_bytes == 0))
  if stations.trouble == 0.0 { expect extraction.is_complete() }
}
