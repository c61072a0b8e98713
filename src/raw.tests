import random
import ./extraction
import ./frames { Frame }
import ./framing { built, link }
import ./recordings
import ./samples { bits_of, bytes_of, inverted, packet, randomized }

// Each frame takes 192 bits.
fn sent(counter: frames.Counter) -> List<Bool> {
  var bytes = List<u8>()
  link.write(Frame { channel: 0, counter, pointer: :no_start, data: "0123456789" }, edit bytes)
  bits_of(bytes)
}

fn zeros(count: Size) -> List<Bool> { List.filled(count, false) }

fn with_wrong_bits(take heard: List<Bool>, places: [Int]) -> List<Bool> {
  for at in places { heard[at] = not heard[at] }
  heard
}

// Returns the counters of the good frames, and how many bits were skipped.
fn found_in(heard: [Bool], agreed: Link = link) -> (List<Int>, Int) {
  restored = restore(bytes_of(heard), agreed)
  good_frames = recordings.scan(restored.recording, agreed).good_frames
  (good_frames.map(frame => Int(frame.counter)), restored.tally.skipped_bits)
}

test "a frame is restored from any bit, either way up, randomized or not" {
  (lead, is_inverted, is_randomized) = (each(0..17), each(false, true), each(false, true))
  wrong = each(0..4)
  var heard = with_wrong_bits(sent(7), [31, 0, 13][..wrong])
  if is_randomized { heard = randomized(heard) }
  if is_inverted { heard = inverted(heard) }

  expect restore(bytes_of(zeros(lead) + heard), link) == Restored {
    recording: bytes_of(sent(7)),
    tally: Tally {
      good: 1,
      inverted: Int(is_inverted),
      randomized: Int(is_randomized),
      damaged_markers: Int(wrong > 0),
      skipped_bits: lead.round_up(8),
    },
  }
}

test "a marker with four wrong bits isn't one" {
  heard = with_wrong_bits(sent(7), [0, 13, 20, 31])
  expect found_in(heard) == ([], 192) and found_in(inverted(heard)) == ([], 192)
}

test "nothing after the marker is repaired" {
  for at in 32..192 {
    expect found_in(with_wrong_bits(sent(7), [at])) == ([], 192)
    expect found_in(with_wrong_bits(randomized(sent(7)), [at])) == ([], 192)
  }
}

test "only the marker says which way up a frame is" {
  heard = each(sent(7), randomized(sent(7)))
  expect found_in(heard[..32] + inverted(heard[32..])) == ([], 192)
  expect found_in(inverted(heard[..32]) + heard[32..]) == ([], 192)
}

// The first counter whose frame ends with the same bits that a marker begins with.
fn counter_ending_like_marker(count: Size) -> frames.Counter {
  var counter = 0
  while sent(counter)[192 - count..] != sent(counter)[..count] { counter += 1 }
  counter
}

test "a frame has to lie whole in its recording" {
  expect found_in([]) == ([], 0)

  // Zeros would make up for the bits that are missing here.
  heard = sent(counter_ending_like_marker(1))
  expect found_in(zeros(1) + heard[..191]) == ([], 192)
  expect found_in(heard[1..]) == ([], 192)
}

test "a frame that borrows its last bits from the next marker doesn't hide the next frame" {
  lost = each(1, 2, 8)
  counter = counter_ending_like_marker(lost)
  heard = zeros(lost) + sent(counter)[..192 - lost] + sent(counter + 1)
  expect found_in(heard) == ([counter, counter + 1], lost)
  expect found_in(inverted(heard)) == ([counter, counter + 1], lost)
}

test "data that looks like a good frame is only data, however the next frame is heard" {
  wide = Link { spacecraft: 1, frame_size: 40 }
  var first = List<u8>(), second = List<u8>(), lookalike = List<u8>()
  data = concat(["..", frames.marker, [0x40, 0x40, 0, 0, 9, 0, 0, 0], ".".repeat(16)])
  wide.write(Frame { channel: 0, counter: 1, pointer: :no_start, data }, edit first)
  next = Frame { channel: 0, counter: 2, pointer: :no_start, data: ".".repeat(30) }

  // The lookalike begins in the first frame's data, and its checksum begins the second's.
  var mask = with_wrong_bits(zeros(8 * 44), [3, 4, 30][..each(0, 3)])
  if each(false, true) { mask = randomized(mask) }
  if each(false, true) { mask = inverted(mask) }
  wide.write(next, edit second)
  covered = first[26..] + masked(second, bytes_of(mask))[..12]
  wide.write(Frame { ..next, counter: 9, pointer: :first_packet(0), data: covered }, edit lookalike)
  next_data = masked(lookalike[42..], bytes_of(mask)[12..]) + next.data[2..]
  second.clear()
  wide.write(Frame { ..next, data: next_data }, edit second)

  recording = first + masked(second, bytes_of(mask))
  expect wide.read(recording[14..])?.counter == 9
  lead = each(0, 3)
  expect found_in(zeros(lead) + bits_of(recording), wide) == ([1, 2], lead.round_up(8))
}

fn masked(bytes: [u8], mask: [u8]) -> List<u8> {
  List.filled_by(bytes.size, at => bytes[at] ^ mask[at])
}

test "the summary has every count" {
  expect Tally { good: 1, skipped_bits: 1 }.summary()
    == "1 good frame (0 inverted, 0 randomized, 0 with a damaged marker), 1 bit skipped"
  expect Tally { good: 4000, inverted: 1000, randomized: 2000, damaged_markers: 3000 }.summary()
    == "4,000 good frames (1,000 inverted, 2,000 randomized, 3,000 with a damaged marker), "
      + "0 bits skipped"
}

// What a receiver's clock or lock can do at a bit.
type Fault = gains_zero | gains_one | loses | flips

fn Fault.strike(self, heard: [Bool], at: Size) -> List<Bool> {
  heard[..at] + match self {
    :gains_zero => [false] + heard[at..]
    :gains_one => [true] + heard[at..]
    :loses => copy heard[at + 1..]
    :flips => inverted(heard[at..])
  }
}

// Returns instrument 1's file and requests.csv.
fn results_of(clean: [u8]) -> (List<u8>, Text) {
  results = extraction.extract(recordings.scan(clean, link).good_frames, link)
  (results.files.by_instrument[1].bytes, results.requests.csv())
}

test "a slip or a flip at any bit of a frame costs no other, and no packet crosses it" {
  // Each packet fills two frames, and the fault is in the second packet's last.
  packets = ["a", "b", "c"].map(letter => packet(1, letter.repeat(14)))
  var recording = built([(0, packets.join([]))])
  if each(false, true) { randomizer.randomize(edit recording, link) }
  heard = bits_of(recording)

  header = "channel,first,last,reason\n"
  fault = each(Fault.all)
  for at in 3 * 192..4 * 192 {
    struck = fault.strike(heard, at)

    // A fault at the frame's very edge may leave it whole.
    is_whole = [-1, 0, 1].any(shift => modeled_at(struck, 3 * 192 + shift, link) is not none)
    if 3 * 192 + 32 <= at < 4 * 192 - 16 { expect not is_whole }
    expect results_of(restore(bytes_of(struck), link).recording)
      == if is_whole {
        (packets.join([]), header)
      } else {
        (packets[0] + packets[2], header + "0,3,3,missing\n")
      }
  }
}

// The rest of this file compares `restore` with a model, which tries every way at every bit.

const marker_as_sent = bits_of([0x1a, 0xcf, 0xfc, 0x1d])

// Returns the frame that begins here as it was sent, and how it was heard.
fn modeled_at(heard: [Bool], start: Size, agreed: Link) -> (List<u8>, Way)? {
  end = start + 32 + 8 * agreed.frame_size
  if end > heard.size { return none }
  for is_inverted in [false, true] {
    var wrong = 0
    for at, bit in marker_as_sent { wrong += Int((heard[start + at] != is_inverted) != bit) }
    if wrong > 3 { continue }

    upright = if is_inverted { inverted(heard[start..end]) } else { copy heard[start..end] }
    for is_randomized in [false, true] {
      plain = if is_randomized { randomized(upright) } else { upright }
      bytes = bytes_of(marker_as_sent + plain[32..])
      if agreed.read(bytes) is not none {
        return (bytes, Way { is_inverted, is_randomized, has_damaged_marker: wrong > 0 })
      }
    }
  }

  none
}

fn modeled(heard: [Bool], agreed: Link) -> Restored {
  var recording = List<u8>(), ways = List<Way>(), is_skipped = List.filled(heard.size, true)
  for start in 0..heard.size {
    (bytes, way) = modeled_at(heard, start, agreed) else continue
    recording.extend(bytes)
    ways.push(way)
    is_skipped[start..start + 8 * bytes.size].fill(false)
  }

  tally = Tally {
    good: ways.size,
    inverted: ways.count(way => way.is_inverted),
    randomized: ways.count(way => way.is_randomized),
    damaged_markers: ways.count(way => way.has_damaged_marker),
    skipped_bits: is_skipped.count(each => each),
  }

  Restored { recording, tally }
}

type WrongBits = Int where 0 <= it <= 4

// What the receiver makes of one frame.
data Reception {
  is_inverted: Bool,
  is_randomized: Bool,
  wrong_bits: WrongBits,
  follows_noise: Bool,
  fault: Fault?,
}

type Pass = List<Reception> where it.size <= 8

fn Reception.hear(self, frame: [u8], edit rng: random.Rng) -> List<Bool> {
  var places = List.filled_by(32, at => at)
  rng.shuffle(edit places)
  var heard = with_wrong_bits(bits_of(frame), places[..@wrong_bits])
  if @is_randomized { heard = randomized(heard) }
  if @is_inverted { heard = inverted(heard) }
  if @fault is some(fault) {
    // The edges are where frames come to overlap.
    at = [rng.below(heard.size), rng.below(32), heard.size - 1 - rng.below(4)][rng.below(3)]
    heard = fault.strike(heard, at)
  }

  noise = List.filled_by(if @follows_noise { rng.below(100) } else { 0 }, _ => rng.chance(0.5))
  noise + heard
}

test "restoring agrees with a model, and finds each frame that was spared" (pass: Pass, seed: u32) {
  var rng = random.new(seed), heard = List<Bool>(), spared = List<List<u8>>()
  frame_size = if rng.chance(0.9) { 11 + rng.below(30) } else { [256, 1115, 2048][rng.below(3)] }
  agreed = Link { spacecraft: rng.below(256), frame_size }
  for counter, reception in pass {
    var bytes = List<u8>()
    data = rng.bytes(agreed.data_size())
    agreed.write(Frame { channel: rng.below(64), counter, pointer: :no_start, data }, edit bytes)
    heard.extend(reception.hear(bytes, edit rng))
    if reception.fault is none and reception.wrong_bits <= 3 { spared.push(bytes) }
  }

  raw = bytes_of(heard)
  restored = restore(raw, agreed)
  expect restored == modeled(bits_of(raw), agreed)
  for bytes in spared { expect restored.recording.contains(bytes) }
}
