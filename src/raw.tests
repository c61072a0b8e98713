import ./frames { Frame }
import ./recordings
import ./samples { bits_of, bytes_of, inverted, randomized }

// Each frame takes 192 bits.
const link = Link { spacecraft: 1, frame_size: 20 }

fn sent(counter: frames.Counter) -> List<Bool> {
  var bytes = List<u8>()
  link.write(Frame { channel: 0, counter, pointer: :no_start, data: "0123456789" }, edit bytes)
  bits_of(bytes)
}

fn zeros(count: Size) -> List<Bool> { List.filled(count, false) }

fn with_wrong_bits(take heard: List<Bool>, places: [Int]) -> List<Bool> {
  for at in places { heard[at] = not heard[at] }
  heard
}

// Returns the counters of the good frames, and how many bits were skipped.
fn found_in(heard: [Bool], agreed: Link = link) -> (List<Int>, Int) {
  restored = restore(bytes_of(heard), agreed)
  good_frames = recordings.scan(restored.recording, agreed).good_frames
  (good_frames.map(frame => Int(frame.counter)), restored.tally.skipped_bits)
}

test "a frame is restored from any bit, either way up, randomized or not" {
  (lead, is_inverted, is_randomized) = (each(0..17), each(false, true), each(false, true))
  wrong = each(0..4)
  var heard = with_wrong_bits(sent(7), [31, 0, 13][..wrong])
  if is_randomized { heard = randomized(heard) }
  if is_inverted { heard = inverted(heard) }

  expect restore(bytes_of(zeros(lead) + heard), link) == Restored {
    recording: bytes_of(sent(7)),
    tally: Tally {
      good: 1,
      inverted: Int(is_inverted),
      randomized: Int(is_randomized),
      damaged_markers: Int(wrong > 0),
      skipped_bits: lead.round_up(8),
    },
  }
}

test "a marker with four wrong bits isn't one" {
  heard = with_wrong_bits(sent(7), [0, 13, 20, 31])
  expect found_in(heard) == ([], 192) and found_in(inverted(heard)) == ([], 192)
}

test "nothing after the marker is repaired" {
  for at in 32..192 {
    expect found_in(with_wrong_bits(sent(7), [at])) == ([], 192)
    expect found_in(with_wrong_bits(randomized(sent(7)), [at])) == ([], 192)
  }
}

test "only the marker says which way up a frame is" {
  heard = each(sent(7), randomized(sent(7)))
  expect found_in(heard[..32] + inverted(heard[32..])) == ([], 192)
  expect found_in(inverted(heard[..32]) + heard[32..]) == ([], 192)
}

// The first counter whose frame ends with the same bits that a marker begins with.
fn counter_ending_like_marker(count: Size) -> frames.Counter {
  var counter = 0
  while sent(counter)[192 - count..] != sent(counter)[..count] { counter += 1 }
  counter
}

test "a frame has to lie whole in its recording" {
  expect found_in([]) == ([], 0)

  // Zeros would make up for the bits that are missing here.
  heard = sent(counter_ending_like_marker(1))
  expect found_in(zeros(1) + heard[..191]) == ([], 192)
  expect found_in(heard[1..]) == ([], 192)
}

test "a frame that borrows its last bits from the next marker doesn't hide the next frame" {
  lost = each(1, 2, 8)
  counter = counter_ending_like_marker(lost)
  heard = zeros(lost) + sent(counter)[..192 - lost] + sent(counter + 1)
  expect found_in(heard) == ([counter, counter + 1], lost)
  expect found_in(inverted(heard)) == ([counter, counter + 1], lost)
}

test "data that looks like a good frame is only data, however the next frame is heard" {
  wide = Link { spacecraft: 1, frame_size: 40 }
  var first = List<u8>(), second = List<u8>(), lookalike = List<u8>()
  data = concat(["..", frames.marker, [0x40, 0x40, 0, 0, 9, 0, 0, 0], ".".repeat(16)])
  wide.write(Frame { channel: 0, counter: 1, pointer: :no_start, data }, edit first)
  next = Frame { channel: 0, counter: 2, pointer: :no_start, data: ".".repeat(30) }

  // The lookalike begins in the first frame's data, and its checksum begins the second's.
  var mask = with_wrong_bits(zeros(8 * 44), [3, 4, 30][..each(0, 3)])
  if each(false, true) { mask = randomized(mask) }
  if each(false, true) { mask = inverted(mask) }
  wide.write(next, edit second)
  covered = first[26..] + masked(second, bytes_of(mask))[..12]
  wide.write(Frame { ..next, counter: 9, pointer: :first_packet(0), data: covered }, edit lookalike)
  next_data = masked(lookalike[42..], bytes_of(mask)[12..]) + next.data[2..]
  second.clear()
  wide.write(Frame { ..next, data: next_data }, edit second)

  recording = first + masked(second, bytes_of(mask))
  expect wide.read(recording[14..])?.counter == 9
  lead = each(0, 3)
  expect found_in(zeros(lead) + bits_of(recording), wide) == ([1, 2], lead.round_up(8))
}

fn masked(bytes: [u8], mask: [u8]) -> List<u8> {
  List.filled_by(bytes.size, at => bytes[at] ^ mask[at])
}

test "the summary has every count" {
  expect Tally { good: 1, skipped_bits: 1 }.summary()
    == "1 good frame (0 inverted, 0 randomized, 0 with a damaged marker), 1 bit skipped"
  expect Tally { good: 4000, inverted: 1000, randomized: 2000, damaged_markers: 3000 }.summary()
    == "4,000 good frames (1,000 inverted, 2,000 randomized, 3,000 with a damaged marker), "
      + "0 bits skipped"
}
