// Turns a raw recording into a clean one. A receiver writes bits, so a frame may begin at any of
// them, be inverted or randomized, and have a few wrong bits in its marker. Every position here
// counts bits.
import ./bits
import ./frames { Link }
import ./randomizer

const marker_bits = 32
const max_wrong_bits = 3
const upright_marker = frames.marker.load_be32(0)

// How a frame was heard.
data Way { is_inverted: Bool, is_randomized: Bool, has_damaged_marker: Bool }

pub data Tally {
  good: Size = 0,
  inverted: Size = 0,
  randomized: Size = 0,
  damaged_markers: Size = 0,
  skipped_bits: Size = 0,  // the bits that are in no good frame
}

pub data Restored {
  recording: List<u8>,  // the good frames, end to end, as `build` writes them
  tally: Tally,
}

fn frame_bits(link: Link) -> Size { 8 * link.recorded_size() }

// Returns how many of the bits from `at` on differ from an upright marker's.
fn marker_distance(raw: [u8], at: Int) -> Int {
  require 0 <= at <= 8 * raw.size - marker_bits

  (bits.word_at(raw, at) ^ upright_marker).count_ones()
}

// Whether a marker begins here, either way up.
fn has_marker_at(raw: [u8], at: Size) -> Bool {
  if at > 8 * raw.size - marker_bits { return false }
  distance = marker_distance(raw, at)
  distance <= max_wrong_bits or distance >= marker_bits - max_wrong_bits
}

// Returns the next marker that has room for a frame after it.
fn find_marker(raw: [u8], from: Size, link: Link) -> Size? {
  for at in from..8 * raw.size - frame_bits(link) + 1 {
    if has_marker_at(raw, at) { return at }
  }

  none
}

// Returns how the frame with this marker was heard, or none if it has another version either way.
fn way_at(raw: [u8], start: Size) -> Way? {
  require start + marker_bits + 8 <= 8 * raw.size

  distance = marker_distance(raw, start)
  is_inverted = distance > max_wrong_bits
  first_byte = bits.byte_at(raw, start + marker_bits)

  // The version is 01, and the randomizer's sequence begins with 11.
  is_randomized = match (if is_inverted { ~first_byte } else { first_byte }) >> 6 {
    0b01 => false
    0b10 => true
    else => return none
  }

  Way { is_inverted, is_randomized, has_damaged_marker: 0 < distance < marker_bits }
}

// Returns a sound marker and the frame's bytes, upright and not randomized.
fn restore_frame(raw: [u8], start: Size, way: Way, link: Link) -> List<u8> {
  require start + frame_bits(link) <= 8 * raw.size

  frames.marker + List.filled_by(link.frame_size, offset => {
    heard = bits.byte_at(raw, start + marker_bits + 8 * offset)
    upright = if way.is_inverted { ~heard } else { heard }
    if way.is_randomized { upright ^ randomizer.sequence[offset] } else { upright }
  })
}

pub fn restore(raw: [u8], link: Link) -> Restored {
  var recording = List<u8>(), tally = Tally {}
  var at: Size = 0, last_end: Size = 0
  while find_marker(raw, at, link) is some(start) {
    at = start + 1
    way = way_at(raw, start) else continue
    bytes = restore_frame(raw, start, way, link)
    frame = link.read(bytes) else continue
    link.write(frame, edit recording)
    tally.add(way)
    if start > last_end { tally.skipped_bits += start - last_end }
    last_end = start + frame_bits(link)

    // While frame follows frame, a marker in the data mustn't be taken for a real one. Otherwise
    // search this frame too. If a slip took its last bit, or one early in the next marker, then the
    // next frame begins inside it.
    if has_marker_at(raw, last_end) { at = last_end }
  }

  tally.skipped_bits += 8 * raw.size - last_end
  Restored { recording, tally }
}

fn Tally.add(edit self, way: Way) {
  @good += 1
  @inverted += Int(way.is_inverted)
  @randomized += Int(way.is_randomized)
  @damaged_markers += Int(way.has_damaged_marker)
}

pub fn Tally.summary(self) -> Text {
  "{@good.with_noun("good frame", "good frames")} ({@inverted.with_commas()} inverted, "
    + "{@randomized.with_commas()} randomized, "
    + "{@damaged_markers.with_commas()} with a damaged marker), "
    + "{@skipped_bits.with_noun("bit", "bits")} skipped"
}
