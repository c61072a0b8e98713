// CCSDS's randomizer, which keeps a link from sending long runs of one bit. All that follows a
// marker is XORed with a fixed sequence, so doing that again undoes it.
import ./frames { Link }

// The sequence restarts at each frame, so this is as much as the largest needs.
pub const sequence: [u8; 2048] = generate()

// The register holds the next eight bits, the first of them highest. Its taps are those of
// x^8 + x^7 + x^5 + x^3 + 1.
fn generate() -> [u8; 2048] {
  var bytes = [u8(0); 2048], register: u8 = 0xff
  for edit byte in bytes {
    byte = register
    for _ in 0..8 {
      register = (register <<% 1) | u8((register & 0b1001_0101).count_ones() % 2)
    }
  }

  bytes
}

// Randomizes a recording that's whole frames, end to end. The markers stay as they are.
pub fn randomize(edit recording: [u8], link: Link) {
  for index in 0..recording.size / link.recorded_size() {
    start = index * link.recorded_size() + frames.marker.size
    for offset in 0..link.frame_size { recording[start + offset] ^= sequence[offset] }
  }
}
