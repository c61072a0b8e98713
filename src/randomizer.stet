// CCSDS's randomizer, which keeps a link from sending long runs of one bit. All that follows a
// marker is XORed with a fixed sequence, so doing that again undoes it.
import ./frames { Link }

// The sequence restarts at each frame, so this is as much as the largest needs.
pub const sequence: [u8; 2048] = generate()

// The register holds the next eight bits, the first of them highest. Its taps are those of
// x^8 + x^7 + x^5 + x^3 + 1.
fn generate() -> [u8; 2048] {
  var bytes = [u8(0); 2048], register: u8 = 0xff
  for edit byte in bytes {
    byte = register
    for _ in 0..8 {
      register = (register <<% 1) | u8((register & 0b1001_0101).count_ones() % 2)
    }
  }

  bytes
}

// What the byte at `offset` in a recorded frame is XORed with. The marker stays as it is.
pub spec fn mask(offset: Int) -> u8 { sequence.get(offset - 4) else 0 }

pub spec fn is_randomized(after: [u8], before: [u8], link: Link) -> Bool {
  after.size == before.size
    and every at, byte in before { after[at] == byte ^ mask(at % link.recorded_size()) }
}

// Randomizes a recording that's whole frames, end to end.
pub fn randomize(edit recording: [u8], link: Link) {
  require recording.size % link.recorded_size() == 0

  claim is_randomized(recording, old recording, link)

  for index in 0..recording.size / link.recorded_size() {
    invariant every at, byte in old recording {
      recording[at]
        == if at < index * link.recorded_size() {
          byte ^ mask(at % link.recorded_size())
        } else {
          byte
        }
    }

    start = index * link.recorded_size() + frames.marker.size
    for offset in 0..link.frame_size { recording[start + offset] ^= sequence[offset] }
  }
}
