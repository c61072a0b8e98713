// Sample data for the tests, written from the formats' descriptions and not with the code.
import codec

pub fn from_hex(parts: [Text]) -> List<u8> { codec.from_hex(parts.join("")) else panic("it's hex") }

pub fn packet(instrument: Int, body: [u8]) -> List<u8> {
  var bytes = List<u8>()
  bytes.put_be16(u16(instrument))
  bytes.put_be16(0xc000)
  bytes.put_be16(u16(body.size - 1))
  bytes.extend(body)
  bytes
}

// At --frame-size 20, the packets begin in frames 0, 0, 3 and 4, and fill five frames exactly.
pub fn camera() -> List<u8> {
  concat([packet(42, "a"), packet(42, "b".repeat(20)), packet(42, "c"), packet(42, "dddd")])
}

pub fn magnetometer() -> List<u8> { packet(7, "north") + packet(7, "south") }

// Four packets of instrument 42, each with nine bytes of data. Their sequence flags and counts
// vary.
pub fn pictures() -> List<u8> {
  from_hex([
    "002a4008000860435263386575506b",
    "002a005900084d3c523c437451715e",
    "002a40360008633b733b5e60545f4d",
    "002a40120008594434515c343e6574",
  ])
}

// Each byte's highest bit comes first.
pub fn bits_of(bytes: [u8]) -> List<Bool> {
  List.filled_by(8 * bytes.size, at => ((bytes[at / 8] >> (7 - at % 8)) & 1) == 1)
}

// CCSDS's pseudo-random sequence, by its polynomial x^8 + x^7 + x^5 + x^3 + 1.
pub fn sequence_bits(count: Size) -> List<Bool> {
  var bits = List.filled(8, true)
  for at in 0..count - 8 {
    bits.push([7, 5, 3, 0].count(power => bits[at + power]) % 2 == 1)
  }

  bits
}

// Zeros complete the last byte.
pub fn bytes_of(bits: [Bool]) -> List<u8> {
  var bytes = List.filled(bits.size.ceil_div(8), u8(0))
  for at, bit in bits {
    if bit { bytes[at / 8] |= u8(0x80) >> (at % 8) }
  }

  bytes
}

pub fn inverted(bits: [Bool]) -> List<Bool> { bits.map(bit => not bit) }

// Takes one frame, with its marker.
pub fn randomized(bits: [Bool]) -> List<Bool> {
  sequence = sequence_bits(bits.size - 32)
  List.filled_by(bits.size, at => if at < 32 { bits[at] } else { bits[at] != sequence[at - 32] })
}
