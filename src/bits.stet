// Reads bytes as a series of bits, with each byte's highest first. Every position counts bits.
part proofs/bits

pub spec fn bit(bytes: [u8], at: Int) -> u8 {
  if 0 <= at < 8 * bytes.size { (bytes[at / 8] >> (7 - at % 8)) & 1 } else { 0 }
}

// The 8 bits that begin at `at`.
pub spec fn byte(bytes: [u8], at: Int) -> u8 {
  opaque
  (bit(bytes, at) <<% 7)
    | (bit(bytes, at + 1) <<% 6)
    | (bit(bytes, at + 2) <<% 5)
    | (bit(bytes, at + 3) <<% 4)
    | (bit(bytes, at + 4) <<% 3)
    | (bit(bytes, at + 5) <<% 2)
    | (bit(bytes, at + 6) <<% 1)
    | bit(bytes, at + 7)
}

// The 32 bits that begin at `at`.
pub spec fn word(bytes: [u8], at: Int) -> u32 {
  opaque
  joined(byte(bytes, at), byte(bytes, at + 8), byte(bytes, at + 16), byte(bytes, at + 24))
}

spec fn joined(a: u8, b: u8, c: u8, d: u8) -> u32 {
  (u32(a) <<% 24) | (u32(b) <<% 16) | (u32(c) <<% 8) | u32(d)
}

pub fn byte_at(bytes: [u8], at: Int) -> u8 {
  require 0 <= at <= 8 * bytes.size - 8

  claim result == byte(bytes, at)

  (index, shift) = (at / 8, at % 8)
  proof straddles(bytes, index, shift)
  if shift == 0 { return bytes[index] }
  (bytes[index] <<% shift) | (bytes[index + 1] >> (8 - shift))
}

pub fn word_at(bytes: [u8], at: Int) -> u32 {
  require 0 <= at <= 8 * bytes.size - 32

  claim result == word(bytes, at)

  (index, shift) = (at / 8, at % 8)
  proof word_straddles(bytes, index, shift)
  if shift == 0 { return bytes.load_be32(index) }
  (bytes.load_be32(index) <<% shift) | u32(bytes[index + 4] >> (8 - shift))
}
