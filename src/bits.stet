// Reads bytes as a series of bits, with each byte's highest first. Every position counts bits.

pub fn byte_at(bytes: [u8], at: Int) -> u8 {
  require 0 <= at <= 8 * bytes.size - 8

  (index, shift) = (at / 8, at % 8)
  if shift == 0 { return bytes[index] }
  (bytes[index] <<% shift) | (bytes[index + 1] >> (8 - shift))
}

pub fn word_at(bytes: [u8], at: Int) -> u32 {
  require 0 <= at <= 8 * bytes.size - 32

  (index, shift) = (at / 8, at % 8)
  if shift == 0 { return bytes.load_be32(index) }
  (bytes.load_be32(index) <<% shift) | u32(bytes[index + 4] >> (8 - shift))
}
