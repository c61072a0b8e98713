// Why shifting whole bytes reads the same bits as taking them one at a time.
part of bits

spec fn item(bytes: [u8], index: Int) -> u8 { bytes.get(index) else 0 }

// The byte that begins `shift` bits into `high`, and runs on into `low`.
spec fn across(high: u8, low: u8, shift: Int) -> u8 {
  if 0 < shift < 8 { (high <<% shift) | (low >> (8 - shift)) } else { high }
}

proof fn straddles(bytes: [u8], index: Int, shift: Int) {
  require 0 <= index, 0 <= shift < 8

  claim byte(bytes, 8 * index + shift) == across(item(bytes, index), item(bytes, index + 1), shift)
}

proof fn word_straddles(bytes: [u8], index: Int, shift: Int) {
  require 0 <= index, 0 <= shift < 8

  claim word(bytes, 8 * index + shift) == word_across(
    joined(
      item(bytes, index),
      item(bytes, index + 1),
      item(bytes, index + 2),
      item(bytes, index + 3),
    ),
    item(bytes, index + 4),
    shift,
  )

  straddles(bytes, index, shift)
  straddles(bytes, index + 1, shift)
  straddles(bytes, index + 2, shift)
  straddles(bytes, index + 3, shift)
  joins_across(
    item(bytes, index),
    item(bytes, index + 1),
    item(bytes, index + 2),
    item(bytes, index + 3),
    item(bytes, index + 4),
    shift,
  )
}

spec fn word_across(high: u32, low: u8, shift: Int) -> u32 {
  if 0 < shift < 8 { (high <<% shift) | u32(low >> (8 - shift)) } else { high }
}

proof fn joins_across(a: u8, b: u8, c: u8, d: u8, e: u8, shift: Int) {
  claim joined(across(a, b, shift), across(b, c, shift), across(c, d, shift), across(d, e, shift))
    == word_across(joined(a, b, c, d), e, shift) by bits
}

proof fn byte_moves_on(bytes: [u8], at: Int) {
  claim byte(bytes, at + 1) == across(byte(bytes, at), byte(bytes, at + 8), 1)
}

// A word's last bits are the first of one that begins a little later.
pub proof fn words_overlap(bytes: [u8], at: Int, distance: Int) {
  require 0 <= distance < 32
  decreases distance

  claim (word(bytes, at) <<% distance) >> distance == word(bytes, at + distance) >> distance

  if distance > 0 {
    last = at + distance - 1
    words_overlap(bytes, at, distance - 1)

    // Each of the word's bytes moves on by a bit, and so the word does.
    byte_moves_on(bytes, last)
    byte_moves_on(bytes, last + 8)
    byte_moves_on(bytes, last + 16)
    byte_moves_on(bytes, last + 24)
    joins_across(
      byte(bytes, last),
      byte(bytes, last + 8),
      byte(bytes, last + 16),
      byte(bytes, last + 24),
      byte(bytes, last + 32),
      1,
    )
    overlap_moves_on(word(bytes, at), word(bytes, last), byte(bytes, last + 32), distance)
  }
}

proof fn overlap_moves_on(first: u32, last: u32, next: u8, distance: Int) {
  require 0 < distance < 32
    and (first <<% (distance - 1)) >> (distance - 1) == last >> (distance - 1)

  claim (first <<% distance) >> distance == word_across(last, next, 1) >> distance by {
    cases distance
  }
}

pub proof fn aligned_byte(bytes: [u8], index: Int) {
  require 0 <= index < bytes.size

  claim byte(bytes, 8 * index) == bytes[index]

  straddles(bytes, index, 0)
}

pub proof fn aligned_word(bytes: [u8], index: Int) {
  require 0 <= index <= bytes.size - 4

  claim word(bytes, 8 * index)
    == joined(bytes[index], bytes[index + 1], bytes[index + 2], bytes[index + 3])
}
