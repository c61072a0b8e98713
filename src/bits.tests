import ./samples { bits_of }

test "a byte or a word can be read at any bit, up to the very end" (bytes: [u8; 6]) {
  for at in 0..=40 {
    expect bits_of([byte_at(bytes, at)]) == bits_of(bytes)[at..at + 8]
  }

  for at in 0..=16 {
    expect bits_of(word_at(bytes, at).be_bytes()) == bits_of(bytes)[at..at + 32]
  }
}
