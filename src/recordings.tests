const link = Link { spacecraft: 1, frame_size: 20 }

fn recorded(counter: frames.Counter, data: [u8] = "0123456789") -> List<u8> {
  var bytes = List<u8>()
  link.write(Frame { channel: 0, counter, pointer: :no_start, data }, edit bytes)
  bytes
}

// Returns the counters of the good frames, and how many bytes were skipped.
fn scanned(recording: [u8]) -> (List<Int>, Int) {
  found = scan(recording, link)
  (found.good_frames.map(frame => Int(frame.counter)), found.skipped_bytes)
}

test "a clean recording" {
  expect scanned(concat([recorded(1), recorded(2), recorded(3)])) == ([1, 2, 3], 0)
  expect scanned([]) == ([], 0)
}

test "noise and false markers between frames are skipped" {
  recording = concat(["hiss", frames.marker, recorded(1), frames.marker, recorded(2), "hum"])
  expect scanned(recording) == ([1, 2], 15)
}

test "a damaged byte costs only its own frame" {
  var recording = concat([recorded(1), recorded(2), recorded(3)])
  recording[each(24..48)] ^= 0x10
  expect scanned(recording) == ([1, 3], 24)
}

test "a dropout costs only its own frame" {
  kept = each(0..24)
  expect scanned(concat([recorded(1), recorded(2)[..kept], recorded(3)])) == ([1, 3], kept)
  expect scanned(concat([recorded(1)[24 - kept..], recorded(2)])) == ([2], kept)
}

test "a frame that borrows its last byte from the next marker doesn't hide the next frame" {
  var counter = 0
  while recorded(counter)[23] != frames.marker[0] { counter += 1 }
  expect scanned(concat([recorded(counter)[..23], recorded(counter + 1)]))
    == ([counter, counter + 1], 0)
}

test "data that looks like a good frame is only data" {
  wide = Link { spacecraft: 1, frame_size: 40 }
  var recording = List<u8>(), lookalike = List<u8>()

  // The lookalike begins in the first frame's data, and its checksum begins the second's.
  data = concat(["..", frames.marker, [0x40, 0x40, 0, 0, 9, 0, 0, 0], ".".repeat(16)])
  wide.write(Frame { channel: 0, counter: 1, pointer: :no_start, data }, edit recording)
  covered = concat([recording[26..], frames.marker, [0x40, 0x40, 0, 0, 2, 0, 0x07, 0xff]])
  fake = Frame { channel: 0, counter: 9, pointer: :first_packet(0), data: covered }
  wide.write(fake, edit lookalike)
  next_data = concat([lookalike[42..], ".".repeat(28)])
  wide.write(Frame { channel: 0, counter: 2, pointer: :no_start, data: next_data }, edit recording)

  expect wide.read(recording[14..]) == fake
  expect scan(recording, wide).good_frames.map(frame => frame.counter) == [1, 2]
}
