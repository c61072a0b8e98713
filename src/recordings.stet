// Finds the good frames in a recording, which may have noise, flipped bits and dropouts anywhere.
import ./frames { Frame, Link }

pub data Scan {
  good_frames: List<Frame>,  // in the order that they were recorded
  skipped_bytes: Size,       // the bytes that are in no good frame
}

pub fn scan(recording: [u8], link: Link) -> Scan {
  var good_frames = List<Frame>(), skipped_bytes: Size = 0
  var at: Size = 0, last_end: Size = 0
  while recording[at..].find_bytes(frames.marker) is some(distance) {
    invariant last_end <= at + link.recorded_size()

    start = at + distance
    at = start + 1
    frame = link.read(recording[start..]) else continue
    good_frames.push(frame)
    if start > last_end { skipped_bytes += start - last_end }
    last_end = start + link.recorded_size()

    // While frame follows frame, a marker in the data mustn't be taken for a real one. Otherwise
    // search this frame too. If a dropout took its last byte, and that was the same as a marker's
    // first, then it looks whole, and the next frame begins inside it.
    if recording[last_end..].starts_with(frames.marker) { at = last_end }
  }

  Scan { good_frames, skipped_bytes: skipped_bytes + (recording.size - last_end) }
}

pub fn Scan.summary(self) -> Text {
  good = @good_frames.size.with_noun("good frame", "good frames")
  "{good}, {@skipped_bytes.with_noun("byte", "bytes")} skipped"
}
