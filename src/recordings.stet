// Finds the good frames in a recording, which may have noise, flipped bits and dropouts anywhere.
part proofs/recordings

import ./frames { Frame, Link }

pub data Scan {
  good_frames: List<Frame>,  // in the order that they were recorded
  skipped_bytes: Size,       // the bytes that are in no good frame
}

spec fn has_frame_at(recording: [u8], at: Int, link: Link) -> Bool {
  any frame: Frame { link.spells(recording, at, frame) }
}

// Whether each good frame that begins before `end` was found, or else begins inside another.
spec fn misses_none(found: [Frame], recording: [u8], end: Int, link: Link) -> Bool {
  every at in 0..end {
    every frame: Frame {
      if link.spells(recording, at, frame) {
        found.has(frame)
          or any outer in at - link.recorded_size() + 1..at { has_frame_at(recording, outer, link) }
      }
    }
  }
}

pub fn scan(recording: [u8], link: Link) -> Scan {
  // No frame is made up, and whatever the damage around it, none is missed unless it overlaps
  // another.
  claim every frame in result.good_frames {
    any at in 0..recording.size { link.spells(recording, at, frame) }
  }

  claim misses_none(result.good_frames, recording, recording.size, link)

  // An undamaged recording gives just its frames, whatever their data looks like.
  claim every sent: List<Frame> {
    if link.spells_all(recording, sent) { result.good_frames == sent and result.skipped_bytes == 0 }
  }

  var good_frames = List<Frame>(), skipped_bytes: Size = 0
  var at: Size = 0, last_end: Size = 0
  while recording[at..].find_bytes(frames.marker) is some(distance) {
    invariant last_end <= at + link.recorded_size()
    invariant every frame in good_frames {
      any from in 0..recording.size { link.spells(recording, from, frame) }
    }

    invariant misses_none(good_frames, recording, at, link)
    invariant every sent: List<Frame> {
      if link.spells_all(recording, sent) {
        skipped_bytes == 0 and is_in_step(good_frames, at, last_end, recording, sent, link)
      }
    }

    start = at + distance
    proof link.spells_from(recording, start)
    prove every from in at..start { not has_frame_at(recording, from, link) } by {
      prove not appears_at(recording[at..], frames.marker, from - at)
    }

    prove every sent: List<Frame> {
      if link.spells_all(recording, sent) {
        is_next(good_frames.size, last_end, recording, sent, link)
          and is_next(good_frames.size + 1, last_end + link.recorded_size(), recording, sent, link)
      }
    } by {
      frames_follow(good_frames.size, recording, sent, link)
    }

    at = start + 1
    frame = link.read(recording[start..]) else continue
    good_frames.push(frame)
    if start > last_end { skipped_bytes += start - last_end }
    last_end = start + link.recorded_size()

    // While frame follows frame, a marker in the data mustn't be taken for a real one. Otherwise
    // search this frame too. If a dropout took its last byte, and that was the same as a marker's
    // first, then it looks whole, and the next frame begins inside it.
    if recording[last_end..].starts_with(frames.marker) { at = last_end }
  }

  prove every from in at..recording.size { not has_frame_at(recording, from, link) } by {
    prove not appears_at(recording[at..], frames.marker, from - at)
  }

  prove every sent: List<Frame> {
    if link.spells_all(recording, sent) { good_frames.size == sent.size }
  } by {
    frames_follow(good_frames.size, recording, sent, link)
  }

  Scan { good_frames, skipped_bytes: skipped_bytes + (recording.size - last_end) }
}

pub fn Scan.summary(self) -> Text {
  good = @good_frames.size.with_noun("good frame", "good frames")
  "{good}, {@skipped_bytes.with_noun("byte", "bytes")} skipped"
}
