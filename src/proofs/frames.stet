// What callers need to know of `spells`, without the layout's details.
part of frames

pub proof fn Link.spells_from(self, recording: [u8], at: Size) {
  require at <= recording.size

  claim every frame: Frame {
    @spells(recording[at..], 0, frame) == @spells(recording, at, frame)
  }
}

pub proof fn Link.begins_with_marker(self, recording: [u8], at: Int, frame: Frame) {
  about Link.spells
  claim if @spells(recording, at, frame) {
    appears_at(recording, marker, at) and at + @recorded_size() <= recording.size
  }
}

pub proof fn Link.one_more_frame(self, before: [u8], after: [u8], sent: [Frame], frame: Frame) {
  require @spells_all(before, sent) and before.is_prefix_of(after)
  require after.size == before.size + @recorded_size() and @spells(after, before.size, frame)

  claim @spells_all(after, sent + [frame])
}
