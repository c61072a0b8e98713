// Why the frames of a transmission make runs that are true to it.
part of runs

// The run has the transmission's frames from `from` up to `to`.
spec fn Run.from(self, sent: Transmission) -> Int { place(sent.first, @first_counter) }
spec fn Run.to(self, sent: Transmission) -> Int { place(sent.first, @next_counter) }

// Where the run's first byte is in the transmission.
spec fn Run.origin(self, sent: Transmission) -> Int { sent.cut(@from(sent)) }

spec fn Run.starts_in(self, sent: Transmission) -> Starts {
  Starts { in_stream: sent.starts + [sent.bytes.size], origin: @origin(sent) }
}

spec fn Run.is_piece_of(self, sent: Transmission) -> Bool {
  (origin, end) = (@origin(sent), sent.cut(@to(sent)))
  @from(sent) <= @to(sent) <= sent.frame_count()
    and 0 <= origin <= end <= sent.bytes.size
    and @bytes == sent.bytes[origin..end]
    and (every foothold in @footholds { sent.starts.has(origin + foothold.start) })
    and every start in sent.starts {
      if origin <= start < end {
        any foothold in @footholds { foothold.start <= start - origin < foothold.frame_end }
      }
    }
}

// Whether these are some of the transmission's frames, in order.
pub spec fn are_from(ordered: [Frame], sent: Transmission) -> Bool {
  sent.is_sound()
    and (every frame in ordered { sent.has(frame) })
    and passes.are_in_order(sent.first, ordered.map(frame => frame.counter))
}

spec fn are_apart(found: [Run], sent: Transmission) -> Bool {
  every later in 0..found.size {
    every earlier in 0..later { found[earlier].to(sent) < found[later].from(sent) }
  }
}

spec fn runs_cover(found: [Run], index: Int, sent: Transmission) -> Bool {
  any run in found { run.from(sent) <= index < run.to(sent) }
}

spec fn frames_cover(ordered: [Frame], index: Int, sent: Transmission) -> Bool {
  any frame in ordered { place(sent.first, frame.counter) == index }
}

// Whether the runs are pieces of the transmission, with gaps between them, that have just these
// frames.
spec fn are_pieces(found: [Run], ordered: [Frame], sent: Transmission) -> Bool {
  (every run in found { run.is_piece_of(sent) })
    and are_apart(found, sent)
    and every index in 0..sent.frame_count() {
      runs_cover(found, index, sent) == frames_cover(ordered, index, sent)
    }
}

proof fn piece_is_true(run: Run, sent: Transmission) {
  require sent.is_sound() and run.is_piece_of(sent)

  claim run.is_true_to(run.starts_in(sent))
}
