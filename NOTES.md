# Notes

## Open questions
- **Which format does the probe use?** SPEC.md gives none, so this uses CCSDS space packets in AOS
  frames. Their 24-bit counter was chosen over the TM frame's 8 bits, with which a loss of exactly
  256 frames would look like no loss.
- **What if two copies of a frame both pass their checksum, and differ?** Neither is trusted, however
  many copies agree with it, and the frame is requested again. It stays disputed until the recording
  with the wrong copy is left out. A vote could join packets from before and after a counter reset.
- **What should be requested at the ends of a pass?** Nothing says where a channel began or ended, so
  only the frames that a cut packet shows to exist are requested there.

## Rules that must always hold
1. A packet is never assembled across a missing frame.
2. Every packet that lies wholly in good consecutive frames is recovered. After a loss, extraction
   resumes at the next valid pointer.
3. A packet is recovered once, however many stations heard it.
4. Idle fill never appears in an instrument's file, and nor does another instrument's packet.
5. Every frame that's missing between two good ones of its channel is requested again, and a frame
   that some station received well is not.
6. What `build` puts in frames, `extract` gives back byte for byte.
7. No input is overwritten, and a run that fails leaves no half-written results.
