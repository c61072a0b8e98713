# Notes

## Open questions
- **Which format does the probe use?** SPEC.md gives none, so this uses CCSDS space packets in AOS
  frames. Their 24-bit counter was chosen over the TM frame's 8 bits, with which a loss of exactly
  256 frames would look like no loss.
- **What if two copies of a frame both pass their checksum, and differ?** Neither is trusted, however
  many copies agree with it, and the frame is requested again. It stays disputed until the recording
  with the wrong copy is left out. A vote could join packets from before and after a counter reset.
- **What should be requested at the ends of a pass?** Nothing says where a channel began or ended, so
  only the frames that a cut packet shows to exist are requested there.
- **Should `extract` refuse a channel whose counters span more than 8,388,608 frames?** It doesn't,
  since one stray frame could then cost a whole pass. It takes the channel to begin after the widest
  gap in its counters, and doesn't request that gap as missing. The summary warns of the guess and
  names the gap, and the exit code is 1. If the guess is wrong, packets come out of order, and if
  there's no gap at all, the channel's last frame may be joined to its first.
- **Should skipped bytes give exit code 1?** They don't, since most recordings have noise, and one
  station's damage may be made good by another. So the code is 0 if a channel's last frames were
  damaged and no packet was cut, or all of its frames were, or one recording has no good frame.
- **Should a lone frame that's far from the rest of its channel be distrusted?** It isn't, since
  nothing says how long a real loss can be. So a frame whose counter was damaged, and which passes
  its checksum by chance, can repeat packets and add millions of frames to the requests.

## Rules that must always hold
1. A packet is never assembled across a missing frame.
2. Every packet that lies wholly in good consecutive frames is recovered. After a loss, extraction
   resumes at the next valid pointer.
3. A packet is recovered once, however many stations heard it.
4. Idle fill never appears in an instrument's file, and nor does another instrument's packet.
5. Every frame that's missing between two good ones of its channel is requested again, and a frame
   that some station received well is not.
6. What `build` puts in frames, `extract` gives back byte for byte.
7. No input is overwritten, and a run that fails leaves no half-written results.

## Other rules
- A frame is good if its marker, version, spacecraft and checksum are right, and its pointer is
  possible. Any other bytes are skipped, including a frame whose only damage is in its marker.
- Frames have no insert zone, control field, randomizing or error-correcting code, and begin on a
  byte boundary.
- Idle fill is a packet of instrument 2047, a frame whose pointer is 0x7FE, or a frame on channel 63.
  Channel 63's frames are never requested.
- A packet that leaves its first frame is dropped if its size contradicts the later pointers. One
  that lies in a single frame is kept whatever they say. A packet whose version isn't 0 is dropped,
  along with the rest that begin in its frame. Bytes that are left over give exit code 1 but no
  request, since the frames arrived as they were sent.
- An instrument that uses several channels has the lowest channel's packets first in its file.
- Packets' sequence counts aren't read. A packet that the probe sent twice, in different frames, is
  written twice.
- A row of requests.csv includes both its `first` and its `last`. A range that runs through the
  counter's wrap takes two rows.
- No frame is requested twice. The requests for a cut packet stop short of any frame that was heard,
  which only matters if the counters are scattered around their whole range.
- `extract` needs a folder that's new or empty, in one that exists. It writes nothing if no recording
  has a good frame. An empty folder is replaced by a new one, which may lose its group and some of
  its permissions, and so can't be named as `.` or through a link.
- A run that's killed while it saves leaves a hidden, unfinished copy beside its output, until the
  next run with that output removes it.
- `build` replaces its output file. Files that are given for one channel are sent in that order, and
  channels take turns a frame at a time. An idle packet completes each channel's last frame.
