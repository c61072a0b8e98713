# Notes

## Open questions
- **Should the rule for pipes cover the hidden copy too?** It was given for the folder alone, but a
  pipe can just as well come from a killed run's hidden copy, which any save clears. To keep rule 14, a
  run with a pipe exits with 2 if that copy holds anything but results, and names the entry.
- **Is refusing right for the other ways in which a save would open a folder?** To keep rule 16, these
  also exit with 3: the new folder would inherit a list that gives someone more than the old one did,
  or give its owner a right that they lacked (as with mode 555), or lose a sticky bit while others may
  write in it.

## Rules that must always hold
1. A packet is never assembled across a missing frame.
2. Every packet that lies wholly in good consecutive frames is recovered. After a loss, extraction
   resumes at the next valid pointer. Rule 17 outranks this.
3. A packet is recovered once, however many stations heard it.
4. Idle fill never appears in an instrument's file, and nor does another instrument's packet.
5. Every frame that's missing between two good ones of its channel is requested again, and a frame
   that some station received well is not.
6. What `build` puts in frames, `extract` gives back byte for byte.
7. No input is overwritten, and a run that fails leaves no half-written results.
8. With `--raw`, a frame gives the same packets and requests at whatever bit it was heard, either way
   up, randomized or not.
9. With `--raw`, a slip or a flip costs only the frame that it falls in, and no packet is assembled
   across that frame.
10. `--raw` makes up no frame, and gives back byte for byte what `build` sent, with or without
    `--randomize`.
11. When a run saves its results, the folder has just what a new one would, byte for byte.
12. However a run is stopped, the folder never has a mixture of old and new results.
13. A folder that has files is never changed without both `--replace` and a requests.csv in it.
14. A run never removes a recording that it reads, nor, when it reads a pipe, anything in the folder
    but earlier results.
15. A refused run leaves the folder as it was.
16. Saving never gives anyone a right to the folder that they lacked.
17. A run is refused if a channel other than 63 has a good, undisputed frame for every counter.

## Other rules
- A frame is good if its marker, version, spacecraft and checksum are right, and its pointer is
  possible. Anything else is skipped. Without `--raw`, that includes a frame whose only damage is in
  its marker, and one that's inverted, randomized or doesn't begin on a byte boundary.
- With `--raw`, a frame may begin at any bit, and has to lie whole in its recording. Its marker may
  have three wrong bits, and shows whether it's inverted. Its version bits then show whether it's
  randomized. Nothing after the marker is repaired, and copies are compared once they're restored.
- If a marker follows a good frame directly, no frame is looked for inside that one. Otherwise good
  frames may overlap, as when one lost its last bit. Skipped bits are those in no good frame.
- `--raw` trusts a frame that passes every check, even if it overlaps another. So rules 9 and 10 hold
  only as far as the checksum can tell.
- `build --randomize` XORs all that follows each marker with CCSDS's sequence, which restarts at each
  frame. The checksum is worked out first, and is randomized too.
- Frames have no insert zone, control field or error-correcting code.
- If two copies of a frame pass their checksum and differ, neither is trusted, however many agree
  with it. The frame stays disputed until the recording with the wrong copy is left out.
- At the ends of a pass, only the frames that a cut packet shows to exist are requested.
- A channel whose counters span more than 8,388,608 frames is taken to begin after the widest gap in
  them, which isn't requested as missing. If that guess is wrong, packets come out of order, and
  the channel's last frame may be joined to its first.
- Skipped bytes or bits don't change the exit code, even if one recording has no good frame.
- A lone frame that's far from the rest of its channel is trusted.
- Idle fill is a packet of instrument 2047, a frame whose pointer is 0x7FE, or a frame on channel 63.
  Channel 63's frames are never requested.
- A packet that leaves its first frame is dropped if its size contradicts the later pointers. One
  that lies in a single frame is kept whatever they say. A packet whose version isn't 0 is dropped,
  along with the rest that begin in its frame. Bytes that are left over give exit code 1 but no
  request, since the frames arrived as they were sent.
- An instrument that uses several channels has the lowest channel's packets first in its file.
- Packets' sequence counts aren't read. A packet that the probe sent twice, in different frames, is
  written twice.
- A row of requests.csv includes both its `first` and its `last`. A range that runs through the
  counter's wrap takes two rows.
- No frame is requested twice. The requests for a cut packet stop short of any frame that was heard,
  which only matters if the counters are scattered around their whole range.
- `extract` needs a folder that's new or empty, in one that exists, or with `--replace` a folder of
  earlier results. A run that finds no good frame is refused.
- A folder of earlier results has a file named requests.csv directly in it, whatever that holds. A
  link or a folder of that name doesn't count. Without `--replace`, refusing one suggests `--replace`.
  With it, refusing any other folder that has files names requests.csv. Both exit with 3.
- An instrument's file is a regular file directly in the folder, whose name has any four digits.
- A folder that's there is replaced by a new one, and so can't be named as `.` or through a link. It
  may lose some of its permissions, or a group that has the same rights as everyone else.
- A folder's default list, which its new files inherit, counts as an access list.
- `--replace` also refuses, with exit code 3, a folder that holds a mount or a subfolder that the user
  can't empty.
- A run that's killed while it saves leaves a hidden copy of the new or the earlier results beside its
  output, until the next run with that output removes it.
- `build` replaces its output file. Files that are given for one channel are sent in that order, and
  channels take turns a frame at a time. An idle packet completes each channel's last frame.
