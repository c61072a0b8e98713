# Notes

## Rules that must always hold
Comments in the code cite these by number.

1. A packet is never assembled across a missing frame. With `--raw`, that includes a frame that a
   slip or a flip falls in, which is the only frame that the fault costs.
2. Every packet that lies wholly in good consecutive frames is recovered. After a loss, extraction
   resumes at the next valid pointer. Rule 12 outranks this.
3. A packet is recovered once, however many stations heard it.
4. Idle fill never appears in an instrument's file, and nor does another instrument's packet.
5. Every frame that's missing between two good ones of its channel is requested again, and a frame
   that some station received well is not.
6. `extract` makes up no frame, and gives back byte for byte what `build` put in frames. With
   `--raw`, it does so whether or not they were randomized.
7. However a run ends, it harms no input and leaves no results that are half written, or a mixture
   of old and new. A pipe's source is an input that could be any file, so a run that reads a pipe
   removes nothing but earlier results from the folder or its hidden copy.
8. With `--raw`, a frame gives the same packets and requests at whatever bit it was heard, either
   way up, randomized or not.
9. A run that saves its results leaves just what a new folder would have, byte for byte. A run
   that's refused leaves the folder as it was.
10. A folder that has files is never changed without both `--replace` and a requests.csv in it.
11. Saving never gives anyone a right to the folder that they lacked, not even its owner.
12. A run is refused if a channel other than 63 has a good, undisputed frame for every counter.

## Other rules

### Frames
- A frame is good if its marker, version, spacecraft and checksum are right, and its pointer is
  possible. Anything else is skipped.
- With `--raw`, a frame's marker shows whether it's inverted, and its version bits then show whether
  it's randomized. Copies are compared once they're restored.
- If a marker follows a good frame directly, no frame is looked for inside that one. Otherwise good
  frames may overlap, as when one lost its last bit, and each is trusted. So rules 1 and 6 hold only
  as far as the checksum can tell.
- Skipped bits are those in no good frame.
- `build --randomize` restarts its sequence at each frame. The checksum is worked out first, and is
  randomized too.
- `build` replaces its output file. Files that are given for one channel are sent in that order, and
  channels take turns a frame at a time. An idle packet completes each channel's last frame.

### Packets
- Idle fill is a packet of instrument 2047, a frame whose pointer is 0x7FE, or a frame on channel
  63.
- A packet that leaves its first frame is dropped if its size contradicts the later pointers. One
  that lies in a single frame is kept whatever they say. A packet whose version isn't 0 is dropped,
  along with the rest that begin in its frame. Bytes that are left over give exit code 1 but no
  request, since the frames arrived as they were sent.
- An instrument that uses several channels has the lowest channel's packets first in its file.
- Packets' sequence counts aren't read. A packet that the probe sent twice, in different frames, is
  written twice.

### Requests
- A frame stays disputed, however many copies agree, until the recording with the wrong one is left
  out.
- At the ends of a pass, only the frames that a cut packet shows to exist are requested. Those
  requests stop short of any frame that was heard, which only matters if the counters are scattered
  around their whole range.
- A lone frame that's far from the rest of its channel is trusted.
- A channel whose order is a guess is taken to begin after the widest gap in its counters, which
  isn't requested as missing. If the guess is wrong, packets come out of order, and the channel's
  last frame may be joined to its first.
- A row of requests.csv includes both its `first` and its `last`. A range that runs through the
  counter's wrap takes two rows.

### The folder of results
- The folder's parent has to exist.
- A folder's requests.csv marks it as earlier results, whatever that file holds. A link or a folder
  of that name doesn't count.
- Without `--replace`, refusing a folder of earlier results suggests `--replace`. With it, refusing
  any other folder that has files names requests.csv.
- An instrument's file is a regular file directly in the folder, whose name has any four digits.
- The new folder may lack some of the old one's permissions, or a group that had the same rights as
  everyone else.
- A folder's default list, which its new files inherit, counts as an access list.
- `--replace` refuses, with exit code 3, a folder that holds a mount. Unless the user is root, it
  also refuses one with a subfolder that they can't empty.
