# framex

framex recovers a space probe's instrument data from the damaged recordings that ground stations
make of its signal. It gives operators a file for each instrument, and a list of what to ask the
probe to send again. It can also build such a recording, as the probe would send it.

- A **packet** is one piece of data from one instrument. Packets vary in size, and each has a header
  that gives its instrument and its size.
- A **frame** is a block of a fixed size that the probe transmits. Packets are poured into frames
  end to end, so one packet may straddle several. A frame follows a *marker* that a receiver finds
  it by. It has a checksum, and a *pointer* to the first packet that begins in it, which is where
  extraction resumes after a loss.
- A **channel** is one of the separate streams of frames that share the link. Each numbers its
  frames with a 24-bit *counter*, so a gap shows what was lost. Channels 0 to 62 carry packets, and
  channel 63 carries only *idle fill*, which is the padding that the probe sends when it has no
  data.
- A **recording** is a file of what one station heard during a *pass*, while the probe was in its
  view.

These are CCSDS space packets and AOS frames, with a CRC-16 and with no insert zone, control field
or error-correcting code. Their layouts are at the top of src/packets.stet and src/frames.stet.

## An example
From the top of this project, build the program, put it on your PATH, and move to an empty folder:

    stet build -o tmp/framex
    PATH="$PWD/tmp:$PATH"
    cd "$(mktemp -d)"

These commands send five packets from instrument 42 in small frames, and make two damaged recordings
of them. The east station has a dropout and stops early, and the west one starts late.

    for n in 1 2 3 4 5; do printf '\000\052\300\000\000\010picture %s' $n; done > camera.pkt
    framex build --frame-size 20 -c 0=camera.pkt -o sent.bin
    { head -c 60 sent.bin; tail -c +70 sent.bin | head -c 70; } > east.bin
    tail -c +40 sent.bin > west.bin

The east recording alone gives two packets, so the run lists the frames to request and exits with 1:

    $ framex extract --frame-size 20 east.bin -o pass
    east.bin: 4 good frames, 34 bytes skipped
    channel 0: 4 frames, 2 to request, 10 bytes in broken packets
    instrument 42: 2 packets
    $ cat pass/requests.csv
    channel,first,last,reason
    0,2,2,missing
    0,5,5,after_last

Together, the two recordings give all five packets, and `--replace` puts those in the same folder:

    framex extract --replace --frame-size 20 east.bin west.bin -o pass
    cmp camera.pkt pass/instrument-0042.pkt

## The commands

    framex build -c CHANNEL=FILE... -o RECORDING [--first-counter N] [--randomize]
    framex extract RECORDING... -o FOLDER [--raw] [--replace]

Both take `--frame-size` (1115 by default) and `--spacecraft` (1), which have to match the probe's.

`build` pours files of packets into frames, and writes those as a recording.

`extract` combines any number of recordings, in any order, and saves its results in a folder that's
new or empty. That has each instrument's packets, with their headers, in a file such as
instrument-0042.pkt. It lists the frames to request again in requests.csv, with a reason for each
range.

| Reason in requests.csv | Meaning |
|-|-|
| `missing` | No recording has a good copy, though frames before and after it were heard. |
| `disputed` | Two copies pass their checksum and differ, so neither was used. |
| `before_first`, `after_last` | A packet is cut at that end of what was heard. More frames may be missing beyond these. |

When those frames arrive, extract again with their recording added, and with `--replace` to use the
same folder. That option also accepts a folder of earlier results, which is one that has a file
named requests.csv directly in it. The new results take its place in one step, and **all that was in
it is removed**, including checksums, plots and any recording that the run doesn't name.

Results are first written in a *hidden copy* beside the folder, such as .partial-tree-of-pass. A run
that's killed may leave the new or the earlier results there, and the next save to that folder
clears them.

| Exit code | Meaning |
|-|-|
| 0 | There's nothing to request, and no packet was broken. |
| 1 | The results were saved, but something was lost or a channel's order is a guess. |
| 2 | An option or an input was bad. |
| 3 | The output couldn't be written. |

Skipped bytes or bits don't change the exit code, even if they're the whole of one recording. So
read the summary too, since frames that are lost at either end of a channel may leave no other sign.

## Raw recordings
A real link *randomizes* each frame, by XORing all that follows its marker with CCSDS's
pseudo-random sequence, and `build --randomize` does the same. A receiver may also gain or lose a
bit, which is a *slip*, or start to invert every bit, which is a *flip*.

`extract --raw` reads each recording as the bits that such a receiver wrote. A frame may begin at
any bit, be inverted or randomized, and have up to three wrong bits in its marker. Without `--raw`,
all such frames are skipped. Each frame is judged by itself, and nothing after its marker is
repaired.

Here the receiver starts three bits early, loses a bit in the third frame, and locks upside down
after the fifth:

    framex build --randomize --frame-size 20 -c 0=camera.pkt -o link.bin
    python3 - > raw.bin <<'END'
    import sys
    bits = ''.join(f'{byte:08b}' for byte in open('link.bin', 'rb').read())
    bits = '101' + bits[:500] + bits[501:960] + bits[960:].translate({48: 49, 49: 48}) + '000000'
    sys.stdout.buffer.write(int(bits, 2).to_bytes(len(bits) // 8, 'big'))
    END

Only the frame with the slip is lost:

    $ framex extract --raw --frame-size 20 raw.bin -o heard
    raw.bin: 8 good frames (4 inverted, 8 randomized, 0 with a damaged marker), 200 bits skipped
    channel 0: 8 frames, 1 to request, 5 bytes in broken packets
    instrument 42: 4 packets
    $ cat heard/requests.csv
    channel,first,last,reason
    0,2,2,missing

A raw recording of 1 GB, with a tenth of it noise and a thousand slips and flips, takes 6 to 10
seconds and 3.2 GB. A clean one takes about 3 seconds and 3.3 GB without `--raw`. Noise costs the
most, at 15 to 20 seconds for 1 GB of nothing else. Small frames are slower with or without `--raw`:
1 GB of the smallest takes about 35 seconds and 8.3 GB.

## Refusals
A run that's refused prints no summary, and leaves the folder as it was.

| `extract` refuses to save if | Exit code |
|-|-|
| It finds no good frame. | 2 |
| A channel other than 63 has a good, undisputed frame for each of its 16,777,216 counters, since nothing then shows where it began. | 2 |
| It would replace earlier results that are the working folder or contain it. Run it from outside. This comes before those below. | 3 |
| A recording is anywhere under the hidden copy, or a recording is a pipe while that copy holds anything but results. This applies with or without `--replace`. | 2 |
| The output is a file or a link, or its last part is `.` or `..`. | 3 |
| The folder has files, and either `--replace` or requests.csv is missing. | 3 |
| It would replace a folder that holds one of the run's recordings. | 2 |
| A recording is a pipe, such as `<(zcat west.gz)`, and the folder to replace holds anything but files named requests.csv or instrument-NNNN.pkt. The pipe might come from there. | 2 |
| The run has no packet for any instrument, and the results to replace have an instrument's file. Check `--frame-size`. | 2 |
| The folder exists, empty or not, and the new one would lack its access list, or would lack its group where that group's rights differ from everyone else's. A list or a group that's inherited from the parent folder works. | 3 |
| The folder exists, empty or not, and the new one would give anyone more rights in another way: by inheriting a list, by losing a sticky bit while others may write in it, or because the old one was read-only. | 3 |

## Limits
- The counter wraps, so the recordings that are extracted together have to lie within 8,388,608
  frames of each channel. `build` refuses to make more. If `extract` sees that they don't, it saves
  what it finds, warns that the order is a guess, and exits with 1. It can't always see that, since
  a single gap of more than 8,388,608 frames looks like a shorter one the other way around.
- A false join, which files a packet that was never sent, remains possible where the order is a
  guess, or where two passes reuse counters. The second may leave no sign, and exit with 0.
- A CRC-16 passes about one badly damaged frame in 65,536. A second station's copy exposes it,
  unless the damage changed its channel or counter. It then passes for another frame, so its packets
  may be written twice, and the millions of frames between it and the rest may be requested. A
  frame with a slip in it is badly damaged, so a thousand slips let one through a few times in 100.
- Data that's crafted to pass for a frame can be taken for one, where a recording is damaged or
  begins in the middle of a frame.
- A recording that's split into files loses each frame that a cut falls in. Join the files first.
- A `--frame-size` that's one byte short passes about one frame in 256, so poor results can still
  replace good ones.
- Exit code 3 can come after the new results were saved, if the last sync fails or the summary can't
  be printed.
- `--replace` refuses another user's folder. It may also refuse a recording that's an open file with
  no name, or a link in the folder to a file elsewhere.
- For root, a subfolder that can't be emptied may stay in the hidden copy, with exit code 0.
- `--replace` needs room for both the old results and the new. It last looks at the folder just
  before it syncs and swaps in the new ones, so what another program puts there from then until the
  swap may be removed too. On a disk that can't swap two folders, such as NFS, SMB or exFAT, the
  folder is missing for a moment. After a kill in that moment, the next run puts it back.
- Only Linux's POSIX access lists are seen, and not those of NFSv4, SMB or macOS. It's the folder's
  rights that are compared: the files in it get those of any new file.
- If the output's name is over 238 bytes, its hidden copy is named by a hash, and any such copy
  counts as the output's. If that output doesn't exist, a pipe from its copy isn't noticed.
- Everything is held in memory. Two recordings of 1 GB take about 4 seconds and 4.3 GB. A crafted
  recording can take many times its size in memory, with or without `--raw`.

## What's proved
`stet prove` checks the claims behind this section. The main ones are on `extract` in
src/extraction.stet, on `build` in src/framing.stet, on `restore` in src/raw.stet, and in
src/round_trip.stet. They're about values in memory, in calls that return. Those about files are in
src/main.stet, src/saving.stet and src/folders.stet. Below, a frame is *good* if it has a copy that
passes its checksum, and no such copy differs.

**Packets**
- The packets that are recovered are exactly those that lie wholly in good consecutive frames, once
  each and in the order sent, however the frames were lost, repeated, shuffled or disputed, and
  through the counter's wrap. That assumes that a channel's good frames are ones that the probe
  sent, in a stretch of whole, well-formed packets that took at most 8,388,608 frames. What counts
  as sent is defined in src/transmissions.stet.
- Whatever the frames hold, a disputed frame isn't used, each packet lies whole in frames with
  consecutive counters, no two packets share a byte, and each that's found is filed once.
- The frames are refused as having no beginning exactly when a channel other than 63 has a good one
  for every counter. Those from one `build` never are.
- An instrument's file has its own packets and nothing else. Idle packets, frames of idle data and
  channel 63 reach no file.

**Requests**
- A good frame is never requested, nor is one on channel 63, and no frame is requested twice. Just
  the disputed frames are requested as `disputed`.
- If a channel's counters lie within 8,388,608 frames, its `missing` frames are exactly those that
  nobody heard, between two that somebody did.
- A channel's order is marked as a guess exactly when its counters don't lie within 8,388,608
  frames, and the run then counts as one that may have lost something.

**Frames**
- Frames are written and read by the layout in src/frames.stet, with one checksum function for both.
- Scanning a recording makes up no frame. Whatever the damage, it finds each that passes its checks,
  unless that begins inside another that does. An undamaged recording gives just its frames.
- `build` accepts whole packets, unless a channel needs more than 8,388,608 frames. From all of its
  frames, `extract` gives each instrument its packets back byte for byte. From only some, it
  recovers just the packets that lie wholly in those.

**Raw recordings**
- Each frame that `--raw` finds lies whole at some bit of the recording, has at most three wrong
  bits in its marker, and passes its other checks once it's upright and not randomized.
- Whatever the slips, flips and noise around it, each such frame is found, unless it begins inside
  another and overlaps that by more than 16 bits. So a frame that lost its last bit hides nothing.
- A recording that's frames end to end, with up to 16 stray bits at each end, gives just those
  frames in order, whatever their data and however each was heard. Packets and requests are worked
  out from the frames alone, so the claims above cover them too.
- From what `build` makes, randomized or not, `--raw` gives each instrument its packets back byte
  for byte.

**Files**
- `build` saves only after checking that no input is the same file as its output. The only other way
  that the program can write is to save a whole folder.
- `extract` tries to replace a folder that has files only with `--replace`, and only the output
  folder.
- Before it does, it checks that the folder has the file that marks earlier results. That this file
  is requests.csv, directly in the folder, is only tested.
- It also checks that none of the run's recordings is in the folder. That leaves out one that's read
  through a pipe.
- It also lists the folder, and goes no further if the run has a pipe and that holds anything but
  results, or has no packet and that holds an instrument's file. Recognizing a pipe and the results'
  names is only tested.
- No save is tried until each recording has been checked against the hidden copy. That the check
  finds one that's there is only tested.
- No input makes the program's own code index out of range or overflow, apart from the summary's
  counts and totals, which are checked at run time.

## What's only tested
`stet test --scripts` runs the tests, and the scripts in test/. They check these things, which
aren't proved:
- That the checksum is CCSDS's CRC-16, and the randomizer's sequence is CCSDS's. No proof can say
  that a frame which passes the checksum is undamaged, so it's only tested that a frame with a slip
  or a flip in it is dropped.
- Which frames are requested as `before_first` and `after_last`, the summary's numbers and
  warnings, and the exit code.
- That `build` refuses a file that isn't whole packets with the right message, that its channels
  take turns, and that it writes no frame twice.
- The way between memory and the disk: passing on the options and each input file, the files' names,
  which bytes are saved under each, and the text of requests.csv.
- That a link to an input counts as that input, that saving without `--replace` leaves a folder with
  files alone, and that an output that's a file or a link is refused.
- That a run from inside the folder is refused, as is a pipe while the hidden copy holds other
  files. test/kept_inputs.py passes a recording in five ways from each place that a save clears.
- That saving gives nobody a new right. test/rights.py compares everyone's rights before and after,
  on 1,500 drawn folders. It's skipped on a machine with no access lists or no second group.
- That `--replace` accepts earlier results, and leaves just what a new folder would have.
- That results appear whole or not at all, and never mixed with earlier ones, despite a kill, a
  power cut, a failing disk or a second run.

The path from packets to frames and back is also compared with a model, on generated traffic that
two stations damage. That has frames up to the largest size, disputed frames, frames of idle data
and frames on channel 63.

`--raw` is compared with a model that tries every way at every bit, on generated noise, slips, flips
and damaged markers. test/large_raw.py, which needs Python 3, checks the results and the time for
1 GB. Memory is measured by hand.
