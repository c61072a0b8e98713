# framex

Recovers a probe's instrument packets from damaged recordings of its frames, and builds such frames.
Build it with `stet build`, and put tmp/main on your PATH as `framex`.

    framex build -c CHANNEL=FILE... -o RECORDING [--first-counter N]
    framex extract RECORDING... -o FOLDER

Both take `--frame-size` (1115 by default) and `--spacecraft` (1), which have to match.

`build` pours files of CCSDS space packets into AOS frames, on channels 0 to 62. Each frame has a
sync marker, a 24-bit counter, a first-packet pointer and a CRC-16. The layouts are at the top of
src/packets.stet and src/frames.stet.

`extract` combines any number of recordings, in any order, and creates a folder. That has each
instrument's packets, with their headers, in a file such as instrument-0042.pkt, and the frames to
request again in requests.csv. When those arrive, extract again with their recording added.

| Reason in requests.csv | Meaning |
|-|-|
| `missing` | No recording has a good copy, though frames before and after it were heard. |
| `disputed` | Two copies pass their checksum and differ, so neither was used. |
| `before_first`, `after_last` | A packet is cut at that end of what was heard. More frames may be missing beyond these. |

The exit code is 0 if there's no sign of a loss, 1 if the results were saved but something was lost,
2 for a bad option or input, and 3 if output couldn't be written.

## An example
Send five packets in small frames. The east station has a dropout and stops early, and the west one
starts late.

    for n in 1 2 3 4 5; do printf '\000\052\300\000\000\010picture %s' $n; done > camera.pkt
    framex build --frame-size 20 -c 0=camera.pkt -o sent.bin
    { head -c 60 sent.bin; tail -c +70 sent.bin | head -c 70; } > east.bin
    tail -c +40 sent.bin > west.bin

The east one alone recovers two packets:

    $ framex extract --frame-size 20 east.bin -o alone
    east.bin: 4 good frames, 34 bytes skipped
    channel 0: 4 frames, 2 to request, 10 bytes in broken packets
    instrument 42: 2 packets
    $ cat alone/requests.csv
    channel,first,last,reason
    0,2,2,missing
    0,5,5,after_last

Together they recover all five:

    framex extract --frame-size 20 east.bin west.bin -o both
    cmp camera.pkt both/instrument-0042.pkt

## Limits
- The counter wraps, so the recordings that are extracted together have to lie within 8,388,608
  frames of each channel. `build` refuses to make more.
- A CRC-16 passes about one badly damaged frame in 65,536. A second station's copy exposes it.
- Everything is held in memory. Two recordings of 1 GB take about 4 seconds and 4.3 GB.

## What's proved
A *run* is a series of one channel's frames with consecutive counters.
- A frame only joins a run if its counter comes next, and each packet that's found lies whole inside
  one run. So none is assembled across a gap in the counters.
- If a run's headers and pointers are as they were sent, the packets that are found are exactly those
  that lie wholly in it. Whatever it holds, they're in order and share no byte.
- Copies of a frame count as one if they're all the same, and as disputed if they aren't. Putting
  the counters in order loses and repeats none.
- Filing a packet changes only the file of the instrument that its header names, and filing an idle
  packet changes none. A frame of idle data adds nothing to its run.
- No input makes the program's own code index out of range or overflow, apart from the summary's
  counts and totals, which are checked at run time.

## What's only tested
- The formats and the checksum, building frames, and finding the good ones among noise and dropouts.
- Ordering frames through the counter's wrap, the list of requests, and the code that joins the
  proved steps. The path from packets to frames and back is compared with a model, on generated
  traffic that two stations damage.
- That no input is overwritten, and that results appear whole or not at all despite a kill, a power
  cut, a failing disk or a second run.
