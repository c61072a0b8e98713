# Reviews

## 2027-01-07, at dcb10db
Two small bugs, both about the output folder. No wrong packet or request was found, beyond the gaps
that README.md and NOTES.md already name.

### Bugs
**1. Saving into a restricted folder opens it to a group that was shut out.** With umask 022:

    framex extract sent.bin -o pass
    chmod 700 pass
    # Give pass this access list, as `setfacl -m u:1000:rx pass` would:
    #   user::rwx, user:1000:r-x, group::---, mask::r-x, other::---
    framex extract --replace sent.bin -o pass

- Right: the group stays shut out, or the run is refused. NOTES.md lets a folder lose permissions,
  but doesn't let anyone gain them.
- Seen: exit code 0 and no warning. The list is gone, and the folder has mode 750 with files of 644,
  so its whole group may read the results, and user 1000 is no longer named.
- It happens without `--replace` too, in an empty folder. One whose list gave user 1000 `rwx` became
  770 under umask 002, so the group may write as well. One made by `mkdir -m 750 pass; chgrp staff
  pass` kept mode 750 but passed to the operator's own group.
- This was read from the modes and groups, and not tried as another user.

**2. `--replace` fails from inside the folder, and its advice leads nowhere.** In a folder of
earlier results, where an operator might have just read requests.csv:

    cd pass
    framex extract --replace ../sent.bin -o .          # "give its own name, and not . or .."
    framex extract --replace ../sent.bin -o ../pass

- Right: the second run replaces the results. The ticket and README.md accept a folder that has a
  requests.csv, none of the refusals in NOTES.md applies, and the first message says to do just this.
  An empty folder is accepted when it's named that way.
- Seen: exit code 3, with `Limits: denied a write to …, because it contains the working folder` and
  `couldn't replace the folder ../pass: access is denied`. It's the same with the full path, or from
  a subfolder. Nothing is lost.

### For the owner to decide
Each of these was seen. Most are deliberate or already documented, but could hurt a user.
- **`--replace` can remove the only copy of a recording.** `extract --replace <(cat pass/west.bin) -o
  pass` exits with 0 and removes west.bin, since a pipe hides where it came from. That's how a
  compressed recording would be passed. One that the run doesn't name goes too, as does another
  pass's folder inside this one.
- **Empty results replace full ones.** A recording of one idle frame on channel 63 counts as having a
  good frame, so `--replace` leaves only the header of requests.csv, and exits with 0.
- **A shared folder may not be replaceable.** One that another user owns is refused, which neither
  README.md nor NOTES.md says, so two operators can't take turns. One of mode 750 or 2775 that was
  given to a team's group is refused with just "access is denied". A group that's inherited from the
  parent folder works.
- **Exit code 3 doesn't always mean that the old results are there.** If the sync after the swap
  fails, or the summary can't be printed, the new ones are. The messages allow for that.
- **A slip can pass the checksum and change a packet, with exit code 0.** With `--raw --frame-size
  20`, the recording below gives the data 65 64 76 C6, where 65 64 76 63 was sent. It lost one bit,
  and was found by a search. The only sign is "1 bit skipped".

      1acffc1d4040001dd3000000002ac0000003656476c6b98a359ff83a8080003ba8000000005580000006c2c4c6c9b1e6

- **A loss at the end of a pass can exit with 0.** Of two frames with a packet each, the second was
  cut short. Nothing was requested, and the only sign was "21 bytes skipped".
- **A very long gap reverses the order.** Frames 0 and 9,000,000 give their packets backward, and
  request 9,000,001 to 16,777,215, with exit code 1 but no warning about the order.
- **A crafted recording takes 100 times its size in memory.** With `--raw`, 10 MB of overlapping
  frames took 1 GB.

### What was tried, and held
- 4,000 generated passes from a separate encoder, clean and raw, each replacing the last one's
  results. They had frames of 11 to 2,048 bytes, up to three stations, losses, wrong bits, noise,
  shuffling, the counter's wrap, idle fill and markers in the data. The files, the missing frames and
  the exit codes all matched a separate model.
- A kill, an I/O error and a full disk at the file calls of `--replace`, one at a time, also with the
  swap made unavailable: 1,518 runs. The folder was never mixed, and the next run always saved and
  cleaned up. Without the swap, a kill can leave it missing until a run that finds a good frame.
- Six runs at once on one folder, 150 times. It always ended with one successful run's results.
- Another folder put at the output's name during each sync, and just before the swap. README.md
  warns that it may be removed, but it was kept each time.
- Outputs and inputs through links, odd names, a tree 1,500 folders deep, and `build` piped into
  `extract`.
- 1 GB of the largest packets, for all 2,047 instruments and through the wrap: byte for byte, in
  4.4 s, or 5.5 s with `--raw`, and at most 3.4 GB.

## 2027-01-07, at 43559c3
A second review, which looked where the first didn't. Two small bugs in `--replace`, and neither loses
data. No wrong packet, request or count was found in the recordings of a single pass.

### Bugs
**1. A subfolder that can't be emptied isn't refused, and its files stay in a hidden folder.** As
root:

    framex extract sent.bin -o pass
    mkdir pass/plots; echo old > pass/plots/a.txt
    chattr +i pass/plots/a.txt
    framex extract --replace sent.bin -o pass

- Right: exit code 3, with the folder as it was. NOTES.md says that `--replace` refuses a folder that
  holds "a subfolder that the user can't empty", and that it's a killed run that leaves a hidden copy,
  until the next run.
- Seen: exit code 0 and no warning. pass has just the new results, but plots/a.txt is now under
  .partial-tree-of-pass, beside it. Later runs also exit with 0, and leave it there.
- No `chattr` is needed if root has no capabilities, as in a locked-down container (tried by `setpriv
  --bounding-set=-all --inh-caps=-all`). Then it's enough that plots is read-only or another user's.
- This wasn't tried as an ordinary user, who may well be refused as NOTES.md says.

**2. `--replace` is refused if a recording is an open file that has no name.** That's what Python's
`TemporaryFile` gives, when a script unpacks a recording and passes its descriptor. In a shell:

    cp sent.bin copy.bin; exec 3< copy.bin; rm copy.bin
    framex extract --replace /dev/fd/3 -o pass    # pass is new, and this works
    framex extract --replace /dev/fd/3 -o pass

- Right: the second run replaces the results. The folder has a requests.csv, the recording isn't in
  it, and none of the refusals in NOTES.md applies. The same file is accepted as /dev/stdin.
- Seen: exit code 3, with `couldn't replace the folder pass: "/dev/fd/3": access is denied`.

### For the owner to decide
Each of these was seen, and could hurt a user.
- **Two passes that reuse counters can be joined into a packet that was never sent, with exit code
  0.** That could follow a restart of the probe, or a wrong file among the recordings. Frames that
  both have are disputed, but where none overlap and the packets line up, there's no sign. README.md
  has this only as an assumption under "What's proved". Here the second packet comes out as
  `Monday 2 FFFFF`:

      for n in 1 2 3; do printf '\000\052\300\000\000\015Monday %s MMMMM' $n; done > mon.pkt
      for n in 1 2 3; do printf '\000\052\300\000\000\015Friday %s FFFFF' $n; done > fri.pkt
      framex build --frame-size 20 -c 0=mon.pkt -o mon.bin
      framex build --frame-size 20 -c 0=fri.pkt -o fri.bin
      framex extract --frame-size 20 <(head -c 72 mon.bin) <(tail -c +73 fri.bin) -o mixed

- **A `--frame-size` that's a little too small still finds good frames, so `--replace` goes ahead.**
  One byte short, about one frame in 256 passes its checksum. With 1114 for 1115, a folder of 1,000
  packets was replaced by one with none, and 1,560 frames that had arrived were requested. The exit
  code was 1, with no hint about the size. Two bytes short, 4 frames of 181,105 passed.
- **`--replace` opens up a file that was made private.** After `chmod 600 pass/instrument-0042.pkt`,
  its replacement has mode 644, with no warning. The ticket does ask for what a new folder would have.
- **A recording that's rescued from a killed run's hidden copy is removed by the run that reads it.**
  If a kill just after the swap leaves west.bin under .partial-tree-of-pass, then `extract --replace`
  of that path into pass exits with 0 and removes it. The check on inputs covers only pass itself.
- **A link in the folder to a recording elsewhere is refused with a misleading message.** With
  pass/east.bin linked to ../archive/east.bin, `extract --replace pass/east.bin -o pass` exits with 2,
  says "access is denied", and tells the operator to edit package.stet.
- **A recording that's split into files loses a frame at each cut,** if the cuts fall inside frames.
  Those frames are requested again, though joining the files with `cat` would recover them.

### What was tried, and held
- The whole round of extracting, resending just what's requested and extracting again: 2,910
  generated passes from a separate encoder, in 8,299 runs, clean and raw. They had idle frames inside
  packets, cut headers, the counter's wrap, set signaling bits and another spacecraft's frames. Every
  line of the summary, the files and the exit code matched a model. No `before_first` or `after_last`
  named a frame that wasn't sent, no broken packet went without a request, and the requests always
  ran out.
- One instrument's file of 4.4 GB, through `build` and back, clean, raw and from a pipe: byte for
  byte, in at most 19 s and 13.8 GB.
- 20,000 inputs to `build`, 36,221 recordings, 26 million tiny packets, and a channel of 8,388,608
  frames that was shuffled or had every other one lost. None took more than 3 s.
- 155 signals, I/O errors and full disks at `build`'s file calls. Its output was always the old file
  or the whole new one.
- A recording that grew, was rewritten or was renamed over during the run. No packet was wrong.
- `build` to its own input by a stream or another spelling, to devices and through links, and odd
  options. Outputs behind a link and `..`, closed streams, odd umasks, and folders that can't be read
  or written, as root with no capabilities.

Not tried: an ordinary user, a mount in the folder, a real power cut, or running out of memory.
