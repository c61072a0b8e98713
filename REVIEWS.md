# Reviews

## 2027-01-07, at dcb10db
Two small bugs, both about the output folder. No wrong packet or request was found, beyond the gaps
that README.md and NOTES.md already name.

### Bugs
**1. Saving into a restricted folder opens it to a group that was shut out.** With umask 022:

    framex extract sent.bin -o pass
    chmod 700 pass
    # Give pass this access list, as `setfacl -m u:1000:rx pass` would:
    #   user::rwx, user:1000:r-x, group::---, mask::r-x, other::---
    framex extract --replace sent.bin -o pass

- Right: the group stays shut out, or the run is refused. NOTES.md lets a folder lose permissions,
  but doesn't let anyone gain them.
- Seen: exit code 0 and no warning. The list is gone, and the folder has mode 750 with files of 644,
  so its whole group may read the results, and user 1000 is no longer named.
- It happens without `--replace` too, in an empty folder. One whose list gave user 1000 `rwx` became
  770 under umask 002, so the group may write as well. One made by `mkdir -m 750 pass; chgrp staff
  pass` kept mode 750 but passed to the operator's own group.
- This was read from the modes and groups, and not tried as another user.

**2. `--replace` fails from inside the folder, and its advice leads nowhere.** In a folder of
earlier results, where an operator might have just read requests.csv:

    cd pass
    framex extract --replace ../sent.bin -o .          # "give its own name, and not . or .."
    framex extract --replace ../sent.bin -o ../pass

- Right: the second run replaces the results. The ticket and README.md accept a folder that has a
  requests.csv, none of the refusals in NOTES.md applies, and the first message says to do just this.
  An empty folder is accepted when it's named that way.
- Seen: exit code 3, with `Limits: denied a write to …, because it contains the working folder` and
  `couldn't replace the folder ../pass: access is denied`. It's the same with the full path, or from
  a subfolder. Nothing is lost.

### For the owner to decide
Each of these was seen. Most are deliberate or already documented, but could hurt a user.
- **`--replace` can remove the only copy of a recording.** `extract --replace <(cat pass/west.bin) -o
  pass` exits with 0 and removes west.bin, since a pipe hides where it came from. That's how a
  compressed recording would be passed. One that the run doesn't name goes too, as does another
  pass's folder inside this one.
- **Empty results replace full ones.** A recording of one idle frame on channel 63 counts as having a
  good frame, so `--replace` leaves only the header of requests.csv, and exits with 0.
- **A shared folder may not be replaceable.** One that another user owns is refused, which neither
  README.md nor NOTES.md says, so two operators can't take turns. One of mode 750 or 2775 that was
  given to a team's group is refused with just "access is denied". A group that's inherited from the
  parent folder works.
- **Exit code 3 doesn't always mean that the old results are there.** If the sync after the swap
  fails, or the summary can't be printed, the new ones are. The messages allow for that.
- **A slip can pass the checksum and change a packet, with exit code 0.** With `--raw --frame-size
  20`, the recording below gives the data 65 64 76 C6, where 65 64 76 63 was sent. It lost one bit,
  and was found by a search. The only sign is "1 bit skipped".

      1acffc1d4040001dd3000000002ac0000003656476c6b98a359ff83a8080003ba8000000005580000006c2c4c6c9b1e6

- **A loss at the end of a pass can exit with 0.** Of two frames with a packet each, the second was
  cut short. Nothing was requested, and the only sign was "21 bytes skipped".
- **A very long gap reverses the order.** Frames 0 and 9,000,000 give their packets backward, and
  request 9,000,001 to 16,777,215, with exit code 1 but no warning about the order.
- **A crafted recording takes 100 times its size in memory.** With `--raw`, 10 MB of overlapping
  frames took 1 GB.

### What was tried, and held
- 4,000 generated passes from a separate encoder, clean and raw, each replacing the last one's
  results. They had frames of 11 to 2,048 bytes, up to three stations, losses, wrong bits, noise,
  shuffling, the counter's wrap, idle fill and markers in the data. The files, the missing frames and
  the exit codes all matched a separate model.
- A kill, an I/O error and a full disk at the file calls of `--replace`, one at a time, also with the
  swap made unavailable: 1,518 runs. The folder was never mixed, and the next run always saved and
  cleaned up. Without the swap, a kill can leave it missing until a run that finds a good frame.
- Six runs at once on one folder, 150 times. It always ended with one successful run's results.
- Another folder put at the output's name during each sync, and just before the swap. README.md
  warns that it may be removed, but it was kept each time.
- Outputs and inputs through links, odd names, a tree 1,500 folders deep, and `build` piped into
  `extract`.
- 1 GB of the largest packets, for all 2,047 instruments and through the wrap: byte for byte, in
  4.4 s, or 5.5 s with `--raw`, and at most 3.4 GB.
