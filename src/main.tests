// These tests run the real main on a simulated machine.
import sim
import server/scenarios {
  CommandResult, check_all_or_nothing, check_concurrent, main_host, read_file, read_file_bytes,
  remove_file, run_command, write_file,
}
import ./commands {
  bad_input, build_randomized, contents, damaged, expect_flip_results, files_in, no_packet_for,
  not_saved, replace_as_new, sent, write_earlier_results, write_east_and_west, write_flip,
}
import ./sample_recordings { east_and_west_summary, flip_summary, foreign_frames }
import ./samples { camera, from_hex, magnetometer, packet, pictures }

fn with_tool(scene: fn()) {
  scenarios.run(main, autostart: false, () => {
    write_file("camera", camera())
    write_file("magnetometer", magnetometer())
    scene()
  })
}

test "build writes whole frames" with scenarios {
  with_tool(() => {
    expect run_command("build -c 0=camera -c 5=magnetometer -o sent.bin --frame-size 20")
      == CommandResult {}

    expect contents("sent.bin").size == (5 + 3) * 24
    expect run_command("build -c 0=camera -c 0=magnetometer -o sent.bin") == CommandResult {}
    expect contents("sent.bin").size == 4 + 1115
    expect contents("sent.bin")[12..].starts_with(camera() + magnetometer())
  })
}

test "the options reach the frames' headers, and extract reads them back" with scenarios {
  with_tool(() => {
    agreed = "--frame-size 20 --spacecraft 255"
    expect run_command("build -c 62=camera --first-counter 16777215 -o sent.bin {agreed}")
      == CommandResult {}

    expect contents("sent.bin")[4..9] == [0x7f, 0xfe, 0xff, 0xff, 0xff]
    expect contents("sent.bin")[28..33] == [0x7f, 0xfe, 0, 0, 0]
    expect run_command("extract sent.bin -o out {agreed}").exit_code == 0
    expect contents("out/instrument-0042.pkt") == camera()
  })
}

test "build randomizes all but the markers, if it's asked to" with scenarios {
  with_tool(() => {
    build_randomized()
    randomized = contents("sent.bin")
    expect randomized.starts_with(from_hex(["1acffc1dbf080ec09a0d70bc"]))

    expect run_command("build --frame-size 20 -c 0=camera.pkt -o plain.bin") == CommandResult {}
    mask = List.filled(4, u8(0)) + randomizer.sequence[..20]
    expect List.filled_by(6 * 24, at => randomized[at] ^ mask[at % 24]) == contents("plain.bin")
  })
}

test "build refuses bad input, and writes nothing" with scenarios {
  with_tool(() => {
    write_file("cut", camera()[..20])
    expect run_command("build -c 0=cut -o sent.bin")
      == bad_input("cut: the packet at byte 7 is cut short")
    write_file("text", "not a packet")
    expect run_command("build -c 0=text -o sent.bin")
      == bad_input("text: there's no space packet at byte 0")
    expect run_command("build -c 0=x -o sent.bin") == bad_input(`"x": no such file or folder`)
    expect run_command("build -c 63=camera -o sent.bin").exit_code == 2
    expect run_command("build -c 0=camera -o sent.bin --frame-size 10").exit_code == 2
    expect run_command("build -o sent.bin").exit_code == 2
    expect read_file_bytes("sent.bin") is none
  })
}

test "build doesn't overwrite an input" with scenarios {
  with_tool(() => {
    expect run_command("build -c 0=camera -o ./camera")
      == bad_input("camera is both an input and the output")

    expect run_command("build -c 0=magnetometer -c 1=camera -o camera")
      == bad_input("camera is both an input and the output")

    expect contents("camera") == camera()
  })
}

test "whatever fails, a recording is whole or absent" with scenarios {
  with_tool(() => check_all_or_nothing("build -c 0=camera -o sent.bin"))
}

test "extract gives back what build was given" with scenarios {
  with_tool(() => {
    write_file("heard.bin", sent())
    expect run_command("extract heard.bin -o out --frame-size 20") == CommandResult {
      stdout: """
        heard.bin: 8 good frames, 0 bytes skipped
        channel 0: 5 frames, 0 to request, 0 bytes in broken packets
        channel 5: 3 frames, 0 to request, 0 bytes in broken packets
        instrument 7: 2 packets
        instrument 42: 4 packets

        """,
    }

    expect contents("out/instrument-0042.pkt") == camera()
    expect contents("out/instrument-0007.pkt") == magnetometer()
    expect read_file_bytes("out/instrument-2047.pkt") is none
    expect read_file("out/requests.csv") == "channel,first,last,reason\n"
  })
}

test "extract reads a recording that build didn't make" with scenarios {
  with_tool(() => {
    write_file("heard.bin", foreign_frames().join([]))
    expect run_command("extract heard.bin -o out --frame-size 20").exit_code == 0
    expect contents("out/instrument-0042.pkt") == packet(42, "a")
    expect contents("out/instrument-0007.pkt") == packet(7, "north-northwest")
    expect read_file("out/requests.csv") == "channel,first,last,reason\n"
  })
}

test "a loss costs only its own channel's packets, and is requested again" with scenarios {
  with_tool(() => {
    write_file("heard.bin", damaged(sent(), 2))
    expect run_command("extract heard.bin -o out --frame-size 20") == CommandResult {
      exit_code: 1,
      stdout: """
        heard.bin: 7 good frames, 24 bytes skipped
        channel 0: 4 frames, 1 to request, 16 bytes in broken packets
        channel 5: 3 frames, 0 to request, 0 bytes in broken packets
        instrument 7: 2 packets
        instrument 42: 3 packets

        """,
    }

    expect contents("out/instrument-0042.pkt") == camera()[..7] + camera()[33..]
    expect contents("out/instrument-0007.pkt") == magnetometer()
    expect read_file("out/requests.csv") == "channel,first,last,reason\n0,1,1,missing\n"
  })
}

test "two stations' passes fill each other's holes" with scenarios {
  with_tool(() => {
    write_file("east.bin", damaged(sent(), 2)[..130])
    write_file("west.bin", damaged(sent(), 4)[30..])
    both = each("east.bin west.bin", "west.bin east.bin")
    expect run_command("extract {both} -o out --frame-size 20").exit_code == 0
    expect contents("out/instrument-0042.pkt") == camera()
    expect contents("out/instrument-0007.pkt") == magnetometer()
  })
}

test "a disputed frame is requested, until the recording with the wrong copy is left out"
    with scenarios {
  with_tool(() => {
    write_file("east.bin", sent())
    write_file("west.bin", sent())
    var altered = camera()
    altered[15] = 'x'
    write_file("camera", altered)
    write_file("wrong.bin", sent())

    expect run_command("extract east.bin west.bin wrong.bin -o out --frame-size 20").exit_code == 1
    expect contents("out/instrument-0042.pkt") == camera()[..7] + camera()[33..]
    expect read_file("out/requests.csv") == "channel,first,last,reason\n0,1,1,disputed\n"

    expect run_command("extract east.bin west.bin -o again --frame-size 20").exit_code == 0
    expect contents("again/instrument-0042.pkt") == camera()
  })
}

test "extract says when a channel spans too many frames for their order to be known"
    with scenarios {
  with_tool(() => {
    for (name, first) in [("early.bin", 0), ("middle.bin", 7_000_000), ("late.bin", 12_000_000)] {
      expect run_command("build -c 0=camera --first-counter {first} -o {name}").exit_code == 0
    }

    warning = "channel 0: the counters span more than 8,388,608 frames, so their order is a guess, "
      + "and the gap between 0 and 7000000 isn't requested as missing"
    expect run_command("extract early.bin middle.bin late.bin -o out") == CommandResult {
      exit_code: 1,
      stdout: """
        early.bin: 1 good frame, 0 bytes skipped
        middle.bin: 1 good frame, 0 bytes skipped
        late.bin: 1 good frame, 0 bytes skipped
        channel 0: 3 frames, 9,777,214 to request, 0 bytes in broken packets
        instrument 42: 12 packets
        {warning}

        """,
    }
  })
}

test "extract refuses recordings that it can't use, and writes nothing" with scenarios {
  with_tool(() => {
    write_file("heard.bin", sent())
    nothing =
      bad_input("no good frame was found. Check --frame-size and --spacecraft, or try --raw")
    expect run_command("extract heard.bin -o out") == nothing
    expect run_command("extract heard.bin -o out --frame-size 20 --spacecraft 2") == nothing
    expect run_command("extract heard.bin x -o out --frame-size 20")
      == bad_input(`"x": no such file or folder`)

    expect read_file("out/requests.csv") is none
  })
}

test "a randomized recording needs --raw, which gives back what build was given" with scenarios {
  with_tool(() => {
    build_randomized()
    write_file("west.bin", sample_recordings.start_of_pictures())
    expect run_command("extract --frame-size 20 sent.bin -o plain")
      == bad_input("no good frame was found. Check --frame-size and --spacecraft, or try --raw")

    expect run_command("extract --raw --frame-size 20 sent.bin west.bin -o both") == CommandResult {
      stdout: """
        sent.bin: 6 good frames (0 inverted, 6 randomized, 0 with a damaged marker), 0 bits skipped
        west.bin: 1 good frame (0 inverted, 0 randomized, 1 with a damaged marker), 8 bits skipped
        channel 0: 6 frames, 0 to request, 0 bytes in broken packets
        instrument 42: 4 packets

        """,
    }

    expect contents("both/instrument-0042.pkt") == contents("camera.pkt")
  })
}

test "a slip costs one frame, which is requested" with scenarios {
  with_tool(() => {
    write_file("slip.bin", sample_recordings.slip())

    expect run_command("extract --raw --frame-size 20 slip.bin -o out") == CommandResult {
      exit_code: 1,
      stdout: """
        slip.bin: 2 good frames (0 inverted, 0 randomized, 2 with a damaged marker), 200 bits skipped
        channel 0: 2 frames, 1 to request, 0 bytes in broken packets
        instrument 297: 2 packets

        """,
    }
  })
}

test "a marker may have three wrong bits, but not four" with scenarios {
  with_tool(() => {
    write_file("markers.bin", sample_recordings.damaged_markers())

    expect run_command("extract --raw --frame-size 20 markers.bin -o out") == CommandResult {
      exit_code: 1,
      stdout: """
        markers.bin: 2 good frames (1 inverted, 1 randomized, 2 with a damaged marker), 200 bits skipped
        channel 42: 2 frames, 1 to request, 0 bytes in broken packets
        instrument 761: 2 packets

        """,
    }
  })
}

test "a flip between frames costs nothing" with scenarios {
  with_tool(() => {
    write_flip()
    expect run_command("extract --raw --frame-size 20 flip.bin -o out")
      == CommandResult { stdout: flip_summary }
  })
}

test "raw copies are compared once they're restored" with scenarios {
  with_tool(() => {
    write_east_and_west()
    expect run_command("extract --raw --frame-size 20 east.bin west.bin -o out")
      == CommandResult { exit_code: 1, stdout: east_and_west_summary }

    expect contents("out/requests.csv").ends_with(",disputed\n")
    expect run_command("extract --raw --spacecraft 2 --frame-size 20 east.bin -o other")
      == bad_input("no good frame was found. Check --frame-size and --spacecraft")

    expect read_file("other/requests.csv") is none
  })
}

test "a pass through the counter's wrap comes back, and later refusals change no file"
    with scenarios {
  with_tool(() => {
    two_pictures =
      concat([[0, 42, 0x40, 0, 0, 8], "picture 1", [0, 42, 0x40, 1, 0, 8], "picture 2"])
    write_file("camera.pkt", two_pictures)
    write_file("cut.pkt", two_pictures[..25])
    write_file("compass.pkt", concat([[0, 7, 0x40, 0, 0, 4], "north"]))
    write_file("dark.pkt", concat([[0, 42, 0x40, 2, 0, 3], "dark"]))
    for arguments in [
      "--first-counter 16777215 -c 0=camera.pkt -c 5=compass.pkt -o sent.bin",
      "--first-counter 7000000 -c 0=dark.pkt -o middle.bin",
    ] {
      expect run_command("build --frame-size 20 {arguments}") == CommandResult {}
    }

    expect run_command("extract --frame-size 20 sent.bin sent.bin -o pass") == CommandResult {
      stdout: """
        sent.bin: 5 good frames, 0 bytes skipped
        sent.bin: 5 good frames, 0 bytes skipped
        channel 0: 3 frames, 0 to request, 0 bytes in broken packets
        channel 5: 2 frames, 0 to request, 0 bytes in broken packets
        instrument 7: 1 packet
        instrument 42: 2 packets

        """,
    }

    expect files_in("pass").size == 3
    expect contents("pass/instrument-0042.pkt") == two_pictures
    expect contents("pass/instrument-0007.pkt") == contents("compass.pkt")
    expect read_file("pass/requests.csv") == "channel,first,last,reason\n"

    late = "--first-counter 12000000 -c 0=dark.pkt -o pass/late.bin"
    expect run_command("build --frame-size 20 {late}") == CommandResult {}
    warning = "channel 0: the counters span more than 8,388,608 frames, so their order is a guess, "
      + "and the gap between 1 and 7000000 isn't requested as missing"
    wide = run_command("extract --frame-size 20 sent.bin middle.bin pass/late.bin -o wide")
    expect wide == CommandResult {
      exit_code: 1,
      stdout: """
        sent.bin: 5 good frames, 0 bytes skipped
        middle.bin: 1 good frame, 0 bytes skipped
        pass/late.bin: 1 good frame, 0 bytes skipped
        channel 0: 5 frames, 9,777,213 to request, 0 bytes in broken packets
        channel 5: 2 frames, 0 to request, 0 bytes in broken packets
        instrument 7: 1 packet
        instrument 42: 4 packets
        {warning}

        """,
    }

    before = main_host().edit_disk(disk => copy disk.files)
    expect run_command("extract --replace --frame-size 20 pass/late.bin -o pass")
      == bad_input("pass/late.bin is in pass, so --replace would remove it")
    expect run_command("build --frame-size 20 -c 0=cut.pkt -o sent.bin")
      == bad_input("cut.pkt: the packet at byte 15 is cut short")
    expect run_command("build --frame-size 20 -c 0=camera.pkt -o ./camera.pkt")
      == bad_input("camera.pkt is both an input and the output")
    expect main_host().edit_disk(disk => disk.files == before)
  })
}

test "extract doesn't write into a folder that has files" with scenarios {
  with_tool(() => {
    write_file("out/heard.bin", sent())
    expect run_command("extract out/heard.bin -o out --frame-size 20")
      == not_saved("couldn't create the folder out: it already exists")

    expect contents("out/heard.bin") == sent() and read_file("out/requests.csv") is none
  })
}

test "whatever fails, the results are whole or absent" with scenarios {
  with_tool(() => {
    write_file("heard.bin", sent())
    check_all_or_nothing("extract heard.bin -o out --frame-size 20")
  })
}

test "two runs that write to one folder don't mix their results" with scenarios {
  with_tool(() => {
    write_file("whole.bin", sent())
    write_file("part.bin", sent()[..24])
    check_concurrent(
      "extract whole.bin -o out --frame-size 20",
      "extract part.bin -o out --frame-size 20",
      busy: ["busy"],
    )
  })
}

test "one folder takes each extraction in turn, and a run that fails leaves it alone"
    with scenarios {
  with_tool(() => {
    write_east_and_west()
    write_flip()
    write_file("noise.bin", "There are no frames in this recording at all.")
    expect replace_as_new("extract --raw --frame-size 20 east.bin west.bin", "out")
      == CommandResult { exit_code: 1, stdout: east_and_west_summary }

    first = files_in("out")
    expect run_command("extract --raw --frame-size 20 east.bin -o out") == not_saved(
      "couldn't create the folder out: it already exists. To replace the results in it, add --replace"
    )

    expect files_in("out") == first
    expect replace_as_new("extract --raw --frame-size 20 east.bin", "out") == CommandResult {
      stdout: """
        east.bin: 3 good frames (3 inverted, 3 randomized, 0 with a damaged marker), 8 bits skipped
        channel 53: 3 frames, 0 to request, 0 bytes in broken packets
        instrument 1300: 3 packets

        """,
    }

    second = files_in("out")
    expect run_command("extract --replace --frame-size 20 noise.bin -o out")
      == bad_input("no good frame was found. Check --frame-size and --spacecraft, or try --raw")

    expect run_command("extract --raw --replace --frame-size 20 east.bin x -o out")
      == bad_input(`"x": no such file or folder`)

    expect files_in("out") == second
    expect replace_as_new("extract --raw --frame-size 20 flip.bin", "out")
      == CommandResult { stdout: flip_summary }

    expect_flip_results("out")
  })
}

test "--replace leaves nothing stale" with scenarios {
  with_tool(() => {
    write_flip()
    write_earlier_results("pass")
    expect replace_as_new("extract --raw --frame-size 20 flip.bin", "pass")
      == CommandResult { stdout: flip_summary }

    expect_flip_results("pass")
    expect not main_host().edit_disk(disk => disk.is_folder("pass/plots"))
    expect files_in(".partial-tree-of-pass").is_empty()
  })
}

test "--replace works without --raw, on a folder that's new, empty or of earlier results"
    with scenarios {
  with_tool(() => {
    write_file("heard.bin", damaged(sent(), 2))
    main_host().edit_disk(disk => { disk.folders["empty"] = true })
    write_earlier_results("earlier")
    write_file("blank/requests.csv", "")
    out = each("new", "empty", "earlier", "blank")
    expect replace_as_new("extract heard.bin --frame-size 20", out).exit_code == 1
  })
}

test "--replace refuses a folder with no file named requests.csv directly in it" with scenarios {
  with_tool(() => {
    write_flip()
    write_file("mission/plan.txt", "Keep this.\n")
    write_file("mission/pass/requests.csv", "channel,first,last,reason\n")
    write_file("odd/requests.csv/plan.txt", "Keep this.\n")
    before = (files_in("mission"), files_in("odd"))
    command = "extract --raw --replace --frame-size 20 flip.bin"
    for out in ["mission", "odd", "."] {
      expect run_command("{command} -o {out}")
        == not_saved("couldn't replace the folder {out}: it has no file named requests.csv")
    }

    expect run_command("{command} -o mission/plan.txt")
      == not_saved("couldn't create the folder mission/plan.txt: it already exists")

    expect (files_in("mission"), files_in("odd")) == before
  })
}

test "--replace needs the folder's own name" with scenarios {
  with_tool(() => {
    write_file("heard.bin", sent())
    write_earlier_results("out")
    before = files_in("out")
    out = each("out/.", "out/plots/..")
    expect run_command("extract heard.bin --replace --frame-size 20 -o {out}")
      == not_saved("couldn't replace the folder {out}: give its own name, and not . or ..")

    expect files_in("out") == before
  })
}

test "--replace doesn't remove a recording that it was given" with scenarios {
  with_tool(() => {
    write_earlier_results("out")
    write_file("out-east.bin", sent())
    write_file("out/west.bin", sent())
    write_file("out/plots/west.bin", sent())
    before = files_in("out")
    inside = each("out/west.bin", "./out/plots/west.bin", "out/requests.csv")
    expect run_command("extract out-east.bin {inside} --replace --frame-size 20 -o out")
      == bad_input("{inside} is in out, so --replace would remove it")

    expect files_in("out") == before
    expect replace_as_new("extract out-east.bin --frame-size 20", "out").exit_code == 0
  })
}

test "whatever fails, the folder has the earlier results or the new ones" with scenarios {
  with_tool(() => {
    write_file("heard.bin", sent())
    write_earlier_results("out")
    check_all_or_nothing("extract heard.bin --replace -o out --frame-size 20")
  })
}

test "on a disk that can't swap folders, a kill mixes nothing, and the next run recovers"
    with scenarios {
  with_tool(() => {
    main_host().edit_disk(disk => { disk.supports_swaps = false })
    write_file("heard.bin", sent())
    write_earlier_results("out")
    earlier = files_in("out")
    command = "extract heard.bin --frame-size 20"
    operation = each(1..=200)
    (_, killed) = sim.pause_at_file_operation(
      operation,
      1m,
      () => run_command("{command} --replace -o out"),
      process => sim.kill(process),
    )

    if operation == 200 { expect killed is none }  // So no operation was left out.
    left = files_in("out")
    expect replace_as_new(command, "out").exit_code == 0
    expect left == earlier or left == files_in("out") or left.is_empty()
    expect files_in(".partial-tree-of-out").is_empty()
  })
}

test "two runs don't mix their results, if either replaces the folder" with scenarios {
  with_tool(() => {
    write_file("whole.bin", sent())
    write_file("part.bin", sent()[..24])
    if each(true, false) { write_earlier_results("out") }
    check_concurrent(
      "extract whole.bin --replace -o out --frame-size 20",
      "extract part.bin {each("--replace", "")} -o out --frame-size 20",
      busy: ["busy"],
    )
  })
}

test "a folder that's put to another use while the results are written is kept" with scenarios {
  with_tool(() => {
    write_file("heard.bin", sent())
    write_earlier_results("out")
    operation = each(1..=60)
    (replaced, was_writing) = sim.pause_at_file_operation(
      operation,
      1m,
      () => run_command("extract heard.bin --replace -o out --frame-size 20"),
      _ => {
        // Once the last file is written, the run doesn't look again. README.md gives this limit.
        staged = files_in(".partial-tree-of-out").keys()
        if staged.any(name => name.ends_with("/requests.csv")) { return false }
        for name in files_in("out").keys() { remove_file("out/{name}") }
        write_file("out/plan.txt", "Keep this.\n")
        true
      },
    )

    if operation == 60 { expect was_writing == false }  // So no operation was left out.
    if was_writing == true {
      expect replaced.exit_code == 3 and replaced.stderr.contains("requests.csv")
      expect files_in("out").keys() == ["plan.txt"]
    }
  })
}

test "results with no packet don't replace an instrument's file" with scenarios {
  with_tool(() => {
    write_file("idle.bin", sample_recordings.idle())
    write_earlier_results("pass")
    before = files_in("pass")
    command = "extract --raw --replace --frame-size 20 idle.bin"
    expect run_command("{command} -o pass") == no_packet_for("pass")
    expect files_in("pass") == before

    for _ in 0..2 {
      expect run_command("{command} -o quiet") == CommandResult {
        stdout: "idle.bin: 1 good frame (0 inverted, 1 randomized, 1 with a damaged marker), "
          + "8 bits skipped\n",
      }
    }
  })
}

// Any choice of frames, so whole packets, parts of them and each kind of idle fill.
test "--replace never takes a folder from having packets to having none" with scenarios {
  with_tool(() => {
    chosen = each(1..64)
    for index, frame in foreign_frames() {
      write_file("f{index}.bin", if chosen >> index & 1 == 1 { frame } else { [] })
    }

    (earlier, had_packets) = each(("instrument-2046.pkt", true), ("instrument-7.txt", false))
    write_file("out/requests.csv", "")
    write_file("out/{earlier}", packet(2046, "a"))
    before = files_in("out")

    command = "extract f0.bin f1.bin f2.bin f3.bin f4.bin f5.bin --frame-size 20"
    has_packets = run_command("{command} -o new").stdout.contains("instrument")
    if had_packets and not has_packets {
      expect run_command("{command} --replace -o out") == no_packet_for("out")
      expect files_in("out") == before
    } else {
      _ = replace_as_new(command, "out")
    }
  })
}

test "a run with no packet doesn't replace those that another has just saved" with scenarios {
  with_tool(() => {
    write_file("whole.bin", sent())
    write_file("idle.bin", foreign_frames()[2])
    write_file("out/requests.csv", "")
    check_concurrent(
      "extract idle.bin --replace -o out --frame-size 20",
      "extract whole.bin --replace -o out --frame-size 20",
      busy: ["busy"],
    )
  })
}

test "of several reasons to refuse a save, the user always hears the same one first"
    with scenarios {
  with_tool(() => {
    write_earlier_results("out")
    hidden = ".partial-tree-of-out/.partial-tree-1/idle.bin"
    for path in [hidden, "out/idle.bin", "idle.bin"] { write_file(path, sample_recordings.idle()) }

    // Each run mends just what the one before was refused for.
    command = "extract --raw --replace --frame-size 20"
    expect run_command("{command} out/idle.bin {hidden} -o out/.")
      == not_saved("couldn't replace the folder out/.: give its own name, and not . or ..")
    expect run_command("{command} out/idle.bin {hidden} -o out")
      == bad_input("{hidden} is in the hidden copy of out, so saving would remove it")
    expect run_command("{command} out/idle.bin -o out")
      == bad_input("out/idle.bin is in out, so --replace would remove it")
    expect run_command("{command} idle.bin -o out") == no_packet_for("out")
  })
}
