// These tests run the real main on a simulated machine, with the helpers in src/commands.tests.
// Those about the folder of results are in src/saving.tests.
import server/scenarios {
  CommandResult, check_all_or_nothing, main_host, read_file, read_file_bytes, run_command,
  write_file,
}
import ./commands {
  bad_input, build_randomized, contents, damaged, files_in, sent, write_east_and_west, write_flip,
}
import ./sample_recordings { east_and_west_summary, flip_summary, foreign_frames }
import ./samples { camera, from_hex, magnetometer, packet }

pub fn with_tool(scene: fn()) {
  scenarios.run(main, autostart: false, () => {
    write_file("camera", camera())
    write_file("magnetometer", magnetometer())
    scene()
  })
}

test "build writes whole frames" with scenarios {
  with_tool(() => {
    expect run_command("build -c 0=camera -c 5=magnetometer -o sent.bin --frame-size 20")
      == CommandResult {}

    expect contents("sent.bin").size == (5 + 3) * 24
    expect run_command("build -c 0=camera -c 0=magnetometer -o sent.bin") == CommandResult {}
    expect contents("sent.bin").size == 4 + 1115
    expect contents("sent.bin")[12..].starts_with(camera() + magnetometer())
  })
}

test "the options reach the frames' headers, and extract reads them back" with scenarios {
  with_tool(() => {
    agreed = "--frame-size 20 --spacecraft 255"
    expect run_command("build -c 62=camera --first-counter 16777215 -o sent.bin {agreed}")
      == CommandResult {}

    expect contents("sent.bin")[4..9] == [0x7f, 0xfe, 0xff, 0xff, 0xff]
    expect contents("sent.bin")[28..33] == [0x7f, 0xfe, 0, 0, 0]
    expect run_command("extract sent.bin -o out {agreed}").exit_code == 0
    expect contents("out/instrument-0042.pkt") == camera()
  })
}

test "build randomizes all but the markers, if it's asked to" with scenarios {
  with_tool(() => {
    build_randomized()
    randomized = contents("sent.bin")
    expect randomized.starts_with(from_hex(["1acffc1dbf080ec09a0d70bc"]))

    expect run_command("build --frame-size 20 -c 0=camera.pkt -o plain.bin") == CommandResult {}
    mask = List.filled(4, u8(0)) + randomizer.sequence[..20]
    expect List.filled_by(6 * 24, at => randomized[at] ^ mask[at % 24]) == contents("plain.bin")
  })
}

test "build refuses bad input, and writes nothing" with scenarios {
  with_tool(() => {
    write_file("cut", camera()[..20])
    expect run_command("build -c 0=cut -o sent.bin")
      == bad_input("cut: the packet at byte 7 is cut short")
    write_file("text", "not a packet")
    expect run_command("build -c 0=text -o sent.bin")
      == bad_input("text: there's no space packet at byte 0")
    expect run_command("build -c 0=x -o sent.bin") == bad_input(`"x": no such file or folder`)
    expect run_command("build -c 63=camera -o sent.bin").exit_code == 2
    expect run_command("build -c 0=camera -o sent.bin --frame-size 10").exit_code == 2
    expect run_command("build -o sent.bin").exit_code == 2
    expect read_file_bytes("sent.bin") is none
  })
}

test "build doesn't overwrite an input" with scenarios {
  with_tool(() => {
    expect run_command("build -c 0=camera -o ./camera")
      == bad_input("camera is both an input and the output")

    expect run_command("build -c 0=magnetometer -c 1=camera -o camera")
      == bad_input("camera is both an input and the output")

    expect contents("camera") == camera()
  })
}

test "whatever fails, a recording is whole or absent" with scenarios {
  with_tool(() => check_all_or_nothing("build -c 0=camera -o sent.bin"))
}

test "extract gives back what build was given" with scenarios {
  with_tool(() => {
    write_file("heard.bin", sent())
    expect run_command("extract heard.bin -o out --frame-size 20") == CommandResult {
      stdout: """
        heard.bin: 8 good frames, 0 bytes skipped
        channel 0: 5 frames, 0 to request, 0 bytes in broken packets
        channel 5: 3 frames, 0 to request, 0 bytes in broken packets
        instrument 7: 2 packets
        instrument 42: 4 packets

        """,
    }

    expect contents("out/instrument-0042.pkt") == camera()
    expect contents("out/instrument-0007.pkt") == magnetometer()
    expect read_file_bytes("out/instrument-2047.pkt") is none
    expect read_file("out/requests.csv") == "channel,first,last,reason\n"
  })
}

test "extract reads a recording that build didn't make" with scenarios {
  with_tool(() => {
    write_file("heard.bin", foreign_frames().join([]))
    expect run_command("extract heard.bin -o out --frame-size 20").exit_code == 0
    expect contents("out/instrument-0042.pkt") == packet(42, "a")
    expect contents("out/instrument-0007.pkt") == packet(7, "north-northwest")
    expect read_file("out/requests.csv") == "channel,first,last,reason\n"
  })
}

test "a loss costs only its own channel's packets, and is requested again" with scenarios {
  with_tool(() => {
    write_file("heard.bin", damaged(sent(), 2))
    expect run_command("extract heard.bin -o out --frame-size 20") == CommandResult {
      exit_code: 1,
      stdout: """
        heard.bin: 7 good frames, 24 bytes skipped
        channel 0: 4 frames, 1 to request, 16 bytes in broken packets
        channel 5: 3 frames, 0 to request, 0 bytes in broken packets
        instrument 7: 2 packets
        instrument 42: 3 packets

        """,
    }

    expect contents("out/instrument-0042.pkt") == camera()[..7] + camera()[33..]
    expect contents("out/instrument-0007.pkt") == magnetometer()
    expect read_file("out/requests.csv") == "channel,first,last,reason\n0,1,1,missing\n"
  })
}

test "two stations' passes fill each other's holes" with scenarios {
  with_tool(() => {
    write_file("east.bin", damaged(sent(), 2)[..130])
    write_file("west.bin", damaged(sent(), 4)[30..])
    both = each("east.bin west.bin", "west.bin east.bin")
    expect run_command("extract {both} -o out --frame-size 20").exit_code == 0
    expect contents("out/instrument-0042.pkt") == camera()
    expect contents("out/instrument-0007.pkt") == magnetometer()
  })
}

test "a disputed frame is requested, until the recording with the wrong copy is left out"
    with scenarios {
  with_tool(() => {
    write_file("east.bin", sent())
    write_file("west.bin", sent())
    var altered = camera()
    altered[15] = 'x'
    write_file("camera", altered)
    write_file("wrong.bin", sent())

    expect run_command("extract east.bin west.bin wrong.bin -o out --frame-size 20").exit_code == 1
    expect contents("out/instrument-0042.pkt") == camera()[..7] + camera()[33..]
    expect read_file("out/requests.csv") == "channel,first,last,reason\n0,1,1,disputed\n"

    expect run_command("extract east.bin west.bin -o again --frame-size 20").exit_code == 0
    expect contents("again/instrument-0042.pkt") == camera()
  })
}

test "extract says when a channel spans too many frames for their order to be known"
    with scenarios {
  with_tool(() => {
    for (name, first) in [("early.bin", 0), ("middle.bin", 7_000_000), ("late.bin", 12_000_000)] {
      expect run_command("build -c 0=camera --first-counter {first} -o {name}").exit_code == 0
    }

    warning = "channel 0: the counters span more than 8,388,608 frames, so their order is a guess, "
      + "and the gap between 0 and 7000000 isn't requested as missing"
    expect run_command("extract early.bin middle.bin late.bin -o out") == CommandResult {
      exit_code: 1,
      stdout: """
        early.bin: 1 good frame, 0 bytes skipped
        middle.bin: 1 good frame, 0 bytes skipped
        late.bin: 1 good frame, 0 bytes skipped
        channel 0: 3 frames, 9,777,214 to request, 0 bytes in broken packets
        instrument 42: 12 packets
        {warning}

        """,
    }
  })
}

test "extract refuses recordings that it can't use, and writes nothing" with scenarios {
  with_tool(() => {
    write_file("heard.bin", sent())
    nothing =
      bad_input("no good frame was found. Check --frame-size and --spacecraft, or try --raw")
    expect run_command("extract heard.bin -o out") == nothing
    expect run_command("extract heard.bin -o out --frame-size 20 --spacecraft 2") == nothing
    expect run_command("extract heard.bin x -o out --frame-size 20")
      == bad_input(`"x": no such file or folder`)

    expect read_file("out/requests.csv") is none
  })
}

test "a randomized recording needs --raw, which gives back what build was given" with scenarios {
  with_tool(() => {
    build_randomized()
    write_file("west.bin", sample_recordings.start_of_pictures())
    expect run_command("extract --frame-size 20 sent.bin -o plain")
      == bad_input("no good frame was found. Check --frame-size and --spacecraft, or try --raw")

    expect run_command("extract --raw --frame-size 20 sent.bin west.bin -o both") == CommandResult {
      stdout: """
        sent.bin: 6 good frames (0 inverted, 6 randomized, 0 with a damaged marker), 0 bits skipped
        west.bin: 1 good frame (0 inverted, 0 randomized, 1 with a damaged marker), 8 bits skipped
        channel 0: 6 frames, 0 to request, 0 bytes in broken packets
        instrument 42: 4 packets

        """,
    }

    expect contents("both/instrument-0042.pkt") == contents("camera.pkt")
  })
}

test "a slip costs one frame, which is requested" with scenarios {
  with_tool(() => {
    write_file("slip.bin", sample_recordings.slip())

    expect run_command("extract --raw --frame-size 20 slip.bin -o out") == CommandResult {
      exit_code: 1,
      stdout: """
        slip.bin: 2 good frames (0 inverted, 0 randomized, 2 with a damaged marker), 200 bits skipped
        channel 0: 2 frames, 1 to request, 0 bytes in broken packets
        instrument 297: 2 packets

        """,
    }
  })
}

test "a marker may have three wrong bits, but not four" with scenarios {
  with_tool(() => {
    write_file("markers.bin", sample_recordings.damaged_markers())

    expect run_command("extract --raw --frame-size 20 markers.bin -o out") == CommandResult {
      exit_code: 1,
      stdout: """
        markers.bin: 2 good frames (1 inverted, 1 randomized, 2 with a damaged marker), 200 bits skipped
        channel 42: 2 frames, 1 to request, 0 bytes in broken packets
        instrument 761: 2 packets

        """,
    }
  })
}

test "a flip between frames costs nothing" with scenarios {
  with_tool(() => {
    write_flip()
    expect run_command("extract --raw --frame-size 20 flip.bin -o out")
      == CommandResult { stdout: flip_summary }
  })
}

test "raw copies are compared once they're restored" with scenarios {
  with_tool(() => {
    write_east_and_west()
    expect run_command("extract --raw --frame-size 20 east.bin west.bin -o out")
      == CommandResult { exit_code: 1, stdout: east_and_west_summary }

    expect contents("out/requests.csv").ends_with(",disputed\n")
    expect run_command("extract --raw --spacecraft 2 --frame-size 20 east.bin -o other")
      == bad_input("no good frame was found. Check --frame-size and --spacecraft")

    expect read_file("other/requests.csv") is none
  })
}

test "a pass through the counter's wrap comes back, and later refusals change no file"
    with scenarios {
  with_tool(() => {
    two_pictures =
      concat([[0, 42, 0x40, 0, 0, 8], "picture 1", [0, 42, 0x40, 1, 0, 8], "picture 2"])
    write_file("camera.pkt", two_pictures)
    write_file("cut.pkt", two_pictures[..25])
    write_file("compass.pkt", concat([[0, 7, 0x40, 0, 0, 4], "north"]))
    write_file("dark.pkt", concat([[0, 42, 0x40, 2, 0, 3], "dark"]))
    for arguments in [
      "--first-counter 16777215 -c 0=camera.pkt -c 5=compass.pkt -o sent.bin",
      "--first-counter 7000000 -c 0=dark.pkt -o middle.bin",
    ] {
      expect run_command("build --frame-size 20 {arguments}") == CommandResult {}
    }

    expect run_command("extract --frame-size 20 sent.bin sent.bin -o pass") == CommandResult {
      stdout: """
        sent.bin: 5 good frames, 0 bytes skipped
        sent.bin: 5 good frames, 0 bytes skipped
        channel 0: 3 frames, 0 to request, 0 bytes in broken packets
        channel 5: 2 frames, 0 to request, 0 bytes in broken packets
        instrument 7: 1 packet
        instrument 42: 2 packets

        """,
    }

    expect files_in("pass").size == 3
    expect contents("pass/instrument-0042.pkt") == two_pictures
    expect contents("pass/instrument-0007.pkt") == contents("compass.pkt")
    expect read_file("pass/requests.csv") == "channel,first,last,reason\n"

    late = "--first-counter 12000000 -c 0=dark.pkt -o pass/late.bin"
    expect run_command("build --frame-size 20 {late}") == CommandResult {}
    warning = "channel 0: the counters span more than 8,388,608 frames, so their order is a guess, "
      + "and the gap between 1 and 7000000 isn't requested as missing"
    wide = run_command("extract --frame-size 20 sent.bin middle.bin pass/late.bin -o wide")
    expect wide == CommandResult {
      exit_code: 1,
      stdout: """
        sent.bin: 5 good frames, 0 bytes skipped
        middle.bin: 1 good frame, 0 bytes skipped
        pass/late.bin: 1 good frame, 0 bytes skipped
        channel 0: 5 frames, 9,777,213 to request, 0 bytes in broken packets
        channel 5: 2 frames, 0 to request, 0 bytes in broken packets
        instrument 7: 1 packet
        instrument 42: 4 packets
        {warning}

        """,
    }

    before = main_host().edit_disk(disk => copy disk.files)
    expect run_command("extract --replace --frame-size 20 pass/late.bin -o pass")
      == bad_input("pass/late.bin is in pass, so --replace would remove it")
    expect run_command("build --frame-size 20 -c 0=cut.pkt -o sent.bin")
      == bad_input("cut.pkt: the packet at byte 15 is cut short")
    expect run_command("build --frame-size 20 -c 0=camera.pkt -o ./camera.pkt")
      == bad_input("camera.pkt is both an input and the output")
    expect main_host().edit_disk(disk => disk.files == before)
  })
}
