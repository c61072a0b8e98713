// These tests run the real main on a simulated machine. The scripts in test/ cover what needs a
// real disk: links, pipes, rights and the working folder.
import sim
import server/scenarios {
  CommandResult, check_all_or_nothing, check_concurrent, main_host, read_file, remove_file,
  run_command, write_file,
}
import ./commands {
  bad_input, contents, damaged, expect_flip_results, files_in, no_packet_for, not_saved,
  replace_as_new, sent, write_earlier_results, write_east_and_west, write_flip,
}
import ./main { with_tool }
import ./sample_recordings { east_and_west_summary, flip_summary, foreign_frames }
import ./samples { packet }

test "extract doesn't write into a folder that has files" with scenarios {
  with_tool(() => {
    write_file("out/heard.bin", sent())
    expect run_command("extract out/heard.bin -o out --frame-size 20")
      == not_saved("couldn't create the folder out: it already exists")

    expect contents("out/heard.bin") == sent() and read_file("out/requests.csv") is none
  })
}

test "whatever fails, the results are whole or absent" with scenarios {
  with_tool(() => {
    write_file("heard.bin", sent())
    check_all_or_nothing("extract heard.bin -o out --frame-size 20")
  })
}

test "two runs that write to one folder don't mix their results" with scenarios {
  with_tool(() => {
    write_file("whole.bin", sent())
    write_file("part.bin", sent()[..24])
    check_concurrent(
      "extract whole.bin -o out --frame-size 20",
      "extract part.bin -o out --frame-size 20",
      busy: ["busy"],
    )
  })
}

test "one folder takes each extraction in turn, and a run that fails leaves it alone"
    with scenarios {
  with_tool(() => {
    write_east_and_west()
    write_flip()
    write_file("noise.bin", "There are no frames in this recording at all.")
    expect replace_as_new("extract --raw --frame-size 20 east.bin west.bin", "out")
      == CommandResult { exit_code: 1, stdout: east_and_west_summary }

    first = files_in("out")
    expect run_command("extract --raw --frame-size 20 east.bin -o out") == not_saved(
      "couldn't create the folder out: it already exists. To replace the results in it, add --replace"
    )

    expect files_in("out") == first
    expect replace_as_new("extract --raw --frame-size 20 east.bin", "out") == CommandResult {
      stdout: """
        east.bin: 3 good frames (3 inverted, 3 randomized, 0 with a damaged marker), 8 bits skipped
        channel 53: 3 frames, 0 to request, 0 bytes in broken packets
        instrument 1300: 3 packets

        """,
    }

    second = files_in("out")
    expect run_command("extract --replace --frame-size 20 noise.bin -o out")
      == bad_input("no good frame was found. Check --frame-size and --spacecraft, or try --raw")

    expect run_command("extract --raw --replace --frame-size 20 east.bin x -o out")
      == bad_input(`"x": no such file or folder`)

    expect files_in("out") == second
    expect replace_as_new("extract --raw --frame-size 20 flip.bin", "out")
      == CommandResult { stdout: flip_summary }

    expect_flip_results("out")
  })
}

test "--replace leaves nothing stale" with scenarios {
  with_tool(() => {
    write_flip()
    write_earlier_results("pass")
    expect replace_as_new("extract --raw --frame-size 20 flip.bin", "pass")
      == CommandResult { stdout: flip_summary }

    expect_flip_results("pass")
    expect not main_host().edit_disk(disk => disk.is_folder("pass/plots"))
    expect files_in(".partial-tree-of-pass").is_empty()
  })
}

test "--replace works without --raw, on a folder that's new, empty or of earlier results"
    with scenarios {
  with_tool(() => {
    write_file("heard.bin", damaged(sent(), 2))
    main_host().edit_disk(disk => { disk.folders["empty"] = true })
    write_earlier_results("earlier")
    write_file("blank/requests.csv", "")
    out = each("new", "empty", "earlier", "blank")
    expect replace_as_new("extract heard.bin --frame-size 20", out).exit_code == 1
  })
}

test "--replace refuses a folder with no file named requests.csv directly in it" with scenarios {
  with_tool(() => {
    write_flip()
    write_file("mission/plan.txt", "Keep this.\n")
    write_file("mission/pass/requests.csv", "channel,first,last,reason\n")
    write_file("odd/requests.csv/plan.txt", "Keep this.\n")
    before = (files_in("mission"), files_in("odd"))
    command = "extract --raw --replace --frame-size 20 flip.bin"
    for out in ["mission", "odd", "."] {
      expect run_command("{command} -o {out}")
        == not_saved("couldn't replace the folder {out}: it has no file named requests.csv")
    }

    expect run_command("{command} -o mission/plan.txt")
      == not_saved("couldn't create the folder mission/plan.txt: it already exists")

    expect (files_in("mission"), files_in("odd")) == before
  })
}

test "--replace needs the folder's own name" with scenarios {
  with_tool(() => {
    write_file("heard.bin", sent())
    write_earlier_results("out")
    before = files_in("out")
    out = each("out/.", "out/plots/..")
    expect run_command("extract heard.bin --replace --frame-size 20 -o {out}")
      == not_saved("couldn't replace the folder {out}: give its own name, and not . or ..")

    expect files_in("out") == before
  })
}

test "--replace doesn't remove a recording that it was given" with scenarios {
  with_tool(() => {
    write_earlier_results("out")
    write_file("out-east.bin", sent())
    write_file("out/west.bin", sent())
    write_file("out/plots/west.bin", sent())
    before = files_in("out")
    inside = each("out/west.bin", "./out/plots/west.bin", "out/requests.csv")
    expect run_command("extract out-east.bin {inside} --replace --frame-size 20 -o out")
      == bad_input("{inside} is in out, so --replace would remove it")

    expect files_in("out") == before
    expect replace_as_new("extract out-east.bin --frame-size 20", "out").exit_code == 0
  })
}

test "whatever fails, the folder has the earlier results or the new ones" with scenarios {
  with_tool(() => {
    write_file("heard.bin", sent())
    write_earlier_results("out")
    check_all_or_nothing("extract heard.bin --replace -o out --frame-size 20")
  })
}

test "on a disk that can't swap folders, a kill mixes nothing, and the next run recovers"
    with scenarios {
  with_tool(() => {
    main_host().edit_disk(disk => { disk.supports_swaps = false })
    write_file("heard.bin", sent())
    write_earlier_results("out")
    earlier = files_in("out")
    command = "extract heard.bin --frame-size 20"
    operation = each(1..=200)
    (_, killed) = sim.pause_at_file_operation(
      operation,
      1m,
      () => run_command("{command} --replace -o out"),
      process => sim.kill(process),
    )

    if operation == 200 { expect killed is none }  // So no operation was left out.
    left = files_in("out")
    expect replace_as_new(command, "out").exit_code == 0
    expect left == earlier or left == files_in("out") or left.is_empty()
    expect files_in(".partial-tree-of-out").is_empty()
  })
}

test "two runs don't mix their results, if either replaces the folder" with scenarios {
  with_tool(() => {
    write_file("whole.bin", sent())
    write_file("part.bin", sent()[..24])
    if each(true, false) { write_earlier_results("out") }
    check_concurrent(
      "extract whole.bin --replace -o out --frame-size 20",
      "extract part.bin {each("--replace", "")} -o out --frame-size 20",
      busy: ["busy"],
    )
  })
}

test "a folder that's put to another use while the results are written is kept" with scenarios {
  with_tool(() => {
    write_file("heard.bin", sent())
    write_earlier_results("out")
    operation = each(1..=60)
    (replaced, was_writing) = sim.pause_at_file_operation(
      operation,
      1m,
      () => run_command("extract heard.bin --replace -o out --frame-size 20"),
      _ => {
        // Once the last file is written, the run doesn't look again. README.md gives this limit.
        staged = files_in(".partial-tree-of-out").keys()
        if staged.any(name => name.ends_with("/requests.csv")) { return false }
        for name in files_in("out").keys() { remove_file("out/{name}") }
        write_file("out/plan.txt", "Keep this.\n")
        true
      },
    )

    if operation == 60 { expect was_writing == false }  // So no operation was left out.
    if was_writing == true {
      expect replaced.exit_code == 3 and replaced.stderr.contains("requests.csv")
      expect files_in("out").keys() == ["plan.txt"]
    }
  })
}

test "results with no packet don't replace an instrument's file" with scenarios {
  with_tool(() => {
    write_file("idle.bin", sample_recordings.idle())
    write_earlier_results("pass")
    before = files_in("pass")
    command = "extract --raw --replace --frame-size 20 idle.bin"
    expect run_command("{command} -o pass") == no_packet_for("pass")
    expect files_in("pass") == before

    for _ in 0..2 {
      expect run_command("{command} -o quiet") == CommandResult {
        stdout: "idle.bin: 1 good frame (0 inverted, 1 randomized, 1 with a damaged marker), "
          + "8 bits skipped\n",
      }
    }
  })
}

// Any choice of frames, so whole packets, parts of them and each kind of idle fill.
test "--replace never takes a folder from having packets to having none" with scenarios {
  with_tool(() => {
    chosen = each(1..64)
    for index, frame in foreign_frames() {
      write_file("f{index}.bin", if chosen >> index & 1 == 1 { frame } else { [] })
    }

    (earlier, had_packets) = each(("instrument-2046.pkt", true), ("instrument-7.txt", false))
    write_file("out/requests.csv", "")
    write_file("out/{earlier}", packet(2046, "a"))
    before = files_in("out")

    command = "extract f0.bin f1.bin f2.bin f3.bin f4.bin f5.bin --frame-size 20"
    has_packets = run_command("{command} -o new").stdout.contains("instrument")
    if had_packets and not has_packets {
      expect run_command("{command} --replace -o out") == no_packet_for("out")
      expect files_in("out") == before
    } else {
      _ = replace_as_new(command, "out")
    }
  })
}

test "a run with no packet doesn't replace those that another has just saved" with scenarios {
  with_tool(() => {
    write_file("whole.bin", sent())
    write_file("idle.bin", foreign_frames()[2])
    write_file("out/requests.csv", "")
    check_concurrent(
      "extract idle.bin --replace -o out --frame-size 20",
      "extract whole.bin --replace -o out --frame-size 20",
      busy: ["busy"],
    )
  })
}

test "of several reasons to refuse a save, the user always hears the same one first"
    with scenarios {
  with_tool(() => {
    write_earlier_results("out")
    hidden = ".partial-tree-of-out/.partial-tree-1/idle.bin"
    for path in [hidden, "out/idle.bin", "idle.bin"] { write_file(path, sample_recordings.idle()) }

    // Each run mends just what the one before was refused for.
    command = "extract --raw --replace --frame-size 20"
    expect run_command("{command} out/idle.bin {hidden} -o out/.")
      == not_saved("couldn't replace the folder out/.: give its own name, and not . or ..")
    expect run_command("{command} out/idle.bin {hidden} -o out")
      == bad_input("{hidden} is in the hidden copy of out, so saving would remove it")
    expect run_command("{command} out/idle.bin -o out")
      == bad_input("out/idle.bin is in out, so --replace would remove it")
    expect run_command("{command} idle.bin -o out") == no_packet_for("out")
  })
}
