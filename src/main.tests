// These tests run the real main on a simulated machine.
import server/scenarios {
  CommandResult, check_all_or_nothing, read_file_bytes, run_command, write_file,
}
import ./samples { packet }

// At --frame-size 20, the packets begin in frames 0, 0, 3 and 4, and fill five frames exactly.
fn camera() -> List<u8> {
  concat([packet(42, "a"), packet(42, "b".repeat(20)), packet(42, "c"), packet(42, "dddd")])
}

fn magnetometer() -> List<u8> { packet(7, "north") + packet(7, "south") }

fn with_tool(scene: fn()) {
  scenarios.run(main, autostart: false, () => {
    write_file("camera", camera())
    write_file("magnetometer", magnetometer())
    scene()
  })
}

fn contents(path: Str) -> List<u8> { read_file_bytes(path) else panic("{path} is missing") }

fn refusal(message: Str) -> CommandResult {
  CommandResult { exit_code: 2, stderr: "framex: {message}\n" }
}

test "build writes whole frames" with scenarios {
  with_tool(() => {
    expect run_command("build -c 0=camera -c 5=magnetometer -o pass --frame-size 20")
      == CommandResult {}

    expect contents("pass").size == (5 + 3) * 24
    expect run_command("build -c 0=camera -c 0=magnetometer -o pass") == CommandResult {}
    expect contents("pass").size == 4 + 1115
    expect contents("pass")[12..].starts_with(camera() + magnetometer())
  })
}

test "build refuses bad input, and writes nothing" with scenarios {
  with_tool(() => {
    write_file("cut", camera()[..20])
    expect run_command("build -c 0=cut -o pass")
      == refusal("cut: the packet at byte 7 is cut short")
    expect run_command("build -c 0=x -o pass") == refusal(`"x": no such file or folder`)
    expect run_command("build -c 63=camera -o pass").exit_code == 2
    expect run_command("build -c 0=camera -o pass --frame-size 10").exit_code == 2
    expect run_command("build -o pass").exit_code == 2
    expect read_file_bytes("pass") is none
  })
}

test "build doesn't overwrite an input" with scenarios {
  with_tool(() => {
    expect run_command("build -c 0=camera -o ./camera")
      == refusal("camera is both an input and the output")

    expect contents("camera") == camera()
  })
}

test "whatever fails, a recording is whole or absent" with scenarios {
  with_tool(() => check_all_or_nothing("build -c 0=camera -o pass"))
}
