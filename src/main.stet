// The command line, and all that touches a file.
import cli
import io
import system
import ./frames { Link }
import ./framing

// Builds a probe's frames from instrument packets.
data Options {
  frame_size: frames.FrameSize = 1115,  // the bytes in a frame, not counting its marker
  spacecraft: frames.Spacecraft = 1,    // the probe's number
  command: Command,
}

type Command =
  | build(Build)  // pour files of packets into a recording

data Build {
  sources: Sources,                   // a file of packets, and the channel that carries it
  first_counter: frames.Counter = 0,  // the counter of each channel's first frame
  out: cli.File,                      // the recording to write
}

type Sources = List<(framing.DataChannel, cli.File)> where it.size > 0

Options is cli.Cli { command as "COMMAND" }
Build is cli.Cli { sources as "-c --channel N=FILE", out as "-o --out FILE" }

// Each case holds the message for the user.
type Failure = bad_input(Text) | not_saved(Text)

fn read_input(file: cli.File) -> List<u8> {
  io.read(file.path()) catch e { fail Failure.bad_input("{e}") }
}

fn build(options: Build, link: Link) {
  out = options.out.path()
  var streams = Map<framing.DataChannel, framing.Stream>()
  for (channel, file) in options.sources {
    contents = read_input(file)
    is_output = io.is_same_file(file.path(), out) catch e { fail Failure.not_saved("{e}") }
    if is_output {
      fail Failure.bad_input("{file.text()} is both an input and the output")
    }

    streams.get_or_insert(channel, framing.Stream()).add_file(contents) catch e {
      fail Failure.bad_input("{file.text()}: {e}")
    }
  }

  recording = framing.build(streams, link, options.first_counter) catch e {
    fail Failure.bad_input("{e}")
  }

  io.save_or_print(out, add => add(recording)) catch e { fail Failure.not_saved("{e}") }
}

fn report(exit_code: u8, message: Str) -> u8 {
  io.report(exit_code, "framex: {system.unquoted_line(message)}")
}

fn run(options: Options) -> u8 {
  link = Link { spacecraft: options.spacecraft, frame_size: options.frame_size }
  match options.command {
    :build(build_options) => build(build_options, link)
  }

  0
}

fn main() -> u8 {
  options = cli.read<Options>("framex") catch e { return cli.report(e) }
  run(options) catch failure {
    match failure {
      :bad_input(message) => report(2, message)
      :not_saved(message) => report(3, message)
    }
  }
}
