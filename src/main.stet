// The command line and its two commands. src/saving.stet saves the results of `extract`.

// No recording, however damaged, may trip an index or a sum.
must only panic explicitly

import cli
import file_trees
import io
import printf
import system
import ./extraction
import ./failures { Failure }
import ./folders
import ./frames { Frame, Link }
import ./framing
import ./hidden_copy
import ./randomizer
import ./raw
import ./recordings
import ./saving { Output }

// The only ways to change a file are two that save all or nothing.
claim never uses files except [
  files.read,
  io.save_or_print,
  file_trees.save_tree_with,
  file_trees.TreeWriter.add_file,
]

// `build` is the only user of the one that saves a file, and `Output.save` of the other.
claim never uses io.save_or_print except [build]
claim never uses file_trees.save_tree_with except [Output.save]

// Builds a probe's frames, and recovers instrument packets from recordings of them.
data Options {
  frame_size: frames.FrameSize = 1115,  // the bytes in a frame, not counting its marker
  spacecraft: frames.Spacecraft = 1,    // the probe's number
  command: Command,
}

type Command =
  | build(Build)                              // pour files of packets into a recording
  | extract(recordings: Recordings, Extract)  // recover the packets from one or more recordings

data Build {
  sources: Sources,                   // a file of packets, and the channel that carries it
  first_counter: frames.Counter = 0,  // the counter of each channel's first frame
  randomize: Bool,                    // randomize each frame, as a real link does
  out: cli.File,                      // the recording to write
}

data Extract {
  is_raw: Bool,   // find frames at any bit, even if they're inverted or randomized
  replace: Bool,  // replace a folder of earlier results, and remove all that's in it
  out: cli.File,  // the folder to create for the results
}

type Recordings = List<cli.File> where it.size > 0
type Sources = List<(framing.DataChannel, cli.File)> where it.size > 0

Options is cli.Cli { command as "COMMAND" }
Build is cli.Cli { sources as "-c --channel N=FILE", out as "-o --out FILE" }
Extract is cli.Cli { is_raw as "--raw", out as "-o --out FOLDER" }

fn read_input(file: cli.File) -> List<u8> {
  io.read(file.path()) catch e { fail Failure.bad_input("{e}") }
}

fn build(options: Build, link: Link) {
  // Nothing is saved until each input has been found to be some other file.
  claim before io.save_or_print(target, _) {
    target is some(path) and every (_, source) in options.sources {
      io.is_same_file(source.path(), path) returned false
    }
  }

  out = options.out.path()
  var streams = Map<framing.DataChannel, framing.Stream>()
  for (channel, file) in options.sources {
    contents = read_input(file)
    is_output = io.is_same_file(file.path(), out) catch e { fail Failure.not_saved("{e}") }
    if is_output {
      fail Failure.bad_input("{file.text()} is both an input and the output")
    }

    streams.get_or_insert(channel, framing.Stream()).add_file(contents) catch e {
      fail Failure.bad_input("{file.text()}: {e}")
    }
  }

  var recording = framing.build(streams, link, options.first_counter) catch e {
    fail Failure.bad_input("{e}")
  }

  if options.randomize { randomizer.randomize(edit recording, link) }
  io.save_or_print(out, add => add(recording)) catch e { fail Failure.not_saved("{e}") }
}

// A recording that's ready to scan, and what was found while restoring it, if it was raw.
data Input { recording: List<u8>, raw_tally: raw.Tally? }

// A raw file's own bytes are dropped here, so that it takes no more memory than a clean one.
fn read_recording(file: cli.File, is_raw: Bool, link: Link) -> Input {
  contents = read_input(file)
  if not is_raw { return Input { recording: contents, raw_tally: none } }
  raw.Restored { recording, tally } = take raw.restore(contents, link)
  Input { recording, raw_tally: tally }
}

// Returns whether there's no sign of a loss.
fn extract(files: [cli.File], options: Extract, link: Link) -> Bool {
  // There are as many scans as recordings, and each frame that they find is used. The results
  // that are judged are those saved.
  claim before extraction.extract(heard, _) {
    recordings.scan.calls.size == files.size
      and (every recordings.scan(_, _) returned scan {
        every frame in scan.good_frames { heard.has(frame) }
      })
  }

  claim if succeeds {
    last extraction.extract returned results
      and result == results.is_complete()
      and any Output.save(_, saved, _) returned _ { identical(saved, results) }
  }

  output = Output(options.out.path(), options.out, files)
  inputs = files.map(file => read_recording(file, options.is_raw, link))
  var good_frames = List<Frame>(), summary = ""
  for index, file in files {
    scan = recordings.scan(inputs[index].recording, link)
    counts = if inputs[index].raw_tally is some(tally) { tally.summary() } else { scan.summary() }
    summary.add("{printf.replace_control_chars(file.text())}: {counts}\n")
    good_frames.extend(scan.good_frames)
  }

  if good_frames.is_empty() {
    hint = if options.is_raw { "" } else { ", or try --raw" }
    fail Failure.bad_input("no good frame was found. Check --frame-size and --spacecraft{hint}")
  }

  results = extraction.extract(good_frames, link) catch e { fail Failure.bad_input("{e}") }
  output.save(results, may_replace: options.replace)
  io.write_stdout(summary + results.summary()) catch e {
    fail Failure.not_saved("the results were saved, but the summary was lost: {e}")
  }

  results.is_complete()
}

fn report(exit_code: u8, message: Str) -> u8 {
  io.report(exit_code, "framex: {system.unquoted_line(message)}")
}

fn run(options: Options) -> u8 {
  // A folder is only replaced with --replace, if it's the output, if it was last seen to have a
  // file named requests.csv, and once no recording has been found to be stored in it.
  claim before file_trees.save_tree_with(target, tree, _) {
    not tree.replace_target
      or (options.command is :extract(files, Extract { replace: true, out, .. })
        and identical(target, out.path())
        and last folders.occupant_of(target) returned :earlier_results
        and every file in files { saving.is_stored_in(file.path(), target) returned false })
  }

  // Nor is it replaced until all that it holds has been checked.
  claim before file_trees.save_tree_with(target, tree, _) {
    not tree.replace_target
      or any Output.check_contents(checked, _) returned _ { identical(checked.path, target) }
  }

  // Any save clears the output's hidden copy, so none is tried while a recording is in that.
  claim before file_trees.save_tree_with(target, _, _) {
    options.command is :extract(files, Extract { out, .. })
      and identical(target, out.path())
      and every file in files { hidden_copy.holds(out, file.path()) returned false }
  }

  link = Link { spacecraft: options.spacecraft, frame_size: options.frame_size }
  match options.command {
    :build(build_options) => {
      build(build_options, link)
      0
    }
    :extract(files, extract_options) => if extract(files, extract_options, link) { 0 } else { 1 }
  }
}

fn main() -> u8 {
  options = cli.read<Options>("framex") catch e { return cli.report(e) }
  run(options) catch failure {
    match failure {
      :bad_input(message) => report(2, message)
      :not_saved(message) => report(3, message)
    }
  }
}
