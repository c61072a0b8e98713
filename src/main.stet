// The command line, and all that touches a file.

// No recording, however damaged, may trip an index or a sum.
must only panic explicitly

import cli
import error
import file_trees
import io
import printf
import system
import ./extraction { Extraction }
import ./folders { is_instrument_file, is_result, occupant_of, requests_name }
import ./frames { Frame, Link }
import ./framing
import ./hidden_copy
import ./instruments
import ./randomizer
import ./raw
import ./recordings
import ./rights

// The only ways to change a file are two that save all or nothing.
claim never uses files except [
  files.read,
  io.save_or_print,
  file_trees.save_tree_with,
  file_trees.TreeWriter.add_file,
]

// `build` is the only user of the one that saves a file, and `save_results` of the other.
claim never uses io.save_or_print except [build]
claim never uses file_trees.save_tree_with except [save_results]

// Builds a probe's frames, and recovers instrument packets from recordings of them.
data Options {
  frame_size: frames.FrameSize = 1115,  // the bytes in a frame, not counting its marker
  spacecraft: frames.Spacecraft = 1,    // the probe's number
  command: Command,
}

type Command =
  | build(Build)                              // pour files of packets into a recording
  | extract(recordings: Recordings, Extract)  // recover the packets from one or more recordings

data Build {
  sources: Sources,                   // a file of packets, and the channel that carries it
  first_counter: frames.Counter = 0,  // the counter of each channel's first frame
  randomize: Bool,                    // randomize each frame, as a real link does
  out: cli.File,                      // the recording to write
}

data Extract {
  is_raw: Bool,   // find frames at any bit, even if they're inverted or randomized
  replace: Bool,  // replace a folder of earlier results, and remove all that's in it
  out: cli.File,  // the folder to create for the results
}

type Recordings = List<cli.File> where it.size > 0
type Sources = List<(framing.DataChannel, cli.File)> where it.size > 0

Options is cli.Cli { command as "COMMAND" }
Build is cli.Cli { sources as "-c --channel N=FILE", out as "-o --out FILE" }
Extract is cli.Cli { is_raw as "--raw", out as "-o --out FOLDER" }

// Each case holds the message for the user.
type Failure = bad_input(Text) | not_saved(Text)

fn read_input(file: cli.File) -> List<u8> {
  io.read(file.path()) catch e { fail Failure.bad_input("{e}") }
}

fn build(options: Build, link: Link) {
  // Nothing is saved until each input has been found to be some other file.
  claim before io.save_or_print(target, _) {
    target is some(path) and every (_, source) in options.sources {
      io.is_same_file(source.path(), path) returned false
    }
  }

  out = options.out.path()
  var streams = Map<framing.DataChannel, framing.Stream>()
  for (channel, file) in options.sources {
    contents = read_input(file)
    is_output = io.is_same_file(file.path(), out) catch e { fail Failure.not_saved("{e}") }
    if is_output {
      fail Failure.bad_input("{file.text()} is both an input and the output")
    }

    streams.get_or_insert(channel, framing.Stream()).add_file(contents) catch e {
      fail Failure.bad_input("{file.text()}: {e}")
    }
  }

  var recording = framing.build(streams, link, options.first_counter) catch e {
    fail Failure.bad_input("{e}")
  }

  if options.randomize { randomizer.randomize(edit recording, link) }
  io.save_or_print(out, add => add(recording)) catch e { fail Failure.not_saved("{e}") }
}

// A recording that's ready to scan, and what was found while restoring it, if it was raw.
data Input { recording: List<u8>, raw_tally: raw.Tally? }

// A raw file's own bytes are dropped here, so that it takes no more memory than a clean one.
fn read_recording(file: cli.File, is_raw: Bool, link: Link) -> Input {
  contents = read_input(file)
  if not is_raw { return Input { recording: contents, raw_tally: none } }
  raw.Restored { recording, tally } = take raw.restore(contents, link)
  Input { recording, raw_tally: tally }
}

fn is_pipe(file: cli.File) -> Bool {
  stat = io.stat(file.path()) catch e { fail Failure.bad_input("{e}") }
  stat?.kind is some(:pipe)
}

// Returns whether there's no sign of a loss.
fn extract(files: [cli.File], options: Extract, link: Link) -> Bool {
  // There are as many scans as recordings, and each frame that they find is used. The results
  // that are judged are those saved.
  claim before extraction.extract(heard, _) {
    recordings.scan.calls.size == files.size
      and (every recordings.scan(_, _) returned scan {
        every frame in scan.good_frames { heard.has(frame) }
      })
  }

  claim if succeeds {
    last extraction.extract returned results
      and result == results.is_complete()
      and any save_results(saved, _, _, _) returned _ { identical(saved, results) }
  }

  // This comes first, since a named pipe may be gone once it has been read.
  has_pipe = files.any(is_pipe)
  inputs = files.map(file => read_recording(file, options.is_raw, link))
  var good_frames = List<Frame>(), summary = ""
  for index, file in files {
    scan = recordings.scan(inputs[index].recording, link)
    counts = if inputs[index].raw_tally is some(tally) { tally.summary() } else { scan.summary() }
    summary.add("{printf.replace_control_chars(file.text())}: {counts}\n")
    good_frames.extend(scan.good_frames)
  }

  if good_frames.is_empty() {
    hint = if options.is_raw { "" } else { ", or try --raw" }
    fail Failure.bad_input("no good frame was found. Check --frame-size and --spacecraft{hint}")
  }

  results = extraction.extract(good_frames, link) catch e { fail Failure.bad_input("{e}") }
  save_results(results, files, has_pipe, options)
  io.write_stdout(summary + results.summary()) catch e {
    fail Failure.not_saved("the results were saved, but the summary was lost: {e}")
  }

  results.is_complete()
}

fn save_results(results: Extraction, files: [cli.File], has_pipe: Bool, options: Extract) {
  out = options.out.path()
  if options.replace and is_working_in_results(out) {
    fail not_replaced(out, "run this from outside it")
  }

  check_hidden_copy(files, has_pipe, options.out) catch io.Error(e) {
    fail Failure.not_saved("couldn't create the folder {out.display()}: {e.reason}")
  }

  // Even a save that fails clears the hidden copy, so the folder is judged before any is tried. If
  // it can't be looked at, the save says why.
  match some(occupant_of(out)) catch _ { none } {
    some(:earlier_results) if options.replace =>
      return replace_results(results, files, has_pipe, options)
    some(:empty_folder) => check_rights(out, rights.before_saving(out))
    else => {}
  }

  // This can't remove a file from the folder, whatever others are doing. It may still find earlier
  // results, if another run has just saved them or it puts back those that a killed run had moved.
  write_folder(results, has_pipe, options, replace: false) catch error.Error(e) {
    refusal = "couldn't create the folder {out.display()}: {e}"

    // A folder that's named as `.` is invalid, whatever it holds.
    if e.code != "exists" and e.code != "invalid" { fail Failure.not_saved(refusal) }
    occupant = occupant_of(out) catch unreadable {
      fail Failure.not_saved(if options.replace { "{refusal}, and {unreadable}" } else { refusal })
    }

    match (occupant, options.replace) {
      (:earlier_results, true) => replace_results(results, files, has_pipe, options)
      (:earlier_results, false) =>
        fail Failure.not_saved("{refusal}. To replace the results in it, add --replace")
      (:other_files, true) => fail not_replaced(out, "it has no file named {requests_name}")
      else => fail Failure.not_saved(refusal)
    }
  }
}

// Unlike `occupant_of`, this follows a link at the output's name. A working folder that was removed
// or can't be searched doesn't stop a run, and the runtime never lets a save remove it anyway.
fn is_working_in_results(out: Path) -> Bool {
  (io.is_within(".", out) and folders.has_requests(out)) catch _ { false }
}

fn check_hidden_copy(files: [cli.File], has_pipe: Bool, out: cli.File) {
  for file in files {
    if hidden_copy.holds(out, file.path()) {
      fail Failure.bad_input(
        "{file.text()} is in the hidden copy of {out.text()}, so saving would remove it"
      )
    }
  }

  if has_pipe and hidden_copy.find_other(out) is some(path) { fail may_feed_pipe(path) }
}

fn may_feed_pipe(entry: Str) -> Failure {
  :bad_input("saving would remove {entry}, and a recording that's a pipe may come from it")
}

fn not_replaced(out: Path, reason: Str) -> Failure {
  :not_saved("couldn't replace the folder {out.display()}: {reason}")
}

fn replace_results(results: Extraction, files: [cli.File], has_pipe: Bool, options: Extract) {
  out = options.out.path()
  if out.name() is none { fail not_replaced(out, "give its own name, and not . or ..") }
  for file in files {
    is_inside = is_stored_in(file.path(), out) catch e { fail not_replaced(out, "{e}") }
    if is_inside {
      fail Failure.bad_input("{file.text()} is in {out.display()}, so --replace would remove it")
    }
  }

  check_contents(results, has_pipe, out)
  check_rights(out, rights.before_saving(out))
  write_folder(results, has_pipe, options, replace: true) catch error.Error(e) {
    fail not_replaced(out, rights.after_failure(out, e)?.message else "{e}")
  }
}

// Fails if the earlier results' folder holds something that this run mustn't remove.
fn check_contents(results: Extraction, has_pipe: Bool, out: Path) {
  claim if succeeds {
    last io.list(out) returned held
      and (not has_pipe or every entry in held { is_result(entry.name, entry.stat.kind) })
      and (not results.files.by_instrument.is_empty()
        or every entry in held { not is_instrument_file(entry.name, entry.stat.kind) })
  }

  entries = io.list(out) catch e { fail not_replaced(out, "{e}") }
  if has_pipe
      and entries.first_where(entry => not is_result(entry.name, entry.stat.kind)) is some(other) {
    fail may_feed_pipe("{other.name} from {out.display()}")
  }

  had_packets = entries.any(entry => is_instrument_file(entry.name, entry.stat.kind))
  if had_packets and results.files.by_instrument.is_empty() {
    kept = "the instruments' files in {out.display()} were kept"
    fail Failure.bad_input("no packet was found, so {kept}. Check --frame-size")
  }
}

fn check_rights(out: Path, objection: rights.Objection?) {
  if objection is some(reason) { fail not_replaced(out, reason.message) }
}

// A pipe stores nothing, and `is_within` can't place the one that a shell's `<(…)` names.
fn is_stored_in(input: Path, folder: Path) -> Bool {
  claim if succeeds and not result {
    io.is_within(input, folder) returned false
      or (last io.stat(input) returned some(stat) and stat.kind is :pipe)
  }

  io.stat(input)?.kind is not some(:pipe) and io.is_within(input, folder)
}

// The folder appears whole or not at all, so an earlier run's files are never taken for this one's.
fn write_folder(results: Extraction, has_pipe: Bool, options: Extract, replace: Bool) {
  out = options.out.path()
  tree = system.TreeOptions {
    max_total_bytes: Size.largest(),
    mode: 0o666,
    allow_empty_target: true,
    replace_target: replace,
  }

  file_trees.save_tree_with(out, tree, (edit folder) => {
    for instrument, file in results.files.by_instrument {
      folder.add_file(instruments.file_name(instrument), add => add(file.bytes))
    }

    folder.add_file(requests_name, add => add(results.requests.csv()))

    // Writing can take seconds, and meanwhile someone may have put the folder to another use.
    if replace {
      occupant = occupant_of(out) catch e { fail e.error() }
      if occupant is not :earlier_results { fail error.other("its {requests_name} is gone") }
      check_contents(results, has_pipe, out)
    }

    check_rights(out, rights.while_saving(options.out)) catch io.Error(e) { fail e.error() }
  })
}

fn report(exit_code: u8, message: Str) -> u8 {
  io.report(exit_code, "framex: {system.unquoted_line(message)}")
}

fn run(options: Options) -> u8 {
  // A folder is only replaced with --replace, if it's the output, if it was last seen to have a
  // file named requests.csv, and once no recording has been found to be stored in it.
  claim before file_trees.save_tree_with(target, tree, _) {
    not tree.replace_target
      or (options.command is :extract(files, Extract { replace: true, out, .. })
        and identical(target, out.path())
        and last occupant_of(target) returned :earlier_results
        and every file in files { is_stored_in(file.path(), target) returned false })
  }

  // Nor is it replaced until all that it holds has been checked.
  claim before file_trees.save_tree_with(target, tree, _) {
    not tree.replace_target or check_contents(out: target) returned _
  }

  // Any save clears the output's hidden copy, so none is tried while a recording is in that.
  claim before file_trees.save_tree_with(target, _, _) {
    options.command is :extract(files, Extract { out, .. })
      and identical(target, out.path())
      and every file in files { hidden_copy.holds(out, file.path()) returned false }
  }

  link = Link { spacecraft: options.spacecraft, frame_size: options.frame_size }
  match options.command {
    :build(build_options) => {
      build(build_options, link)
      0
    }
    :extract(files, extract_options) => if extract(files, extract_options, link) { 0 } else { 1 }
  }
}

fn main() -> u8 {
  options = cli.read<Options>("framex") catch e { return cli.report(e) }
  run(options) catch failure {
    match failure {
      :bad_input(message) => report(2, message)
      :not_saved(message) => report(3, message)
    }
  }
}
