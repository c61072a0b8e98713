// Saves a run's results as a folder, or refuses to. `Output.save` has the refusals in their order,
// and `Output.check_again` has those that are checked once more while the folder is being written.
import cli
import error
import file_trees
import io
import system
import ./extraction { Extraction }
import ./failures { Failure }
import ./folders { is_instrument_file, is_result, occupant_of, requests_name }
import ./hidden_copy
import ./instruments
import ./rights

// Where a run's results go, and the recordings that saving them mustn't remove.
pub type Output {
  pub readonly path: Path,
  pub readonly argument: cli.File,  // the same folder, as the command line gave it
  pub readonly recordings: [cli.File],
  has_pipe: Bool,
}

// Call this before reading the recordings, since a named pipe may be gone once it has been read.
// The caller makes the path, since check can only trace it to --out from the option's own field.
pub fn Output.new(path: Path, argument: cli.File, recordings: [cli.File]) -> Output {
  claim if succeeds {
    identical(result.path, path)
      and identical(result.argument, argument)
      and identical(result.recordings, recordings)
  }

  has_pipe = recordings.any(file => is_pipe(file.path())) catch e { fail Failure.bad_input("{e}") }
  Output { path, argument, recordings, has_pipe }
}

pub fn Output.save(self, results: Extraction, may_replace: Bool) {
  if may_replace { check_run_from_outside(@path) }
  @check_hidden_copy() catch io.Error(e) { fail not_created(@path, "{e.reason}") }

  // Even a write that fails clears the hidden copy, so the folder is judged before any is tried. If
  // it can't be looked at, the write says why.
  occupant = some(occupant_of(@path)) catch _ { none }
  if occupant is some(:empty_folder) { check_rights(@path, rights.before_saving(@path)) }
  if not (may_replace and occupant is some(:earlier_results)) {
    obstacle = @try_to_create(results) else return
    check_can_replace_instead(@path, obstacle, may_replace)
  }

  // From here on, the folder has earlier results, and the user has asked to replace them.
  check_own_name(@path)
  @check_recordings_are_outside()
  @check_contents(results)
  check_rights(@path, rights.before_saving(@path))
  @write(results, replace: true) catch error.Error(e) {
    check_rights(@path, rights.after_failure(@path, e))
    fail not_replaced(@path, "{e}")
  }
}

// Writing can take seconds, and meanwhile someone may have put the folder to another use.
fn Output.check_again(self, results: Extraction, replace: Bool) {
  if replace {
    if occupant_of(@path) is not :earlier_results {
      fail error.other("its {requests_name} is gone")
    }

    @check_contents(results)
  }

  check_rights(@path, rights.while_saving(@argument))
}

// The folder appears whole or not at all, so an earlier run's files are never taken for this one's.
// Without `replace`, this can't remove a file from the folder, whatever others are doing.
fn Output.write(self, results: Extraction, replace: Bool) {
  tree = system.TreeOptions {
    max_total_bytes: Size.largest(),
    mode: 0o666,
    allow_empty_target: true,
    replace_target: replace,
  }

  file_trees.save_tree_with(@path, tree, (edit writer) => {
    for instrument, file in results.files.by_instrument {
      writer.add_file(instruments.file_name(instrument), add => add(file.bytes))
    }

    writer.add_file(requests_name, add => add(results.requests.csv()))
    @check_again(results, replace) catch io.Error(e) { fail e.error() }
  })
}

// Returns what was in the way, or none if the results were saved.
fn Output.try_to_create(self, results: Extraction) -> error.Error? {
  @write(results, replace: false) catch error.Error(e) { return e }
  none
}

// Creating the folder may run into earlier results that weren't there at first, if another run has
// just saved them, or it put back those that a killed run had moved. Any other obstacle is final.
fn check_can_replace_instead(out: Path, obstacle: error.Error, may_replace: Bool) {
  // A folder that's named as `.` is invalid, whatever it holds.
  may_be_taken = obstacle.code == "exists" or obstacle.code == "invalid"
  if not may_be_taken { fail not_created(out, "{obstacle}") }

  occupant = occupant_of(out) catch unreadable {
    fail not_created(out, if may_replace { "{obstacle}, and {unreadable}" } else { "{obstacle}" })
  }

  match (occupant, may_replace) {
    (:earlier_results, true) => {}
    (:earlier_results, false) =>
      fail not_created(out, "{obstacle}. To replace the results in it, add --replace")
    (:other_files, true) => fail not_replaced(out, "it has no file named {requests_name}")
    else => fail not_created(out, "{obstacle}")
  }
}

// Unlike `occupant_of`, this follows a link at the output's name. A working folder that was removed
// or can't be searched doesn't stop a run, and the runtime never lets a save remove it anyway.
fn check_run_from_outside(out: Path) {
  is_inside = (io.is_within(".", out) and folders.has_requests(out)) catch _ { false }
  if is_inside { fail not_replaced(out, "run this from outside it") }
}

fn Output.check_hidden_copy(self) {
  for file in @recordings {
    if hidden_copy.holds(@argument, file.path()) {
      fail Failure.bad_input(
        "{file.text()} is in the hidden copy of {@argument.text()}, so saving would remove it"
      )
    }
  }

  if @has_pipe and hidden_copy.find_other(@argument) is some(path) { fail may_feed_pipe(path) }
}

fn check_own_name(out: Path) {
  if out.name() is none { fail not_replaced(out, "give its own name, and not . or ..") }
}

fn Output.check_recordings_are_outside(self) {
  for file in @recordings {
    is_inside = is_stored_in(file.path(), @path) catch e { fail not_replaced(@path, "{e}") }
    if is_inside {
      fail Failure.bad_input("{file.text()} is in {@path.display()}, so --replace would remove it")
    }
  }
}

// Fails if the earlier results' folder holds something that this run mustn't remove.
fn Output.check_contents(self, results: Extraction) {
  claim if succeeds {
    last io.list(@path) returned held
      and (not @has_pipe or every entry in held { is_result(entry.name, entry.stat.kind) })
      and (not results.files.by_instrument.is_empty()
        or every entry in held { not is_instrument_file(entry.name, entry.stat.kind) })
  }

  entries = io.list(@path) catch e { fail not_replaced(@path, "{e}") }
  if @has_pipe
      and entries.first_where(entry => not is_result(entry.name, entry.stat.kind)) is some(other) {
    fail may_feed_pipe("{other.name} from {@path.display()}")
  }

  had_packets = entries.any(entry => is_instrument_file(entry.name, entry.stat.kind))
  if had_packets and results.files.by_instrument.is_empty() {
    kept = "the instruments' files in {@path.display()} were kept"
    fail Failure.bad_input("no packet was found, so {kept}. Check --frame-size")
  }
}

fn check_rights(out: Path, objection: rights.Objection?) {
  if objection is some(reason) { fail not_replaced(out, reason.message) }
}

fn is_pipe(input: Path) -> Bool { io.stat(input)?.kind is some(:pipe) }

// A pipe stores nothing, and `is_within` can't place the one that a shell's `<(…)` names.
fn is_stored_in(input: Path, folder: Path) -> Bool {
  claim if succeeds and not result {
    io.is_within(input, folder) returned false
      or (last io.stat(input) returned some(stat) and stat.kind is :pipe)
  }

  not is_pipe(input) and io.is_within(input, folder)
}

fn not_created(out: Path, reason: Str) -> Failure {
  :not_saved("couldn't create the folder {out.display()}: {reason}")
}

fn not_replaced(out: Path, reason: Str) -> Failure {
  :not_saved("couldn't replace the folder {out.display()}: {reason}")
}

fn may_feed_pipe(entry: Str) -> Failure {
  :bad_input("saving would remove {entry}, and a recording that's a pipe may come from it")
}
