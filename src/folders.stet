// Recognizes a folder of results, and the files that belong in one. Nothing here changes a file.
import io
import system
import ./instruments

// Every folder of results has this file, so it's also what marks one.
pub const requests_name = "requests.csv"

// What's at the output's name. A link is never followed.
pub type Occupant = earlier_results | other_files | empty_folder | not_a_folder

pub fn occupant_of(out: Path) -> Occupant {
  claim if succeeds and result is :earlier_results {
    any io.stat_no_follow(path) returned some(stat) {
      identical(path, requests_in(out)) and stat.kind is :file
    }
  }

  if not is_folder(out) { return :not_a_folder }
  if has_requests(out) { return :earlier_results }
  if io.list_names(out).is_empty() { :empty_folder } else { :other_files }
}

// A link to a folder doesn't count.
pub fn is_folder(path: Path) -> Bool { io.stat_no_follow(path)?.kind is some(:folder) }

pub fn has_requests(folder: Path) -> Bool {
  io.stat_no_follow(requests_in(folder))?.kind is some(:file)
}

fn requests_in(folder: Path) -> Path { "{folder}/{requests_name}" }

pub fn is_result(name: Str, kind: system.FileKind) -> Bool {
  (kind is :file and name == requests_name) or is_instrument_file(name, kind)
}

pub fn is_instrument_file(name: Str, kind: system.FileKind) -> Bool {
  kind is :file and instruments.is_file_name(name)
}
