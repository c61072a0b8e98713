// Looks into the hidden folder that `file_trees` makes beside an output. A save builds the new
// results there, and first removes whatever a killed run left in it.
import cli
import io
import system
import ./folders { is_folder, is_result }

// The copy is named like this, and so are the save's own files and folders in it.
const prefix = ".partial-tree-"
const max_name_bytes = 255

// Where an output's copy would be.
type Place =
  | nowhere   // The output has no name of its own, as with `.`.
  | at(Path)  // The copy is named after the output.
  | hashed    // That name would be too long. See the end of this file.

fn place_for(out: cli.File) -> Place {
  own_name = out.path().name() else return :nowhere
  name = concat(["{prefix}of-", own_name.bytes])
  if name.size > max_name_bytes { :hashed } else { :at(beside(out, system.decode_file_name(name))) }
}

// Check warns that it can't trace this path, but the limits' entry for an output covers its copy.
fn beside(out: cli.File, name: Str) -> Path { "{out.setting().parent_folder()}/{name}" }

// Returns the folders that are taken to be the output's hidden copy.
fn find(out: cli.File) -> List<Path> {
  match place_for(out) {
    :nowhere => []
    :at(folder) => if is_folder(folder) { [folder] } else { [] }
    :hashed => hashed_copies_beside(out)
  }
}

// Whether the input is anywhere under the output's hidden copy.
pub fn holds(out: cli.File, input: Path) -> Bool {
  match place_for(out) {
    :nowhere => false
    :at(folder) => is_folder(folder) and is_under(input, folder)
    :hashed => is_under_hashed_copy(input)
  }
}

fn is_under(input: Path, folder: Path) -> Bool {
  real_path(folder) is some(top) and real_path(input) is some(path) and path.starts_with("{top}/")
}

// A pipe may have no path, and nor has a file that was removed while it was open.
fn real_path(path: Path) -> Text? {
  some(io.real_path(path)) catch io.Error { reason: :missing, .. } { none }
}

// Returns the path of something in the hidden copy that's neither the save's own nor a result.
pub fn find_other(out: cli.File) -> Text? {
  for folder in find(out) {
    for entry in io.walk(folder, _ => true) {
      name = entry.name.cut_last('/').1 else entry.name
      if not name.starts_with(prefix) and not is_result(name, entry.stat.kind) {
        return "{folder.display()}/{entry.name}"
      }
    }
  }

  none
}

// During a save, returns the folder that it's building, and those in any other hashed copies.
pub fn new_folders(out: cli.File) -> List<Path> {
  find(out).flat_map(top => {
    // A save that can't clear the copy makes another of the same name inside it.
    name = system.decode_file_name((top.name() else panic("a copy has a name")).bytes)
    var innermost = top
    while is_folder("{innermost}/{name}") { innermost = "{innermost}/{name}" }

    var found = List<Path>()
    for entry in io.list(innermost) {
      if entry.stat.kind is :folder { found.push("{innermost}/{entry.name}") }
    }

    found
  })
}

// The rest of this file is about a copy that has a hash in place of the output's name. We can't
// work the hash out, so there's one rule: any folder with such a name is taken to be this output's
// copy.

fn is_hashed(name: Str) -> Bool {
  hash = name.strip_prefix(prefix) else return false
  hash.has('-') and hash.split('-').all(number => number.to_u64() is not none)
}

// This finds none unless the output exists, since only then do the limits let us list its parent.
fn hashed_copies_beside(out: cli.File) -> List<Path> {
  if not is_folder(out.path()) { return [] }
  names = io.list_names("{out.path()}/..").filter(name => is_hashed(name))
  names.map(name => beside(out, name)).filter(is_folder)
}

// An input has to be kept even if the copies can't be listed, so this goes by its own path.
fn is_under_hashed_copy(input: Path) -> Bool {
  real_path(input) is some(path) and path.split('/').any(is_hashed)
}
