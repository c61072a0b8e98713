// Who may do what with a folder. A save puts a new folder in place of the output, and that one gets
// its group and its access lists from the parent folder, and not from the one that it replaces.
//
// Rule 11 says that nobody may gain a right by that. A save has three checks for it:
// - `before_saving` predicts the new folder, so that most refusals come before anything is touched.
//   It objects only when it's sure, since the new folder also depends on the umask and the disk.
// - `while_saving` looks at the folder that was really built. This is the one that keeps the rule.
// - `after_failure` refuses nothing more. `file_trees` has its own check on the group, but says
//   only that access is denied, so this finds the reason to give the user.
import cli
import error
import file_details
import io
import unix { FileInfo, Process }
import ./folders
import ./hidden_copy

// The parts of a mode.
const set_group_bit = 0o2000  // What's made in the folder gets the folder's group.
const sticky_bit = 0o1000
const permission_mask = 0o777
const group_mask = 0o070
const group_shift = 3
const shared_write_mask = 0o022  // writing by the group, and by everyone else
const all_bits = 7               // read, write and search

pub table Objection | message: Str {
  lost_list         | "the new one would lack its access list"
  lost_group        | "the new one would lack its group, whose rights differ from everyone else's"
  wider_list        | "the new one would inherit an access list that gives someone more rights"
  wider_mode        | "the new one would have a mode that gives someone more rights"
  no_new_folder     | "its hidden copy is gone"
}

// Rights that can't be read raise no objection yet.
pub fn before_saving(out: Path) -> Objection? {
  (current, parent) = (of_folder(out), of_folder("{out}/..")) catch _ { return none }
  if current.owner != Process.user() { return none }  // A save refuses such a folder itself.

  // Some disks always pass on the parent's group, so a folder that has it isn't sure to lose it.
  may_keep_group = current.group == parent.group
  group_bits = current.group_bits() & (bits_for(parent.default_list, :mask) else all_bits)
  current.objection_to(Rights {
    owner: current.owner,
    group: if may_keep_group { current.group } else { usual_new_group(parent.mode, parent.group) },
    mode: (current.mode & ~group_mask) | (group_bits << group_shift),
    access_list: beyond_mode(parent.default_list),
    default_list: parent.default_list,
  })
}

pub fn while_saving(out: cli.File) -> Objection? {
  if not folders.is_folder(out.path()) { return none }

  current = of_folder(out.path())
  new_folders = hidden_copy.new_folders(out)
  if new_folders.is_empty() { return :no_new_folder }
  for folder in new_folders {
    if current.objection_to(of_folder(folder)) is some(objection) { return objection }
  }

  none
}

// This goes by modes alone, as `file_trees` does.
pub fn after_failure(out: Path, failure: error.Error) -> Objection? {
  if failure.code != "denied" { return none }

  current = of_folder(out) catch _ { return none }
  parent = try (file_details.metadata("{out}/..", follow: true) catch _ { none })
  is_for_group = current.owner == Process.user()
    and current.group != usual_new_group(parent.mode, parent.group)
    and current.group_bits() != current.other_bits()
  if is_for_group { :lost_group } else { none }
}

// The group that a new folder gets on most disks.
fn usual_new_group(parent_mode: Int, parent_group: Int) -> Int {
  if parent_mode & set_group_bit != 0 { parent_group } else { Process.group() }
}

type Bits = Int where 0 <= it <= all_bits

// An entry of a POSIX access list. The mask limits all but the owner and everyone else.
type Holder = owner | user(Int) | own_group | group(Int) | mask | everyone_else
data Entry { holder: Holder, bits: Bits }

type Rights {
  owner: Int,
  group: Int,
  mode: Int,                  // If there's an access list, the group's bits are its mask.
  access_list: List<Entry>,   // without the entries that the mode repeats
  default_list: List<Entry>,  // what's inherited by all that's made in the folder
}

fn of_folder(path: Path) -> Rights {
  folder = io.Folder.open_to_read(path)
  metadata = file_details.metadata_of(folder)
  Rights {
    owner: metadata.user,
    group: metadata.group,
    mode: metadata.mode,
    access_list: beyond_mode(read_list(folder, "system.posix_acl_access")),
    default_list: read_list(folder, "system.posix_acl_default"),
  }
}

// Linux gives a version in four bytes, and then eight for each entry.
fn read_list(folder: io.Folder, attribute: Str) -> List<Entry> {
  match FileInfo.get_attribute(folder.handle, attribute) {
    :ok(bytes) => {
      entries = bytes.strip_prefix([2, 0, 0, 0]) else fail folder.error("", :invalid)
      entries.chunks(8).map(entry => parse_entry(entry) else fail folder.error("", :invalid))
    }
    :failed(:missing | :unsupported) => []
    :failed(reason) => fail folder.error("", reason)
  }
}

fn parse_entry(bytes: [u8]) -> Entry? {
  id = try bytes.le32(4)
  holder: Holder = match try bytes.le16(0) {
    1 => :owner
    2 => :user(id)
    4 => :own_group
    8 => :group(id)
    16 => :mask
    32 => :everyone_else
    else => return none
  }

  Entry { holder, bits: try Bits.of(try bytes.le16(2)) }
}

fn bits_for(list: [Entry], holder: Holder) -> Bits? {
  list.first_where(entry => entry.holder == holder)?.bits
}

// A list with no mask says no more than a mode.
fn beyond_mode(list: [Entry]) -> List<Entry> {
  if bits_for(list, :mask) is none { return [] }
  list.filter(entry => entry.holder is :user(_) | :own_group | :group(_))
}

fn Rights.group_bits(self) -> Int { (@mode & group_mask) >> group_shift }
fn Rights.other_bits(self) -> Int { @mode & all_bits }

// Returns why a folder with these rights can't give way to one with `next`, if it can't.
fn Rights.objection_to(self, next: Rights) -> Objection? {
  keeps_access_list = @access_list.is_empty()
    or (next.access_list == @access_list and next.group_bits() == @group_bits())
  keeps_default_list = @default_list.is_empty() or next.default_list == @default_list
  if not (keeps_access_list and keeps_default_list) { return :lost_list }
  if next.group != @group and @group_matters() { return :lost_group }
  if @access_list.is_empty() {
    for entry in next.access_list {
      if entry.bits & next.group_bits() & ~@least_bits(entry.holder) != 0 { return :wider_list }
    }
  }

  // Without the sticky bit, whoever may write in a folder may also remove other people's files.
  frees_files = @mode & ~next.mode & sticky_bit != 0 and next.mode & shared_write_mask != 0
  if frees_files or next.mode & ~@mode & permission_mask != 0 { :wider_mode } else { none }
}

// Whether being in the folder's group makes a difference to anyone.
fn Rights.group_matters(self) -> Bool {
  own_bits = (bits_for(@access_list, :own_group) else all_bits) & @group_bits()
  own_bits != @other_bits()
    or @access_list.any(entry => entry.holder is :group(_) and own_bits & ~entry.bits != 0)
}

// What the mode alone gives to everyone whom the holder may stand for.
fn Rights.least_bits(self, holder: Holder) -> Int {
  match holder {
    :user(id) if id == @owner => all_bits  // Such an entry has no effect.
    :own_group => @group_bits()
    :group(id) if id == @group => @group_bits()
    else => @group_bits() & @other_bits()
  }
}
