// Who may do what with a folder. A save puts a new folder in place of the output, and that one gets
// its group and its access lists from the parent folder, and not from the one that it replaces.
import file_details
import io
import unix { FileInfo, Process }

const sticky_bit = 0o1000
const set_group_bit = 0o2000

type Bits = Int where 0 <= it <= 7  // read, write and search

// An entry of a POSIX access list. The mask limits all but the owner and everyone else.
type Holder = owner | user(Int) | own_group | group(Int) | mask | everyone_else
data Entry { holder: Holder, bits: Bits }

pub type Rights {
  owner: Int,
  group: Int,
  mode: Int,                  // If there's an access list, the group's bits are its mask.
  access_list: List<Entry>,   // without the entries that the mode repeats
  default_list: List<Entry>,  // what's inherited by all that's made in the folder
}

pub fn of_folder(path: Path) -> Rights {
  folder = io.Folder.open_to_read(path)
  metadata = file_details.metadata_of(folder)
  Rights {
    owner: metadata.user,
    group: metadata.group,
    mode: metadata.mode,
    access_list: beyond_mode(read_list(folder, "system.posix_acl_access")),
    default_list: read_list(folder, "system.posix_acl_default"),
  }
}

// Linux gives a version in four bytes, and then eight for each entry.
fn read_list(folder: io.Folder, attribute: Str) -> List<Entry> {
  match FileInfo.get_attribute(folder.handle, attribute) {
    :ok(bytes) => {
      entries = bytes.strip_prefix([2, 0, 0, 0]) else fail folder.error("", :invalid)
      entries.chunks(8).map(entry => parse_entry(entry) else fail folder.error("", :invalid))
    }
    :failed(:missing | :unsupported) => []
    :failed(reason) => fail folder.error("", reason)
  }
}

fn parse_entry(bytes: [u8]) -> Entry? {
  id = try bytes.le32(4)
  holder: Holder = match try bytes.le16(0) {
    1 => :owner
    2 => :user(id)
    4 => :own_group
    8 => :group(id)
    16 => :mask
    32 => :everyone_else
    else => return none
  }

  Entry { holder, bits: try Bits.of(try bytes.le16(2)) }
}

fn bits_for(list: [Entry], holder: Holder) -> Bits? {
  list.first_where(entry => entry.holder == holder)?.bits
}

// A list with no mask says no more than a mode.
fn beyond_mode(list: [Entry]) -> List<Entry> {
  if bits_for(list, :mask) is none { return [] }
  list.filter(entry => entry.holder is :user(_) | :own_group | :group(_))
}

fn Rights.group_bits(self) -> Int { (@mode >> 3) & 7 }
fn Rights.other_bits(self) -> Int { @mode & 7 }

pub table Change | message: Str {
  lost_list      | "the new one would lack its access list"
  lost_group     | "the new one would lack its group, whose rights differ from everyone else's"
  wider_list     | "the new one would inherit an access list that gives someone more rights"
  wider_mode     | "the new one would have a mode that gives someone more rights"
}

// Returns why a folder with these rights can't give way to one with `next`, if it can't.
pub fn Rights.change_to(self, next: Rights) -> Change? {
  keeps_access_list = @access_list.is_empty()
    or (next.access_list == @access_list and next.group_bits() == @group_bits())
  keeps_default_list = @default_list.is_empty() or next.default_list == @default_list
  if not (keeps_access_list and keeps_default_list) { return :lost_list }
  if next.group != @group and @group_matters() { return :lost_group }
  if @access_list.is_empty() {
    for entry in next.access_list {
      if entry.bits & next.group_bits() & ~@least_bits(entry.holder) != 0 { return :wider_list }
    }
  }

  // Without the sticky bit, whoever may write in a folder may also remove other people's files.
  frees_files = @mode & ~next.mode & sticky_bit != 0 and next.mode & 0o022 != 0
  if frees_files or next.mode & ~@mode & 0o777 != 0 { :wider_mode } else { none }
}

// Whether being in the folder's group makes a difference to anyone.
fn Rights.group_matters(self) -> Bool {
  own_bits = (bits_for(@access_list, :own_group) else 7) & @group_bits()
  own_bits != @other_bits()
    or @access_list.any(entry => entry.holder is :group(_) and own_bits & ~entry.bits != 0)
}

// What the mode alone gives to everyone whom the holder may stand for.
fn Rights.least_bits(self, holder: Holder) -> Int {
  match holder {
    :user(id) if id == @owner => 7  // Such an entry has no effect.
    :own_group => @group_bits()
    :group(id) if id == @group => @group_bits()
    else => @group_bits() & @other_bits()
  }
}

// Returns a change that saving in place of the folder is sure to make. There may be one even if
// this finds none, since the new folder also depends on the umask and the disk.
pub fn foresee(folder: Path) -> Change? {
  (current, parent) = (of_folder(folder), of_folder("{folder}/.."))
  if current.owner != Process.user() { return none }  // A save refuses such a folder itself.

  // Some disks pass on a folder's group even without the bit that asks for that.
  inherits_group = parent.mode & set_group_bit != 0 or parent.group == current.group
  mask = bits_for(parent.default_list, :mask) else 7
  current.change_to(Rights {
    owner: current.owner,
    group: if inherits_group { parent.group } else { Process.group() },
    mode: current.mode & (0o7707 | (mask << 3)),
    access_list: beyond_mode(parent.default_list),
    default_list: parent.default_list,
  })
}

// Whether the folder's group explains why `file_trees` denied replacing it. That only goes by
// modes.
pub fn is_denied_for_group(folder: Path) -> Bool {
  current = of_folder(folder)
  parent = file_details.metadata("{folder}/..", follow: true) else return false
  new_group = if parent.mode & set_group_bit != 0 { parent.group } else { Process.group() }
  current.owner == Process.user()
    and current.group != new_group
    and current.group_bits() != current.other_bits()
}
