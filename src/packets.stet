// CCSDS space packets. Each is a header of six bytes, and then 1 to 65,536 bytes of data.
//
//   3 bits   version, which is 0
//   2 bits   flags
//   11 bits  the instrument (APID), or all ones for idle fill
//   16 bits  sequence flags and count
//   16 bits  the size of the data, less one
import ./transmissions { are_packets, end_of }

const header_size = 6
pub const min_size = header_size + 1
const max_size = header_size + 65_536
pub const idle_id = 0x7ff
const idle_byte: u8 = 0x55

pub type PacketSize = Int where min_size <= it <= max_size
pub type Instrument = Int where 0 <= it < idle_id

// What stands at a place where a packet should begin.
pub type Header =
  | sized(PacketSize)  // The packet's data may still be cut short.
  | cut_short
  | bad_version

pub fn header_at(bytes: [u8], at: Size) -> Header {
  // The claims about runs rest on this function, so it's tied to the layout above.
  claim (result is :cut_short) == (bytes.size - at < 6)
  claim (result is :bad_version) == (bytes.size - at >= 6 and bytes[at] >= 32)
  claim if result is :sized(size) { size == 6 + Int(bytes[at + 4]) * 256 + bytes[at + 5] + 1 }

  if at > bytes.size - header_size { return :cut_short }
  if bytes[at] >> 5 != 0 { return :bad_version }
  :sized(min_size + Int(bytes.load_be16(at + 4)))
}

// Returns none for idle fill.
pub fn instrument_of(packet: [u8]) -> Instrument? {
  require packet.size >= min_size

  Instrument.of(Int(packet.load_be16(0) & idle_id))
}

pub spec fn idle_bytes(size: PacketSize) -> [u8] {
  [0x07, 0xff, 0xc0, 0x00, u8((size - 7) / 256), u8((size - 7) % 256)]
    + repeated_byte(0x55, size - 6)
}

pub fn idle(size: PacketSize) -> List<u8> {
  claim result.size == size and header_at(result, 0) == :sized(size)
  claim instrument_of(result) is none
  claim result == idle_bytes(size)

  var packet = List.filled(size, idle_byte)
  packet.store_be16(0, idle_id)
  packet.store_be16(2, 0xc000)  // It's not a segment of a larger packet.
  packet.store_be16(4, u16(size - min_size))
  packet
}

// Each case has the offset of the packet in its file.
pub type BadPacket = cut_short(Size) | bad_version(Size)

BadPacket is Shown {
  fn text(self) -> Text {
    match self {
      :cut_short(at) => "the packet at byte {at} is cut short"
      :bad_version(at) => "there's no space packet at byte {at}"
    }
  }
}

pub spec fn is_whole(packet: [u8]) -> Bool { packet.size == end_of(packet, 0) and packet[0] < 32 }

// Splits a file that holds whole packets, one after another.
pub fn split(file: [u8]) -> List<[u8]> {
  claim if succeeds {
    result.flat_map(packet => packet) == file and every packet in result { is_whole(packet) }
  }

  // No such file is refused.
  claim every starts: List<Int> {
    if are_packets(file, starts) { succeeds }
  }

  var packets = List<[u8]>(), at: Size = 0
  while at < file.size {
    invariant every starts: List<Int> {
      if are_packets(file, starts) { at == (starts.get(packets.size) else file.size) }
    }

    match header_at(file, at) {
      :sized(size) if size <= file.size - at => {
        packets.push(file[at..at + size])
        at += size
      }
      :sized(_) | :cut_short => fail BadPacket.cut_short(at)
      :bad_version => fail BadPacket.bad_version(at)
    }
  }

  packets
}
