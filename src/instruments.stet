// Sorts recovered packets into a file for each instrument.
import ./packets { Instrument }

pub data File { packet_count: Size = 0, bytes: List<u8> = [] }

pub type Files { pub readonly by_instrument: Map<Instrument, File> }

pub fn Files.new() -> Files { Files { by_instrument: Map() } }

// Appends a whole packet, with its header, to its instrument's file. Idle fill is dropped.
pub fn Files.add(edit self, packet: [u8]) {
  require packet.size >= packets.min_size

  instrument = packets.instrument_of(packet) else return
  edit file = @by_instrument.get_or_insert(instrument, File {})
  file.packet_count += 1
  file.bytes.extend(packet)
}

pub fn file_name(instrument: Instrument) -> Text { "instrument-{instrument.zero_pad(4)}.pkt" }

expect file_name(42) == "instrument-0042.pkt"
