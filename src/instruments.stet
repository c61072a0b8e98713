// Sorts recovered packets into a file for each instrument.
import ./packets { Instrument }

pub data File { packet_count: Size = 0, bytes: List<u8> = [] }

pub type Files {
  pub readonly by_instrument: Map<Instrument, File>,
  pub readonly given: ProofOnly<List<List<u8>>>,  // every packet so far, including idle fill
}
  // A file has its own instrument's packets, once each and in order, and nothing else.
  claim every instrument: Instrument { @contents(instrument) == share(@given, instrument) }

pub fn Files.new() -> Files { Files { by_instrument: Map(), given: proof_only([]) } }

pub spec fn Files.contents(self, instrument: Instrument) -> [u8] {
  if @by_instrument.get(instrument) is some(file) { file.bytes } else { [] }
}

// The header's 11 bits are all ones in idle fill, which is a number that no instrument has.
spec fn is_from(packet: [u8], instrument: Instrument) -> Bool {
  packet.size >= 2 and Int(packet[0]) % 8 * 256 + packet[1] == instrument and instrument != 2047
}

// One instrument's packets, end to end.
pub spec fn share(all_packets: [List<u8>], instrument: Instrument) -> [u8] {
  all_packets.flat_map(packet => if is_from(packet, instrument) { packet } else { [] })
}

// Appends a whole packet, with its header, to its instrument's file. Idle fill is dropped.
pub fn Files.add(edit self, packet: [u8]) {
  require packet.size >= packets.min_size

  claim @given == old @given + [packet]

  // A packet changes no file but the one that its header names, and idle fill changes none.
  claim every instrument: Instrument {
    @contents(instrument)
      == if is_from(packet, instrument) {
        (old self).contents(instrument) + packet
      } else {
        (old self).contents(instrument)
      }
  }

  @given = proof_only(@given + [packet])
  instrument = packets.instrument_of(packet) else return
  edit file = @by_instrument.get_or_insert(instrument, File {})
  file.packet_count += 1
  file.bytes.extend(packet)
}

pub fn file_name(instrument: Instrument) -> Text { "instrument-{instrument.zero_pad(4)}.pkt" }

expect file_name(42) == "instrument-0042.pkt"

pub fn is_file_name(name: Str) -> Bool {
  name.strip_prefix("instrument-") is some(rest)
    and rest.strip_suffix(".pkt") is some(digits)
    and digits.size == 4
    and digits.bytes.all(byte => byte.is_digit())
}

expect is_file_name(file_name(each(0..packets.idle_id)))
