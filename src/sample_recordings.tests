// Recordings that `build` didn't make. All are of spacecraft 1, at --frame-size 20.
import ./samples { from_hex }

// Another encoder made these frames, so they have the idle fill that `build` never writes.
pub fn foreign_frames() -> List<List<u8>> {
  lines: List<Text> = [
    "1acffc1d4045ffffff000000002ac0000000610007c06f4c",  // a packet, and half of the next header
    "1acffc1d40450000000007fe555555555555555555553104",  // idle data, after the counter's wrap
    "1acffc1d407f0000000007fe55555555555555555555b5d3",  // channel 63
    "1acffc1d40450000010007ff00000e6e6f7274682d6ec47a",  // no packet begins
    "1acffc1d40450000020000086f7274687765737407ffc38a",  // an idle packet begins
    "1acffc1d40450000030007ffc0000005555555555555c49a",
  ]

  lines.map(line => from_hex([line]))
}

// The rest are raw, and each frame takes 192 bits with its marker. Unless its comment says
// otherwise, a frame is upright, isn't randomized, and holds exactly one packet.

// Frame 0 of channel 0, at bit 3, with three wrong bits in its marker. It holds the first ten bytes
// of `samples.pictures`.
pub fn start_of_pictures() -> List<u8> {
  from_hex(["33597fc3a8080000000000000005480100010c086a4c78067f"])
}

// Frames 5,984,775 to 5,984,777 of channel 0, from instrument 297, at bits 2, 194 and 387. The
// second has gained a bit. Each marker has three wrong bits.
pub fn slip() -> List<u8> {
  from_hex([
    "c6b37e03501016d481dfb400044a73d08000c8bbc8b93e2fc6",
    "b37d47501016d4820a7400024a786a4000cca042203b0e235d",
    "ed83a8080b6a413629000125342520007a6621c5a32161",
  ])
}

// Frames 2,110,017 to 2,110,019 of channel 42, from instrument 761, starting at bit 1. Their
// markers have three, four and three wrong bits. The first is inverted and randomized.
pub fn damaged_markers() -> List<u8> {
  from_hex([
    "62180171206ee886922ef3a1b595546e2c25d3a81b2e161f05",
    "667e0e2035101921693000097cdebe0001c6b24f48ed858d67",
    "7e0a2035101921cd8800057cecb18001c3807907615c39",
  ])
}

// Frames 4,267,281 and 4,267,282 of channel 2, from instrument 754, at bits 5 and 196, so they
// share a bit. The first has three wrong bits in its marker, and the second is inverted and
// randomized.
pub fn flip() -> List<u8> {
  from_hex([
    "30567f606a021208e888be4000d7936c50001d59cbaf37471e",
    "53003e240f5b022772477436321f25e584b1145f191c3d6d",
  ])
}

pub const flip_summary = """
  flip.bin: 2 good frames (1 inverted, 1 randomized, 1 with a damaged marker), 9 bits skipped
  channel 2: 2 frames, 0 to request, 0 bytes in broken packets
  instrument 754: 2 packets

  """

// Frames 6,294,992 to 6,294,994 of channel 53, from instrument 1300, starting at bit 4. All three
// are inverted and randomized.
pub fn east() -> List<u8> {
  from_hex([
    "3e53003e240c29132b5b3274374c71f2a584b072784215505e",
    "53003e240c29132b462f74374c7f6ce584b3423d6414de9e53",
    "003e240c29132b7f2474364c7473e584b2104fda8c5206",
  ])
}

// A rival to the second frame of `east`, with another packet in it. It's at bit 2, and has three
// wrong bits in its marker.
pub fn west() -> List<u8> {
  from_hex(["d6b37d07501d5803745a5a0007452d1f4000e0b985d88b013e"])
}

pub const east_and_west_summary = """
  east.bin: 3 good frames (3 inverted, 3 randomized, 0 with a damaged marker), 8 bits skipped
  west.bin: 1 good frame (0 inverted, 0 randomized, 1 with a damaged marker), 8 bits skipped
  channel 53: 2 frames, 1 to request, 0 bytes in broken packets
  instrument 1300: 2 packets

  """

// One randomized frame of idle data on channel 63, at bit 1, with two wrong bits in its marker.
pub fn idle() -> List<u8> {
  from_hex(["0d667e0edf9bc3b9f386bba147726c645857576e495c7b7b00"])
}
