import ./frames { Pointer }
import ./samples { packet }

// Cuts the bytes into frames of ten, one for each pointer.
fn run_of(bytes: [u8], frame_pointers: [Pointer]) -> Run {
  var run = Run(0)
  for counter, pointer in frame_pointers {
    run.add(Frame { channel: 0, counter, pointer, data: bytes.chunk(counter, 10) })
  }

  run
}

fn starts(run: Run) -> List<Int> { run.packets().map(span => Int(span.start)) }

// The packets begin at 0, 7, 33 and 40. The second one's header straddles two frames.
fn stream() -> List<u8> {
  concat([packet(1, "a"), packet(1, "b".repeat(20)), packet(2, "c"), packet(1, "dddd")])
}

const pointers: List<Pointer> = [
  :first_packet(0),
  :no_start,
  :no_start,
  :first_packet(3),
  :first_packet(0),
]

test "packets are found across frames" {
  run = run_of(stream(), pointers)
  expect run.packets().map(span => (span.start, span.end)) == [(0, 7), (7, 33), (33, 40), (40, 50)]
  expect not run.begins_inside_packet() and run.bytes_owed() == 0
}

test "a run that begins inside a packet is read from its first pointer" {
  run = run_of(stream()[10..], pointers[1..])
  expect starts(run) == [23, 30] and run.begins_inside_packet()

  middle = run_of(stream()[10..], pointers[1..3])
  expect starts(middle) == [] and middle.begins_inside_packet() and middle.bytes_owed() == 0
}

test "a packet that the run cuts short is left out" {
  (frame_count, owed) = each((1, 4), (2, 13), (3, 3))
  run = run_of(stream(), pointers[..frame_count])
  expect starts(run) == [0] and run.bytes_owed() == owed
}

test "a packet may end with the run" {
  expect starts(run_of(packet(1, "a".repeat(14)), [:first_packet(0), :no_start])) == [0]
}

test "a packet whose size contradicts the pointers is left out" {
  var bytes = stream()
  bytes[12] = each(u8(5), 18, 20, 26, 255)  // It should be 19.
  expect starts(run_of(bytes, pointers)) == [0, 33, 40]
}

test "a packet that lies in one frame is kept, whatever the next pointer says" {
  bytes = concat([packet(1, "aaaa"), "x".repeat(13), packet(1, "b")])
  expect starts(run_of(bytes, [:first_packet(0), :no_start, :first_packet(3)])) == [0, 23]
}

test "after a header of the wrong version, the next pointer is used" {
  var bytes = stream()
  bytes[0] = 0x20
  expect starts(run_of(bytes, pointers)) == [33, 40]
}

test "a frame of idle data in the middle of a packet is no part of it" {
  whole = packet(1, "a".repeat(14))
  bytes = concat([whole[..10], "U".repeat(10), whole[10..]])
  run = run_of(bytes, [:first_packet(0), :idle, :no_start])
  expect run.bytes == whole and starts(run) == [0]
}

test "a run ends at a gap, and not at the counter's wrap" {
  ordered = [0xff_ffff, 0, 2, 3, 260].map(counter => {
    Frame { channel: 0, counter, pointer: :no_start, data: "x" }
  })

  expect split(ordered).map(run => (run.bytes.size, run.next_counter)) == [(2, 1), (2, 4), (1, 261)]
  expect split([]).is_empty()
}
