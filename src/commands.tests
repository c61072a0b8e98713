// Helpers for the tests that run the program on a simulated machine. In those tests, a recording's
// name ends with .bin, and a name that follows `extract`'s -o is a folder.
import server/scenarios {
  CommandResult, main_host, read_file, read_file_bytes, run_command, write_file,
}
import ./sample_recordings
import ./samples { packet, pictures }

// What a run ends with.

pub fn bad_input(message: Str) -> CommandResult {
  CommandResult { exit_code: 2, stderr: "framex: {message}\n" }
}

pub fn not_saved(message: Str) -> CommandResult {
  CommandResult { exit_code: 3, stderr: "framex: {message}\n" }
}

pub fn no_packet_for(out: Str) -> CommandResult {
  bad_input("no packet was found, so the instruments' files in {out} were kept. Check --frame-size")
}

// Making recordings and folders.

// The camera's frames 0 to 4 are at places 0, 2, 4, 6 and 7 in this recording.
pub fn sent() -> List<u8> {
  built = run_command("build -c 0=camera -c 5=magnetometer -o sent.bin --frame-size 20")
  expect built.exit_code == 0
  contents("sent.bin")
}

pub fn damaged(take recording: List<u8>, place: Size) -> List<u8> {
  recording[place * 24 + 15] ^= 1
  recording
}

pub fn build_randomized() {
  write_file("camera.pkt", pictures())
  expect run_command("build --randomize --frame-size 20 -c 0=camera.pkt -o sent.bin")
    == CommandResult {}
}

pub fn write_flip() { write_file("flip.bin", sample_recordings.flip()) }

pub fn write_east_and_west() {
  write_file("east.bin", sample_recordings.east())
  write_file("west.bin", sample_recordings.west())
}

pub fn write_earlier_results(folder: Str) {
  write_file("{folder}/requests.csv", "channel,first,last,reason\n0,2,2,missing\n")
  write_file("{folder}/instrument-0007.pkt", packet(7, "abcd"))
  write_file("{folder}/checksums.txt", "stale\n")
  write_file("{folder}/plots/instrument-0007.txt", "stale\n")
}

// Looking at what a run has left.

pub fn contents(path: Str) -> List<u8> { read_file_bytes(path) else panic("{path} is missing") }

// Every file below a folder, by its path there.
pub fn files_in(folder: Str) -> Map<Text, List<u8>> {
  main_host().edit_disk(disk => {
    var found = Map<Text, List<u8>>()
    for path, bytes in disk.files {
      if path.strip_prefix("{folder}/") is some(name) { found[name] = bytes }
    }

    found
  })
}

// Runs the command with --replace, and expects just what it does in a new folder without.
pub fn replace_as_new(command: Str, out: Str) -> CommandResult {
  fresh = "fresh-{Random.below(1_000_000_000)}"
  expected = run_command("{command} -o {fresh}")
  replaced = run_command("{command} --replace -o {out}")
  expect replaced == expected
  expect files_in(out) == files_in(fresh) and files_in(out).has("requests.csv")
  replaced
}

pub fn expect_flip_results(folder: Str) {
  expect files_in(folder).keys().sorted() == ["instrument-0754.pkt", "requests.csv"]
  expect read_file("{folder}/requests.csv") == "channel,first,last,reason\n"
}
