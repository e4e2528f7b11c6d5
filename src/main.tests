// Runs the real main on a simulated machine, and reads what it wrote. The tests that do so are in
// end_to_end/, with a file for each subject.
import server/scenarios { CommandResult, main_host, read_file, run_command, write_file }

pub const usual_arguments = "in.csv --targets adults.csv --min-samples 3 --out out"

// A simulated machine has a device in place of the pipe, which a test fills by `write_file`.
pub const piped_arguments = "/dev/stdin --targets adults.csv --min-samples 3 --out out"

// Runs the scene on a machine that has just these two files, as in.csv and adults.csv.
pub fn with_inputs(samples: Str, adults: Str, scene: fn()) {
  files = [("in.csv", samples.bytes), ("adults.csv", adults.bytes)]
  scenarios.run(main, autostart: false, files: files, scene)
}

// Runs the command with `options` after the usual ones, and expects it to succeed.
pub fn printed_with(options: Str) -> Text {
  result = run_command("{usual_arguments} {options}".trim())
  expect result.exit_code == 0 and result.stderr == ""
  result.stdout
}

pub fn run_piped(samples: Str) -> CommandResult {
  write_file("/dev/stdin", samples)
  run_command(piped_arguments)
}

pub fn refusal(message: Str) -> CommandResult {
  CommandResult { exit_code: 2, stderr: "vowelspace: {message}\n" }
}

pub fn text_of(file: Str) -> Text {
  read_file("out/{file}") else panic("the report wasn't written")
}

// Returns a report's rows, without its header.
pub fn rows_of(file: Str) -> List<Text> { text_of(file).lines()[1..].map(line => copy line) }

pub fn chart() -> Text { text_of("charts.svg") }

pub fn files_in_out() -> Map<Text, List<u8>> {
  var files = main_host().edit_disk(disk => copy disk.files)
  files.retain((path, _) => path.starts_with("out/"))
  files
}

// A run makes fewer changes to the disk than this, even if it clears up after a killed one.
pub const most_changes = 210
