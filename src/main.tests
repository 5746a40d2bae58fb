// Helpers that run the real main on a simulated machine. The tests that use them are in command/,
// with a file for each subject, and the records that they share are in command/samples.tests.
import server/scenarios { CommandResult, run_command }

// Runs `scene` on a machine that has these as rain.csv and crop.csv.
pub fn with_files(rain: [u8], crop_file: [u8], scene: fn()) {
  scenarios.run(main, autostart: false, files: [("rain.csv", rain), ("crop.csv", crop_file)], scene)
}

// Runs the command once on these two files.
pub fn run_on(rain: [u8], crop_file: [u8], options: Str) -> CommandResult {
  var ran = CommandResult {}
  with_files(rain, crop_file, () => {
    ran = run_command("--rain rain.csv --crop crop.csv {options}")
  })

  ran
}

// The message of a run that has to have been refused.
pub fn refusal(ran: CommandResult) -> Text {
  expect ran.exit_code == 2 and ran.stdout == ""
  ran.stderr.lines()[0]
}

// What a --missing code that matches nothing prints.
pub fn warning(code: Str) -> Text { "dryspell: warning: --missing \"{code}\" matches no cell\n" }

pub fn sections_of(ran: CommandResult) -> List<Text> {
  ran.stdout.split_text("\n\n").map(section => Text(section))
}
