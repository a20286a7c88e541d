// Runs the real main on a simulated machine. The tests that do so are in command/, with a file for
// each subject.
import server/scenarios { CommandResult, read_file, run_command, write_file }
import ./command/samples { Inputs }

// The options that name the files of an `Inputs`.
pub const files =
  "--sites sites --curves curves --policies policies --layers layers --storms storms"

pub fn with_inputs(inputs: Inputs, scene: fn()) {
  Inputs { sites, curves, policies, layers, storms } = inputs
  with_files(
    [
      ("sites", sites),
      ("curves", curves),
      ("policies", policies),
      ("layers", layers),
      ("storms", storms),
    ],
    scene,
  )
}

// Each file is a name and its text.
pub fn with_files(texts: [(Text, Text)], scene: fn()) {
  contents = texts.map(((name, text)) => (name[..], text.bytes))
  scenarios.run(main, autostart: false, files: contents, scene)
}

pub fn text_of(file: Str) -> Text { read_file("./{file}") else panic("the test wrote it") }

pub fn add_row(file: Str, row: Str) { write_file("./{file}", "{text_of(file)}{row}\n") }

pub fn change(file: Str, part: Str, by: Str) {
  write_file("./{file}", text_of(file).replace(part, by))
}

// The report, the ledger and the prices all stop at this mistake in a file, and print nothing.
pub fn expect_refusal(message: Str, years: Int = 1) {
  for option in ["", " --ledger", " --pricing"] {
    expect run_command("{files} --years {years}{option}")
      == CommandResult { exit_code: 1, stderr: "stormloss: {message}\n" }
  }
}
