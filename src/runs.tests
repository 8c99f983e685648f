// Helps other tests to run the real main on a simulated machine. They name its outputs `out` and
// `lost`.
import server/scenarios { CommandResult, read_file, run_command }
import ./main as program

// The machine has `export` in the file `in`, and `hints` in hints.txt.
pub fn with_export(export: Str, hints: Str = "", scene: fn()) {
  scenarios.run(
    program.main,
    autostart: false,
    files: [("in", export), ("hints.txt", hints)],
    scene,
  )
}

// The run has to print just `message`, and save neither output.
pub fn expect_refusal(arguments: Str, exit_code: Int, message: Str) {
  expect run_command(arguments) == CommandResult { exit_code, stderr: "tagfolders: {message}\n" }
  expect_nothing_saved()
}

pub fn expect_nothing_saved() {
  expect read_file("out") is none and read_file("lost") is none
}

// The bookmark file's links and notes, without their indents.
pub fn saved_entries() -> Text? {
  (try read_file("out")).lines()
    .map(line => line.trim())
    .filter(line => line.starts_with("<DT><A") or line.starts_with("<DD>"))
    .join("\n")
}

// The bookmark file, after its heading.
pub fn saved_tree() -> Text? { (try read_file("out")).cut_text("</H1>\n").1 }
