// tagfolders EXPORT... --out FILE --report FILE [--hints FILE] [--strip-tracking]
import cli
import ./filing { Positive }
import ./hierarchy { Percent }

// Turns tagged bookmarks into a folder tree that a browser can import.
pub data Options {
  exports: Exports,         // bookmark HTML files, or Pinboard's JSON
  out: cli.File,            // where to save the bookmark file
  report: cli.File,         // where to save the tags that the folders don't express, as CSV
  depth: Positive = 3,      // how many levels of folders there may be
  min_links: Positive = 3,  // fold a folder with fewer links than this into its parent
  threshold: Percent = 80,  // nest a tag if this percentage of its links have a broader one
  ignore: List<Text>,       // make no folder for this tag, such as toread
  hints: HintsFiles,        // correct the tree by the same, nest, top and weak lines in this file
  strip_tracking: Bool,     // take utm_*, fbclid, gclid and msclkid off http and https addresses
}

Options is cli.Cli {
  exports as "EXPORT",
  out as "-o --out FILE",
  report as "-r --report FILE",
  ignore as "--ignore TAG",
  hints as "--hints FILE",
  depth as "--depth N",
  min_links as "--min-links N",
  threshold as "--threshold PERCENT"
}

type Exports = List<cli.File> where it.size > 0

// This is a list so that a second file is refused. Otherwise it would silently replace the first.
pub type HintsFiles = List<cli.File> where it.size <= 1, "can only be given once"

// If this fails, `answer` has the help or the error.
pub fn read() -> Options { cli.read<Options>("tagfolders", prints_help: false) }

// Prints the help that was asked for, or else what's wrong. Returns the exit code.
pub fn answer(stop: cli.Error) -> u8 {
  if stop.reason is not :help { return cli.report(stop) }
  for line in stop.help { Console.print(as_shown("{line}")) }
  0
}

// std/cli says of every list that it can be repeated, even if its `where` rules that out.
fn as_shown(help_line: Str) -> Str {
  is_for_hints = help_line.trim_start().starts_with("--hints")
  if is_for_hints { help_line.trim_suffix(" (can be repeated)") } else { help_line }
}
