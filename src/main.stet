// tagfolders EXPORT... --out FILE --report FILE [--hints FILE] [--strip-tracking]
//
// Reads the exports, and saves a bookmark file that has folders, and a report of the lost tags.
import cli
import io
import printf
import system
import ./entries { BadExport }
import ./exports
import ./filing { Positive }
import ./folders
import ./hierarchy { Percent }
import ./hints { BadHint, Hint }
import ./html_writer
import ./links { Bookmark }
import ./placement { Placement }
import ./report
import ./spelling
import ./synonyms { Synonyms }
import ./tracking

// Turns tagged bookmarks into a folder tree that a browser can import.
data Options {
  exports: Exports,         // bookmark HTML files, or Pinboard's JSON
  out: cli.File,            // where to save the bookmark file
  report: cli.File,         // where to save the tags that the folders don't express, as CSV
  depth: Positive = 3,      // how many levels of folders there may be
  min_links: Positive = 3,  // fold a folder with fewer links than this into its parent
  threshold: Percent = 80,  // nest a tag if this percentage of its links have a broader one
  ignore: List<Text>,       // make no folder for this tag, such as toread
  hints: HintsFiles,        // correct the tree by the same, nest, top and weak lines in this file
  strip_tracking: Bool,     // take utm_*, fbclid, gclid and msclkid off http and https addresses
}

Options is cli.Cli {
  exports as "EXPORT",
  out as "-o --out FILE",
  report as "-r --report FILE",
  ignore as "--ignore TAG",
  hints as "--hints FILE",
  depth as "--depth N",
  min_links as "--min-links N",
  threshold as "--threshold PERCENT"
}

type Exports = List<cli.File> where it.size > 0

// This is a list so that a second file is refused. Otherwise it would silently replace the first.
type HintsFiles = List<cli.File> where it.size <= 1, "can only be given once"

data Failure { kind: FailureKind, message: Text }

table FailureKind | exit_code: u8 {
  bad_export      | 1
  bad_argument    | 2
  write_failed    | 3
}

fn main() -> u8 {
  // A run that fails never exits with 0, and nothing else changes a file.
  claim if result == 0 { run never failed }
  claim never uses files except [run]

  options = cli.read<Options>("tagfolders", prints_help: false) catch e {
    if e.reason is not :help { return cli.report(e) }
    for line in e.help { Console.print(correct_help("{line}")) }
    return 0
  }

  run(options) catch e {
    return match e {
      Failure(failure) => stop(failure.kind, failure.message)
      BadHint(bad) => stop(:bad_argument, "{bad.file_name}: line {bad.line_number}: {bad.message}")
    }
  }

  0
}

fn stop(kind: FailureKind, message: Str) -> u8 {
  claim result != 0

  io.report(kind.exit_code, "tagfolders: {system.unquoted_line(message)}")
}

// The generated help says that any list can be repeated.
fn correct_help(line: Str) -> Str {
  if line.trim_start().starts_with("--hints") {
    line.trim_suffix(" (can be repeated)")
  } else {
    line
  }
}

fn run(options: Options) {
  // Nothing is saved until the outputs are known to be safe to replace.
  claim before save(_, _) { check_outputs returned _ }
  claim before save(file, _) {
    every export in options.exports { refuse_overlap(file, export) returned _ }
  }

  claim before save(file, _) {
    every input in options.hints { refuse_overlap(file, input) returned _ }
  }

  claim never uses files except [files.read, save]

  // What's filed is all that was read, by the rules that the user asked for.
  claim organize.calls.size <= 1
  claim before organize(bookmarks, given, asked) {
    identical(asked, options)
      and (any read_exports(files) returned read {
        identical(files, options.exports)
          and if options.strip_tracking {
            tracking.are_cleaned(bookmarks, read)
          } else {
            identical(bookmarks, read)
          }
      })
      and any read_hints(files) returned read { identical(files, options.hints) and given == read }
  }

  // Both files are saved, and they're made from the same filed links.
  claim before save(file, text) {
    any organize(_, _, _) returned collection {
      if save.calls.size == 0 {
        identical(file, options.report)
          and text == report.write(collection, folders.unsorted_name(collection))
      } else {
        identical(file, options.out) and text == html_writer.write(folders.build(collection))
      }
    }
  }

  // If it's to be taken off, no tracking reaches either file.
  claim before save(_, _) {
    any organize(_, _, _) returned collection {
      every filed in collection {
        if options.strip_tracking { not tracking.has_tracking(filed.link.address) }
      }
    }
  }

  claim if succeeds { save.calls.size == 2 and save never failed }

  check_outputs(options)
  given = read_hints(options.hints)
  var bookmarks = read_exports(options.exports)
  if options.strip_tracking { tracking.clean_all(edit bookmarks) }
  collection = organize(bookmarks, given, options)
  totals = describe_totals(bookmarks.size, collection)

  // The report goes first, so that there's never a new bookmark file without one.
  save(options.report, report.write(collection, folders.unsorted_name(collection)))

  // Some names only turn out to be the same once the file exists, as with a link that was dangling.
  check_outputs(options)
  top = folders.build(collection)
  save(options.out, html_writer.write(top))

  // This goes to standard error, since either output may be /dev/stdout.
  for line in top.outline().lines() { io.print_error(printf.replace_control_chars(line)) }
  io.print_error(totals)
}

fn organize(bookmarks: [Bookmark], given: [Hint], options: Options) -> List<filing.FiledLink> {
  claim before spelling.unify(read, its_hints, ignored, same) {
    identical(read, bookmarks)
      and its_hints == given
      and ignored == options.ignore.map(tag => entries.one_line(tag))
      and same.is_from(given)
  }

  claim before filing.organize(filed, rules) {
    any spelling.unify(_, _, _, _) returned unified {
      identical(filed, unified.bookmarks) and is_asked_for(rules, options, unified)
    }
  }

  claim if succeeds {
    last filing.organize returned collection and identical(collection, result)
  }

  claim if succeeds {
    every filed in result {
      any bookmark in bookmarks { bookmark.address == filed.link.address }
    }
  }

  // No folder is named for a tag that --ignore names, in whatever spelling.
  claim if succeeds {
    any spelling.unify(_, _, ignored, same) returned _ {
      every filed in result {
        every name in filed.folder { is_none_of(name, ignored, same) }
      }
    }
  }

  ignored = options.ignore.map(tag => entries.one_line(tag))
  same = Synonyms(given)
  unified = spelling.unify(bookmarks, given, ignored, same)
  rules = filing.Rules {
    max_depth: options.depth,
    min_links: options.min_links,
    threshold: options.threshold,
    ignored_tags: unified.ignored,
    hinted: Placement(unified.hints),
  }

  for tag in unified.unused_tags().keys().sorted() {
    io.print_error(
      "tagfolders: warning: no link has the tag \"{printf.replace_control_chars(tag)}\""
    )
  }

  collection = filing.organize(unified.bookmarks, rules)
  prove every filed in collection {
    every name in filed.folder { is_none_of(name, ignored, same) }
  } by {
    prove filed.link.tags.has(name)
    prove any bookmark in unified.bookmarks { bookmark.tags.has(name) }
    prove not unified.ignored.has(name)
  }

  collection
}

spec fn is_none_of(tag: Text, others: [Text], same: Synonyms) -> Bool {
  if same.key(tag) returns key {
    every other in others {
      if same.key(other) returns other_key { other_key != key }
    }
  }
}

spec fn is_asked_for(rules: filing.Rules, options: Options, unified: spelling.Unified) -> Bool {
  rules.max_depth == options.depth
    and rules.min_links == options.min_links
    and rules.threshold == options.threshold
    and rules.ignored_tags == unified.ignored
    and rules.hinted.is_from(unified.hints)
}

fn check_outputs(options: Options) {
  refuse_overlap(options.out, options.report, "--out and --report name the same file")
  for file in options.exports {
    refuse_overlap(options.out, file, "--out would overwrite an export")
    refuse_overlap(options.report, file, "--report would overwrite an export")
  }

  for file in options.hints {
    refuse_overlap(options.out, file, "--out would overwrite the hints file")
    refuse_overlap(options.report, file, "--report would overwrite the hints file")
  }
}

fn refuse_overlap(output: cli.File, other: cli.File, message: Str) {
  // It never passes two names of a file that exists, or two that it couldn't compare.
  claim if succeeds { io.is_same_file(output.path(), other.path()) returned false }

  // Only is_within can compare files that don't exist yet, and only is_same_file sees hard links.
  (first, second) = (output.path(), other.path())
  is_same = (io.is_same_file(first, second)
      or (io.is_within(first, second) and io.is_within(second, first))) catch e {
    fail Failure { kind: :bad_argument, message: e.unquoted() }
  }

  if is_same { fail Failure { kind: :bad_argument, message } }
}

fn read_hints(files: HintsFiles) -> List<Hint> {
  // No hints file that's named is passed over, even if it can't be read.
  claim before hints.parse(_, text) {
    any io.read_text(path, _) returned read {
      text == read and every named in files { identical(path, named.path()) }
    }
  }

  claim if succeeds {
    if files.is_empty() {
      result.is_empty()
    } else {
      last hints.parse returned given and given == result
    }
  }

  file = files.first() else return []
  text = io.read_text(file.path()) catch e {
    fail Failure { kind: :bad_argument, message: e.unquoted() }
  }

  hints.parse(file.text(), text)
}

fn read_exports(files: [cli.File]) -> List<Bookmark> {
  // Each export is read in turn, and none of its bookmarks is left out.
  claim before read_export(file) {
    files.get(read_export.calls.size) is some(next) and identical(file, next)
  }

  claim if succeeds {
    read_export.calls.size == files.size
      and read_export never failed
      and identical(result, read_export.calls.flat_map(call => call.result else []))
  }

  var bookmarks = List<Bookmark>()
  for file in files { bookmarks.append(read_export(file)) }
  bookmarks
}

fn read_export(file: cli.File) -> List<Bookmark> {
  // An export that can't be read is never passed over, and none is read in part.
  claim before exports.read(contents) {
    any io.Reader.read_all(_, _) returned all { contents == all }
  }

  claim if succeeds { last exports.read returned read and identical(read, result) }

  exports.read(io.reader(file.path()).read_all()) catch e {
    fail match e {
      BadExport(bad) => Failure { kind: :bad_export, message: "{file.text()}: {bad.message}" }
      io.Error(cause) => Failure { kind: :bad_argument, message: cause.unquoted() }
    }
  }
}

fn save(file: cli.File, text: Str) {
  // This is the only file that's written, and a failure to write it is never hidden.
  claim never uses files except [io.save_or_print]
  claim before io.save_or_print(out, _) { out is some(path) and identical(path, file.path()) }
  claim if succeeds { io.save_or_print returned _ }

  io.save_or_print(file.path(), add => add(text)) catch e {
    fail Failure { kind: :write_failed, message: "can't save {e.unquoted()}" }
  }
}

fn describe_totals(bookmark_count: Size, collection: [filing.FiledLink]) -> Text {
  repeats = bookmark_count - collection.size
  lost = report.lost_tags(collection)
  tag_count = Set.of(lost.map(each => each.tag)).size
  link_count = Set.of(lost.map(each => each.position)).size
  """
    Filed {collection.size.with_noun("link", "links")}, after merging {repeats.with_noun("repeat", "repeats")}.
    The report lists {tag_count.with_noun("lost tag", "lost tags")}, on {link_count.with_noun("link", "links")}.
    """
}
