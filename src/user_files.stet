// Reads and saves the files that the command line names, and keeps the outputs off the inputs.
import cli
import io
import ./command_line { HintsFiles, Options }
import ./entries { BadExport }
import ./exports
import ./failures { Failure }
import ./hints { Hint }
import ./links { Bookmark }

pub fn check_outputs(options: Options) {
  refuse_overlap(options.out, options.report, "--out and --report name the same file")
  for file in options.exports {
    refuse_overlap(options.out, file, "--out would overwrite an export")
    refuse_overlap(options.report, file, "--report would overwrite an export")
  }

  for file in options.hints {
    refuse_overlap(options.out, file, "--out would overwrite the hints file")
    refuse_overlap(options.report, file, "--report would overwrite the hints file")
  }
}

fn refuse_overlap(output: cli.File, other: cli.File, message: Str) {
  // It never passes two names of a file that exists, or two that it couldn't compare.
  claim if succeeds { io.is_same_file(output.path(), other.path()) returned false }

  // Only is_within can compare files that don't exist yet, and only is_same_file sees hard links.
  (first, second) = (output.path(), other.path())
  is_same = (io.is_same_file(first, second)
      or (io.is_within(first, second) and io.is_within(second, first))) catch e {
    fail Failure { kind: :bad_argument, message: e.unquoted() }
  }

  if is_same { fail Failure { kind: :bad_argument, message } }
}

pub fn read_hints(files: HintsFiles) -> List<Hint> {
  // No hints file that's named is passed over, even if it can't be read.
  claim before hints.parse(_, text) {
    any io.read_text(path, _) returned read {
      text == read and every named in files { identical(path, named.path()) }
    }
  }

  claim if succeeds {
    if files.is_empty() {
      result.is_empty()
    } else {
      last hints.parse returned given and given == result
    }
  }

  file = files.first() else return []
  text = io.read_text(file.path()) catch e {
    fail Failure { kind: :bad_argument, message: e.unquoted() }
  }

  hints.parse(file.text(), text)
}

pub fn read_exports(files: [cli.File]) -> List<Bookmark> {
  // Each export is read in turn, and none of its bookmarks is left out.
  claim before read_export(file) {
    files.get(read_export.calls.size) is some(next) and identical(file, next)
  }

  claim if succeeds {
    read_export.calls.size == files.size
      and read_export never failed
      and identical(result, read_export.calls.flat_map(call => call.result else []))
  }

  var bookmarks = List<Bookmark>()
  for file in files { bookmarks.append(read_export(file)) }
  bookmarks
}

fn read_export(file: cli.File) -> List<Bookmark> {
  // An export that can't be read is never passed over, and none is read in part.
  claim before exports.read(contents) {
    any io.Reader.read_all(_, _) returned all { contents == all }
  }

  claim if succeeds { last exports.read returned read and identical(read, result) }

  exports.read(io.reader(file.path()).read_all()) catch e {
    fail match e {
      BadExport(bad) => Failure { kind: :bad_export, message: "{file.text()}: {bad.message}" }
      io.Error(cause) => Failure { kind: :bad_argument, message: cause.unquoted() }
    }
  }
}

pub fn save(file: cli.File, text: Str) {
  // This is the only file that's written, and a failure to write it is never hidden.
  claim never uses files except [io.save_or_print]
  claim before io.save_or_print(out, _) { out is some(path) and identical(path, file.path()) }
  claim if succeeds { io.save_or_print returned _ }

  io.save_or_print(file.path(), add => add(text)) catch e {
    fail Failure { kind: :write_failed, message: "can't save {e.unquoted()}" }
  }
}
