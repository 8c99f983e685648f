// Reads the exports, and saves a bookmark file that has folders, and a report of the lost tags.
import cli
import io
import printf
import ./arrangement { arrange }
import ./command_line { Options }
import ./filing { FiledLink }
import ./folders
import ./hints { Hint }
import ./html_writer
import ./links { Bookmark }
import ./report
import ./tracking
import ./user_files { check_outputs, read_exports, read_hints, save }

pub fn run(options: Options) {
  claim never uses files except [files.read, save]
  claim arrange.calls.size <= 1
  claim before arrange(bookmarks, given, asked) { is_whole_input(bookmarks, given, asked, options) }
  claim before save(file, _) { is_safe_to_replace(file, options) }
  claim before save(file, text) { is_next_output(file, text, options) }
  claim before save(_, _) { is_clean_if_asked(options) }
  claim if succeeds { save.calls.size == 2 and save never failed }

  check_outputs(options)
  given = read_hints(options.hints)
  var bookmarks = read_exports(options.exports)
  if options.strip_tracking { tracking.clean_all(edit bookmarks) }
  arranged = arrange(bookmarks, given, options)
  for tag in arranged.unused_tags {
    print_line("tagfolders: warning: no link has the tag \"{tag}\"")
  }

  collection = arranged.collection
  totals = describe_totals(bookmarks.size, collection)

  // The report goes first, so that there's never a new bookmark file without one.
  save(options.report, report.write(collection, folders.unsorted_name(collection)))

  // Some names only turn out to be the same once the file exists, as with a link that was dangling.
  check_outputs(options)
  top = folders.build(collection)
  save(options.out, html_writer.write(top))

  for line in top.outline().lines() { print_line(line) }
  io.print_error(totals)
}

// This goes to standard error, since either output may be /dev/stdout.
fn print_line(line: Str) { io.print_error(printf.replace_control_chars(line)) }

fn describe_totals(bookmark_count: Size, collection: [FiledLink]) -> Text {
  repeats = bookmark_count - collection.size
  lost = report.lost_tags(collection)
  tag_count = Set.of(lost.map(each => each.tag)).size
  link_count = Set.of(lost.map(each => each.position)).size
  """
    Filed {collection.size.with_noun("link", "links")}, after merging {repeats.with_noun("repeat", "repeats")}.
    The report lists {tag_count.with_noun("lost tag", "lost tags")}, on {link_count.with_noun("link", "links")}.
    """
}

// What's filed is all that was read, by the rules that the user asked for.
spec fn is_whole_input(
  bookmarks: [Bookmark],
  given: [Hint],
  asked: Options,
  options: Options,
) -> Bool {
  identical(asked, options)
    and (any read_exports(files) returned read {
      identical(files, options.exports)
        and if options.strip_tracking {
          tracking.are_cleaned(bookmarks, read)
        } else {
          identical(bookmarks, read)
        }
    })
    and any read_hints(files) returned read { identical(files, options.hints) and given == read }
}

// The outputs have been checked, and `file` has been told apart from every export and hints file.
spec fn is_safe_to_replace(file: cli.File, options: Options) -> Bool {
  check_outputs returned _
    and (every export in options.exports { user_files.refuse_overlap(file, export) returned _ })
    and every input in options.hints { user_files.refuse_overlap(file, input) returned _ }
}

// The report is saved and then the bookmark file, and they're made from the same filed links.
spec fn is_next_output(file: cli.File, text: Str, options: Options) -> Bool {
  any arrange(_, _, _) returned arranged {
    collection = arranged.collection
    if save.calls.size == 0 {
      identical(file, options.report)
        and text == report.write(collection, folders.unsorted_name(collection))
    } else {
      identical(file, options.out) and text == html_writer.write(folders.build(collection))
    }
  }
}

// If it's to be taken off, no tracking reaches either file.
spec fn is_clean_if_asked(options: Options) -> Bool {
  any arrange(_, _, _) returned arranged {
    every filed in arranged.collection {
      if options.strip_tracking { not tracking.has_tracking(filed.link.address) }
    }
  }
}
