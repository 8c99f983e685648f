// Reads the exports, and saves a bookmark file that has folders, and a report of the lost tags.
import io
import printf
import ./command_line { Options }
import ./entries
import ./filing
import ./folders
import ./hints { Hint }
import ./html_writer
import ./links { Bookmark }
import ./placement { Placement }
import ./report
import ./spelling
import ./synonyms { Synonyms }
import ./tracking
import ./user_files { check_outputs, read_exports, read_hints, save }

pub fn run(options: Options) {
  // Nothing is saved until the outputs are known to be safe to replace.
  claim before save(_, _) { check_outputs returned _ }
  claim before save(file, _) {
    every export in options.exports { user_files.refuse_overlap(file, export) returned _ }
  }

  claim before save(file, _) {
    every input in options.hints { user_files.refuse_overlap(file, input) returned _ }
  }

  claim never uses files except [files.read, save]

  // What's filed is all that was read, by the rules that the user asked for.
  claim organize.calls.size <= 1
  claim before organize(bookmarks, given, asked) {
    identical(asked, options)
      and (any read_exports(files) returned read {
        identical(files, options.exports)
          and if options.strip_tracking {
            tracking.are_cleaned(bookmarks, read)
          } else {
            identical(bookmarks, read)
          }
      })
      and any read_hints(files) returned read { identical(files, options.hints) and given == read }
  }

  // Both files are saved, and they're made from the same filed links.
  claim before save(file, text) {
    any organize(_, _, _) returned collection {
      if save.calls.size == 0 {
        identical(file, options.report)
          and text == report.write(collection, folders.unsorted_name(collection))
      } else {
        identical(file, options.out) and text == html_writer.write(folders.build(collection))
      }
    }
  }

  // If it's to be taken off, no tracking reaches either file.
  claim before save(_, _) {
    any organize(_, _, _) returned collection {
      every filed in collection {
        if options.strip_tracking { not tracking.has_tracking(filed.link.address) }
      }
    }
  }

  claim if succeeds { save.calls.size == 2 and save never failed }

  check_outputs(options)
  given = read_hints(options.hints)
  var bookmarks = read_exports(options.exports)
  if options.strip_tracking { tracking.clean_all(edit bookmarks) }
  collection = organize(bookmarks, given, options)
  totals = describe_totals(bookmarks.size, collection)

  // The report goes first, so that there's never a new bookmark file without one.
  save(options.report, report.write(collection, folders.unsorted_name(collection)))

  // Some names only turn out to be the same once the file exists, as with a link that was dangling.
  check_outputs(options)
  top = folders.build(collection)
  save(options.out, html_writer.write(top))

  // This goes to standard error, since either output may be /dev/stdout.
  for line in top.outline().lines() { io.print_error(printf.replace_control_chars(line)) }
  io.print_error(totals)
}

fn organize(bookmarks: [Bookmark], given: [Hint], options: Options) -> List<filing.FiledLink> {
  claim before spelling.unify(read, its_hints, ignored, same) {
    identical(read, bookmarks)
      and its_hints == given
      and ignored == options.ignore.map(tag => entries.one_line(tag))
      and same.is_from(given)
  }

  claim before filing.organize(filed, rules) {
    any spelling.unify(_, _, _, _) returned unified {
      identical(filed, unified.bookmarks) and is_asked_for(rules, options, unified)
    }
  }

  claim if succeeds {
    last filing.organize returned collection and identical(collection, result)
  }

  claim if succeeds {
    every filed in result {
      any bookmark in bookmarks { bookmark.address == filed.link.address }
    }
  }

  // No folder is named for a tag that --ignore names, in whatever spelling.
  claim if succeeds {
    any spelling.unify(_, _, ignored, same) returned _ {
      every filed in result {
        every name in filed.folder { is_none_of(name, ignored, same) }
      }
    }
  }

  ignored = options.ignore.map(tag => entries.one_line(tag))
  same = Synonyms(given)
  unified = spelling.unify(bookmarks, given, ignored, same)
  rules = filing.Rules {
    max_depth: options.depth,
    min_links: options.min_links,
    threshold: options.threshold,
    ignored_tags: unified.ignored,
    hinted: Placement(unified.hints),
  }

  for tag in unified.unused_tags().keys().sorted() {
    io.print_error(
      "tagfolders: warning: no link has the tag \"{printf.replace_control_chars(tag)}\""
    )
  }

  collection = filing.organize(unified.bookmarks, rules)
  prove every filed in collection {
    every name in filed.folder { is_none_of(name, ignored, same) }
  } by {
    prove filed.link.tags.has(name)
    prove any bookmark in unified.bookmarks { bookmark.tags.has(name) }
    prove not unified.ignored.has(name)
  }

  collection
}

spec fn is_none_of(tag: Text, others: [Text], same: Synonyms) -> Bool {
  if same.key(tag) returns key {
    every other in others {
      if same.key(other) returns other_key { other_key != key }
    }
  }
}

spec fn is_asked_for(rules: filing.Rules, options: Options, unified: spelling.Unified) -> Bool {
  rules.max_depth == options.depth
    and rules.min_links == options.min_links
    and rules.threshold == options.threshold
    and rules.ignored_tags == unified.ignored
    and rules.hinted.is_from(unified.hints)
}

fn describe_totals(bookmark_count: Size, collection: [filing.FiledLink]) -> Text {
  repeats = bookmark_count - collection.size
  lost = report.lost_tags(collection)
  tag_count = Set.of(lost.map(each => each.tag)).size
  link_count = Set.of(lost.map(each => each.position)).size
  """
    Filed {collection.size.with_noun("link", "links")}, after merging {repeats.with_noun("repeat", "repeats")}.
    The report lists {tag_count.with_noun("lost tag", "lost tags")}, on {link_count.with_noun("link", "links")}.
    """
}
