// Gives each tag one spelling, and then files the links as the options and the hints ask.
import ./command_line { Options }
import ./entries
import ./filing { FiledLink }
import ./hints { Hint }
import ./links { Bookmark }
import ./placement { Placement }
import ./spelling
import ./synonyms { Synonyms }

pub data Arrangement {
  collection: List<FiledLink>,
  unused_tags: List<Text>,  // named by a hint or --ignore, but on no link
}

// Fails if the hints clash.
pub fn arrange(bookmarks: [Bookmark], given: [Hint], options: Options) -> Arrangement {
  // The links are respelled and then filed, by just the hints and options that were given.
  claim before spelling.unify(read, its_hints, ignored, same) {
    identical(read, bookmarks)
      and its_hints == given
      and ignored == options.ignore.map(tag => entries.one_line(tag))
      and same.is_from(given)
  }

  claim before filing.organize(filed, rules) {
    any spelling.unify(_, _, _, _) returned unified {
      identical(filed, unified.bookmarks) and is_asked_for(rules, options, unified)
    }
  }

  claim if succeeds {
    last filing.organize returned collection and identical(collection, result.collection)
  }

  // No address is made up.
  claim if succeeds {
    every filed in result.collection {
      any bookmark in bookmarks { bookmark.address == filed.link.address }
    }
  }

  // No folder is named for a tag that --ignore names, in whatever spelling.
  claim if succeeds {
    any spelling.unify(_, _, ignored, same) returned _ {
      every filed in result.collection {
        every name in filed.folder { is_none_of(name, ignored, same) }
      }
    }
  }

  ignored = options.ignore.map(tag => entries.one_line(tag))
  same = Synonyms(given)
  unified = spelling.unify(bookmarks, given, ignored, same)
  rules = filing.Rules {
    max_depth: options.depth,
    min_links: options.min_links,
    threshold: options.threshold,
    ignored_tags: unified.ignored,
    hinted: Placement(unified.hints),
  }

  unused_tags = unified.unused_tags().keys().sorted()
  collection = filing.organize(unified.bookmarks, rules)
  prove every filed in collection {
    every name in filed.folder { is_none_of(name, ignored, same) }
  } by {
    // The name is some bookmark's tag, which filing didn't find among the ignored ones.
    prove filed.link.tags.has(name)
    prove any bookmark in unified.bookmarks { bookmark.tags.has(name) }
    prove not unified.ignored.has(name)
  }

  Arrangement { collection, unused_tags }
}

spec fn is_asked_for(rules: filing.Rules, options: Options, unified: spelling.Unified) -> Bool {
  rules.max_depth == options.depth
    and rules.min_links == options.min_links
    and rules.threshold == options.threshold
    and rules.ignored_tags == unified.ignored
    and rules.hinted.is_from(unified.hints)
}

spec fn is_none_of(tag: Text, others: [Text], same: Synonyms) -> Bool {
  if same.key(tag) returns key {
    every other in others {
      if same.key(other) returns other_key { other_key != key }
    }
  }
}
