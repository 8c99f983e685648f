// Bookmarks as they were saved, and the links that are left once repeats have been merged.

// One entry of an export.
pub data Bookmark {
  key: Text,      // This is the same for every spelling of one address.
  address: Text,  // as it was written
  title: Text = "",
  note: Text = "",
  saved: Moment? = none,
  tags: List<Text> = [],
}

// All that was saved about one address.
pub data Link {
  key: Text,
  address: Text,
  title: Text = "",
  notes: Set<Text> = Set(),
  saved: Moment? = none,
  tags: Set<Text> = Set(),
}

// Whether `link` is true to those of `bookmarks` that are for its address.
pub spec fn is_faithful(link: Link, bookmarks: [Bookmark]) -> Bool {
  has_real_address(link, bookmarks)
    and has_real_date(link, bookmarks)
    and has_real_tags(link, bookmarks)
    and every bookmark in bookmarks {
      if bookmark.key == link.key { covers(link, bookmark) }
    }
}

spec fn has_real_address(link: Link, bookmarks: [Bookmark]) -> Bool {
  any bookmark in bookmarks {
    bookmark.key == link.key and bookmark.address == link.address
  }
}

spec fn has_real_date(link: Link, bookmarks: [Bookmark]) -> Bool {
  link.saved is none
    or any bookmark in bookmarks { bookmark.key == link.key and bookmark.saved == link.saved }
}

spec fn has_real_tags(link: Link, bookmarks: [Bookmark]) -> Bool {
  every tag in link.tags {
    any bookmark in bookmarks { bookmark.key == link.key and bookmark.tags.has(tag) }
  }
}

// Whether `link` has all the tags of `bookmark`, and a date that's no later.
spec fn covers(link: Link, bookmark: Bookmark) -> Bool {
  (every tag in bookmark.tags { link.tags.has(tag) })
    and if bookmark.saved is some(date) { link.saved is some(kept) and kept <= date }
}

// Returns a link for each distinct address, in the order in which they first appear.
pub fn merge(bookmarks: [Bookmark]) -> List<Link> {
  claim every bookmark in bookmarks {
    any link in result { link.key == bookmark.key }
  }

  claim every i in 0..result.size {
    every j in 0..i { result[i].key != result[j].key }
  }

  claim every link in result { is_faithful(link, bookmarks) }

  bookmarks.group_by(bookmark => bookmark.key).map((key, copies) => merge_copies(key, copies))
}

fn merge_copies(key: Str, copies: [Bookmark]) -> Link {
  require copies.size > 0
  proved require every bookmark in copies { bookmark.key == key }
  claim result.key == key and is_faithful(result, copies)

  var tags = Set<Text>()
  for bookmark in copies { tags.extend(bookmark.tags) }

  Link {
    key,
    address: copies[0].address,
    title: copies.first_where(bookmark => bookmark.title != "")?.title else "",
    notes: Set.of(copies.map(bookmark => bookmark.note).filter(note => note != "")),
    saved: copies.filter_map(bookmark => bookmark.saved).min(),
    tags,
  }
}
