// Builds inputs for other tests.
import ./links { Bookmark, Link }

// Each of `groups` is a number of bookmarks and their tags, as in `(3, "code python")`. Every
// bookmark has an address of its own.
pub fn bookmarks_tagged(groups: [(Int, Str)]) -> List<Bookmark> {
  var bookmarks = List<Bookmark>()
  for (count, tags) in groups {
    for _ in 0..count {
      address = "https://example.com/{bookmarks.size}"
      bookmarks.push(Bookmark { key: address, address, tags: tags.words().map(tag => "{tag}") })
    }
  }

  bookmarks
}

pub fn links_tagged(groups: [(Int, Str)]) -> List<Link> { links.merge(bookmarks_tagged(groups)) }

// Returns each text of up to `count` pieces.
pub fn texts_of(pieces: [Str], count: Int) -> List<Text> {
  var texts: List<Text> = [""]
  for _ in 0..count {
    texts = texts.flat_map(start => pieces.map(piece => start + piece)) + [""]
  }

  texts
}
