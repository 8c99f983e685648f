// Compares filing with a slow version that's written from the rules in words, on small collections
// in which addresses and tags often repeat.
import ./filing
import ./hierarchy { Percent }
import ./links { Bookmark }

type Tag = a | b | c | d | e
type Small = Int where 1 <= it <= 4
type Site = Int where 0 <= it < 30

// Several bookmarks with the same tags, for the sites from `first` on.
data Batch { first: Site, count: Small, tags: List<Tag> }

// Each distinct address has one list of tags here.
data Model { tags_of: List<List<Text>>, rules: filing.Rules }

fn Model.count(self, first: Str, second: Str) -> Int {
  @tags_of.count(tags => tags.has(first) and tags.has(second))
}

fn Model.parent(self, tag: Str) -> Text? {
  own = @count(tag, tag)
  broader = Tag.all.map(other => "{other.name}").filter(other => {
    @count(other, other) > own and 100 * @count(tag, other) >= @rules.threshold * own
  })

  broader.min_by(other => (@count(other, other), -@count(tag, other)))
}

fn Model.path(self, tag: Str, own_tags: [Text]) -> List<Text> {
  var path: List<Text> = if @parent(tag) is some(parent) { @path(parent, own_tags) } else { [] }
  if own_tags.has(tag) { path.push(tag) }
  path
}

fn Model.paths(self, own_tags: [Text]) -> List<List<Text>> {
  own_tags.map(tag => @path(tag, own_tags)).filter(path => path.size <= @rules.max_depth)
}

fn is_under(home: [Text], folder: [Text]) -> Bool { home.first_items(folder.size) == folder }

// Fills each folder in turn, best first, and empties it again if it turns out to be tiny.
fn Model.homes(self) -> List<List<Text>> {
  wishes = @tags_of.map(tags => @paths(tags))
  var folders = List<List<Text>>(), homes = List.filled(wishes.size, List<Text>())
  for paths in wishes {
    for path in paths { folders.push_unique(path) }
  }

  folders.sort_by(path => (-path.size, @count(path[path.size - 1], path[path.size - 1]), path))
  for folder in folders {
    trial = List.filled_by(homes.size, i => {
      if homes[i].is_empty() and wishes[i].has(folder) { folder } else { homes[i] }
    })

    if trial.count(home => is_under(home, folder)) >= @rules.min_links { homes = trial }
  }

  homes
}

fn bookmarks_of(batches: [Batch]) -> List<Bookmark> {
  batches.flat_map(batch => List.filled_by(batch.count, i => {
    address = "site:{batch.first + i}"
    Bookmark { key: address, address, tags: batch.tags.first_items(3).map(tag => "{tag.name}") }
  }))
}

test "filing matches the model, and leaves no folder tiny" (
  batches: List<Batch>,
  max_depth: Small,
  min_links: Small,
  threshold: Percent,
) {
  rules = filing.Rules { max_depth, min_links, threshold }
  bookmarks = bookmarks_of(batches)
  tags_of = bookmarks
    .group_by(bookmark => bookmark.key)
    .map((_, copies) => Set.of(copies.flat_map(bookmark => bookmark.tags)).keys())

  homes = filing.organize(bookmarks, rules).map(filed => filed.folder)
  expect homes == Model { tags_of, rules }.homes()
  for home in homes {
    for depth in 1..=home.size {
      expect homes.count(other => is_under(other, home[..depth])) >= min_links
    }
  }
}

test "the order of the bookmarks doesn't change where a link goes" (batches: List<Batch>) {
  rules = filing.Rules { max_depth: 3, min_links: 2, threshold: 70 }
  forward = filing.organize(bookmarks_of(batches), rules)
  backward = filing.organize(bookmarks_of(batches).reversed(), rules)
  expect Map.of(forward, filed => (filed.link.key, filed.folder))
    == Map.of(backward, filed => (filed.link.key, filed.folder))
}
