// Compares filing with a slow version that's written from the rules in words, on small collections
// in which addresses and tags often repeat.
import ./filing
import ./hierarchy { Percent }
import ./hints { BadHint, Hint, Kind }
import ./links { Bookmark }
import ./placement { Placement }

type Tag = a | b | c | d | e
type Small = Int where 1 <= it <= 4
type Site = Int where 0 <= it < 30

// Several bookmarks with the same tags, for the sites from `first` on.
data Batch { first: Site, count: Small, tags: List<Tag> }

type Correction = nest(Tag, Tag) | long_nest(Tag, Tag, Tag) | top(Tag) | weak(Tag)
type Corrections = List<Correction> where it.size <= 12  // The model is too slow for hundreds.

// `inner` is directly inside `outer`.
data Nest { outer: Text, inner: Text }

fn hinted_nests(given: [Hint]) -> List<Nest> {
  given.filter(hint => hint.kind is :nest).flat_map(hint => {
    List.filled_by(hint.tags.size - 1, i => Nest { outer: hint.tags[i], inner: hint.tags[i + 1] })
  })
}

fn is_marked(given: [Hint], kind: Kind, tag: Str) -> Bool {
  given.any(hint => hint.kind == kind and hint.tags.has(tag))
}

// All that's inside `tag`, at any depth.
fn contents(nests: [Nest], tag: Str) -> Set<Text> {
  var found = Set<Text>()
  for _ in nests {
    for nest in nests {
      if nest.outer == tag or found.has(nest.outer) { found.add(nest.inner) }
    }
  }

  found
}

fn has_clash(given: [Hint]) -> Bool {
  nests = hinted_nests(given)
  nests.any(nest => {
    nests.any(other => other.inner == nest.inner and other.outer != nest.outer)
      or is_marked(given, :top, nest.inner)
      or contents(nests, nest.outer).has(nest.outer)
      or is_marked(given, :weak, nest.outer)
      or is_marked(given, :weak, nest.inner)
  })
}

// Each distinct address has one list of tags here.
data Model { tags_of: List<List<Text>>, rules: filing.Rules, given: List<Hint> = [] }

fn Model.count(self, first: Str, second: Str) -> Int {
  @tags_of.count(tags => tags.has(first) and tags.has(second))
}

fn Model.can_have_folder(self, tag: Str) -> Bool {
  @count(tag, tag) >= @rules.min_links and not @rules.ignored_tags.has(tag)
}

fn Model.nests(self) -> List<Nest> {
  tags = Tag.all.map(tag => "{tag.name}").filter(tag => @can_have_folder(tag))
  var nests = hinted_nests(@given)
  for tag in tags.sorted_by(tag => -@count(tag, tag)) {
    if nests.any(nest => nest.inner == tag) { continue }
    if is_marked(@given, :top, tag) or is_marked(@given, :weak, tag) { continue }
    own = @count(tag, tag)
    broader = tags.filter(other => {
      @count(other, other) > own and 100 * @count(tag, other) >= @rules.threshold * own
    })

    allowed = broader.filter(
      other => not is_marked(@given, :weak, other) and not contents(nests, tag).has(other)
    )
    outer = allowed.min_by(other => (@count(other, other), -@count(tag, other))) else continue
    nests.push(Nest { outer, inner: tag })
  }

  nests
}

fn Model.path(self, tag: Str, own_tags: [Text], nests: [Nest]) -> List<Text> {
  var path = List<Text>()
  if nests.first_where(nest => nest.inner == tag) is some(found) {
    path = @path(found.outer, own_tags, nests)
  }

  if own_tags.has(tag) and @can_have_folder(tag) { path.push(tag) }
  path
}

fn Model.paths(self, own_tags: [Text], nests: [Nest]) -> List<List<Text>> {
  own_tags.map(tag => @path(tag, own_tags, nests)).filter(path => 0 < path.size <= @rules.max_depth)
}

fn is_under(home: [Text], folder: [Text]) -> Bool { home.first_items(folder.size) == folder }

// Fills each folder in turn, best first, and empties it again if it turns out to be tiny.
fn Model.homes(self) -> List<List<Text>> {
  nests = @nests()
  wishes = @tags_of.map(tags => @paths(tags, nests))
  var folders = List<List<Text>>(), homes = List.filled(wishes.size, List<Text>())
  for paths in wishes {
    for path in paths { folders.push_unique(path) }
  }

  folders.sort_by(path => {
    tag = path[path.size - 1]
    (is_marked(@given, :weak, tag), -path.size, @count(tag, tag), path)
  })

  for folder in folders {
    trial = List.filled_by(homes.size, i => {
      if homes[i].is_empty() and wishes[i].has(folder) { folder } else { homes[i] }
    })

    if trial.count(home => is_under(home, folder)) >= @rules.min_links { homes = trial }
  }

  homes
}

fn bookmarks_of(batches: [Batch]) -> List<Bookmark> {
  batches.flat_map(batch => List.filled_by(batch.count, i => {
    address = "site:{batch.first + i}"
    Bookmark { key: address, address, tags: batch.tags.first_items(3).map(tag => "{tag.name}") }
  }))
}

test "filing matches the model, and leaves no folder tiny" (
  batches: List<Batch>,
  max_depth: Small,
  min_links: Small,
  threshold: Percent,
) {
  rules = filing.Rules { max_depth, min_links, threshold }
  bookmarks = bookmarks_of(batches)
  tags_of = bookmarks
    .group_by(bookmark => bookmark.key)
    .map((_, copies) => Set.of(copies.flat_map(bookmark => bookmark.tags)).keys())

  homes = filing.organize(bookmarks, rules).map(filed => filed.folder)
  expect homes == Model { tags_of, rules }.homes()
  for home in homes {
    for depth in 1..=home.size {
      expect homes.count(other => is_under(other, home[..depth])) >= min_links
    }
  }
}

test "the order of the bookmarks doesn't change where a link goes" (batches: List<Batch>) {
  rules = filing.Rules { max_depth: 3, min_links: 2, threshold: 70 }
  forward = filing.organize(bookmarks_of(batches), rules)
  backward = filing.organize(bookmarks_of(batches).reversed(), rules)
  expect Map.of(forward, filed => (filed.link.key, filed.folder))
    == Map.of(backward, filed => (filed.link.key, filed.folder))
}

fn hints_of(corrections: [Correction]) -> List<Hint> {
  lines = corrections.map(correction => match correction {
    :nest(outer, inner) => "nest: {outer.name}, {inner.name}"
    :long_nest(outer, middle, inner) => "nest: {outer.name}, {middle.name}, {inner.name}"
    :top(tag) => "top: {tag.name}"
    :weak(tag) => "weak: {tag.name}"
  })

  hints.parse("hints", lines.join("\n"))
}

// Most lists of hints clash, so this leaves out those that clash with the ones before them.
fn agreeing_hints(corrections: [Correction]) -> List<Hint> {
  var given = List<Hint>()
  for hint in hints_of(corrections) {
    if not has_clash(given + [hint]) { given.push(hint) }
  }

  given
}

test "hints are refused just if they clash" (corrections: Corrections, extra: Correction) {
  (agreeing, added) = (agreeing_hints(corrections), hints_of([extra]))
  given = if each(true, false) { agreeing + added } else { added + agreeing }
  if has_clash(given) { expect Placement(given) fails BadHint { .. } } else { _ = Placement(given) }
}

test "filing with hints matches the model, whatever their order" (
  batches: List<Batch>,
  corrections: Corrections,
  ignored: Tag?,
  max_depth: Small,
  min_links: Small,
  threshold: Percent,
) {
  given = agreeing_hints(corrections.first_items(each(1, 2, 3, 12)))
  ignored_tags: List<Text> = if ignored is some(tag) { [tag.name] } else { [] }
  for ordered in [given, given.reversed()] {
    rules = filing.Rules {
      max_depth,
      min_links,
      threshold,
      ignored_tags,
      hinted: Placement(ordered),
    }

    collection = filing.organize(bookmarks_of(batches), rules)
    tags_of = collection.map(filed => filed.link.tags.keys())
    expect collection.map(filed => filed.folder) == Model { tags_of, rules, given }.homes()
  }
}
