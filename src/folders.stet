// The tree of folders, in the order in which it's shown.
import unicode
import ./filing { FiledLink, FolderPath }
import ./links { Link }

pub data Folder { subfolders: Map<Text, Folder> = Map(), links: List<Link> = [] }

// The links that are directly in the folder at `path`, below this one.
pub spec fn Folder.links_at(self, path: [Text]) -> [Link] {
  name = path.first() else return @links
  inner = @subfolders.get(name) else return []
  inner.links_at(path[1..])
}

pub spec fn Folder.has_folder(self, path: [Text]) -> Bool {
  name = path.first() else return true
  @subfolders.get(name) is some(inner) and inner.has_folder(path[1..])
}

// Where a user should find a link.
pub spec fn shown_path(filed: FiledLink, unsorted: Text) -> [Text] {
  if filed.folder.is_empty() { [unsorted] } else { filed.folder }
}

// Whether each folder of `top` holds just the links that were given to it, each of them once, and
// there are no folders but the ones that lead to a link.
pub spec fn is_tree_of(top: Folder, collection: [FiledLink], unsorted: Text) -> Bool {
  every path: FolderPath {
    is_permutation(top.links_at(path), links_given(collection, path, unsorted))
      and top.has_folder(path) == (path.is_empty() or leads_to_link(path, collection, unsorted))
  }
}

spec fn links_given(collection: [FiledLink], path: [Text], unsorted: Text) -> [Link] {
  collection.filter(filed => shown_path(filed, unsorted) == path).map(filed => filed.link)
}

spec fn leads_to_link(path: [Text], collection: [FiledLink], unsorted: Text) -> Bool {
  any filed in collection { path.is_prefix_of(shown_path(filed, unsorted)) }
}

// Returns "Unsorted", with a number if a tag's folder at the top already has that name.
pub fn unsorted_name(collection: [FiledLink]) -> Text {
  claim every filed in collection { filed.folder.first() != result }

  top_names = Set.of(collection.filter_map(filed => filed.folder.first().map(name => "{name}")))
  taken = Set.of(top_names.map(name => unicode.name_key(name)))
  var name = "Unsorted", number = 1
  while taken.has(unicode.name_key(name)) {
    number += 1
    name = "Unsorted {number}"
  }

  name
}

// Returns the top of the tree, which holds only folders. They're in order of name, with the
// unsorted folder last, and each one's links are oldest first.
pub fn build(take collection: List<FiledLink>) -> Folder {
  claim is_tree_of(result, old collection, unsorted_name(old collection))

  unsorted = unsorted_name(collection)
  var top = Folder {}
  for done, filed in take collection {
    invariant every path: FolderPath {
      identical(top.links_at(path), links_given((old collection)[..done], path, unsorted))
    }

    invariant every path: FolderPath {
      top.has_folder(path)
        == (path.is_empty() or leads_to_link(path, (old collection)[..done], unsorted))
    }

    if filed.folder.is_empty() {
      top.add([unsorted], filed.link)
    } else {
      top.add(filed.folder, filed.link)
    }
  }

  top.sort(last: unsorted)
  top
}

fn Folder.add(edit self, path: [Text], take link: Link) {
  claim every other: FolderPath {
    identical(
      @links_at(other),
      (old self).links_at(other) + if other == path { [old link] } else { [] },
    )
  }

  claim every other: FolderPath {
    @has_folder(other) == ((old self).has_folder(other) or other.is_prefix_of(path))
  }

  name = path.first() else return @links.push(link)
  @subfolders.get_or_insert(name, Folder {}).add(path[1..], link)
}

// The subfolder that's called `last` goes after the others.
fn Folder.sort(edit self, last: Str? = none) {
  claim is_reordering(self, old self)

  @links.sort_by(link => (link.saved is none, link.saved else Moment.epoch()))

  var named = replace(edit @subfolders, Map()).into_list()
  named.sort_by(((name, _)) => (last == name[..], unicode.name_key(name)))
  spec sorted = named
  prove sorted.all_distinct(entry => entry.0)
  prove every entry in sorted {
    (old @subfolders).get(entry.0) is some(inner) and identical(inner, entry.1)
  }

  prove every name, _ in old @subfolders {
    any entry in sorted { entry.0 == name }
  }

  for i in 0..named.size {
    invariant named.size == sorted.size
    invariant every j in 0..named.size {
      named[j].0 == sorted[j].0
        and if j < i {
          is_reordering(named[j].1, sorted[j].1)
        } else {
          identical(named[j].1, sorted[j].1)
        }
    }

    named[i].1.sort()
  }

  @subfolders = Map.of_pairs(named)
  prove every name: Text { @subfolders.has(name) == (old @subfolders).has(name) }
}

spec fn is_reordering(after: Folder, before: Folder) -> Bool {
  every path: FolderPath {
    is_permutation(after.links_at(path), before.links_at(path))
      and after.has_folder(path) == before.has_folder(path)
  }
}

// Counts the links in this folder and all those inside it.
pub fn Folder.link_count(self) -> Int {
  @links.size + @subfolders.map((_, folder) => folder.link_count()).sum()
}

// Lists the folders inside this one, each on a line with its count of links.
pub fn Folder.outline(self, indent: Str = "") -> Text {
  @subfolders
    .map((name, folder) => {
      "{indent}{name} ({folder.link_count()})\n{folder.outline("{indent}  ")}"
    })
    .join("")
}
