import ./hints
import ./samples { bookmarks_tagged }
import ./spelling
import ./synonyms { Synonyms }

const loose = Rules { max_depth: 3, min_links: 1, threshold: 80 }
const usual = Rules { ..loose, min_links: 3 }

// Describes each folder, and how many links are directly in it. The unsorted folder has no name.
fn homes(groups: [(Int, Str)], rules: Rules = loose) -> Text {
  by_folder = organize(bookmarks_tagged(groups), rules).group_by(filed => filed.folder.join("/"))
  by_folder.map((folder, filed) => "{folder}={filed.size}").join(" ")
}

expect homes([]) == ""
expect homes([(2, "")]) == "=2"

test "a link goes as deep as its tags and the limit allow" {
  groups = [(2, "django python code"), (3, "python code"), (4, "code")]
  expect homes(groups) == "code/python/django=2 code/python=3 code=4"
  expect homes(groups, Rules { ..loose, max_depth: 2 }) == "code/python=5 code=4"
  expect homes(groups, Rules { ..loose, max_depth: 1 }) == "code=9"
}

test "a link stays out of a broader folder whose tag it lacks" {
  expect homes([(8, "python code"), (2, "python"), (9, "code")]) == "code/python=8 python=2 code=9"
}

test "between unrelated tags, the deeper wins, then the rarer, and then the first by name" {
  expect homes([(1, "rare python code"), (4, "python code"), (9, "code"), (1, "rare")])
    == "code/python=5 code=9 rare=1"
  expect homes([(1, "later soup"), (5, "later"), (2, "soup")]) == "soup=3 later=5"
  expect homes([(3, "b a")]) == "a=3"
}

test "a tiny folder is folded into its parent, and one at the top into the unsorted folder" {
  expect homes([(2, "django python code"), (3, "python code"), (4, "code"), (2, "soup")], usual)
    == "code/python=5 code=4 =2"
}

test "tiny folders can add up to a parent that's kept" {
  expect homes([(2, "rust code"), (2, "python code")], usual) == "code=4"
}

test "a folder's size includes its subfolders" {
  expect homes([(3, "python code"), (1, "code")], usual) == "code/python=3 code=1"
}

test "a link whose folder is too small after others have left goes to another of its tags" {
  groups = [(2, "b a"), (1, "a"), (1, "b c"), (1, "b"), (4, "c")]
  expect homes(groups, usual) == "a=3 c=5 =1"
}

test "an ignored tag names no folder, and doesn't use up a level" {
  groups = [(3, "toread code"), (3, "toread")]
  expect homes(groups, Rules { ..usual, max_depth: 1 }) == "toread=6"

  ignored_tags = spelling.unify(bookmarks_tagged(groups), [], ["ToRead"], Synonyms([])).ignored
  expect homes(groups, Rules { ..usual, max_depth: 1, ignored_tags }) == "code=3 =3"
}

fn with_hints(text: Str, rules: Rules = loose) -> Rules {
  Rules { ..rules, hinted: Placement(hints.parse("hints", text)) }
}

test "a weak tag comes after the others, and then the rarest wins, and then the first by name" {
  rules = with_hints("weak: c, b, a")
  expect homes([(1, "a music"), (5, "music")], rules) == "music=6"
  expect homes([(1, "c b a"), (1, "a")], rules) == "b=1 a=1"
}

test "nesting a tag in a rarer one can split it into folders that are all tiny" {
  groups = [(2, "recipes kitchen"), (2, "recipes"), (1, "kitchen bowls"), (2, "bowls")]
  expect homes(groups, with_hints("nest: kitchen, recipes", usual)) == "=4 bowls=3"
}
