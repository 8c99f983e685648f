import ./hints
import ./samples { links_tagged }

fn lineage_of(tag: Str, groups: [(Int, Str)], threshold: Percent = 80, given: Str = "") -> Text {
  hinted = Placement(hints.parse("hints", given))
  tags = infer(links_tagged(groups), threshold, hinted, (other, _) => other != "unwanted")
  tags.nesting.lineage(tag).join("/")
}

test "a tag goes inside the narrowest tag that's broader" {
  groups = [(2, "django code python"), (2, "python code"), (2, "code")]
  expect lineage_of("django", groups) == "code/python/django"
  expect lineage_of("code", groups) == "code"
}

test "reaching the threshold exactly is enough" {
  groups = [(4, "python code"), (1, "python"), (9, "code")]
  expect lineage_of("python", groups, 80) == "code/python"
  expect lineage_of("python", groups, 81) == "python"
}

test "neither of two tags that are always together is broader" {
  expect lineage_of("a", [(5, "a b")]) == "a"
  expect lineage_of("b", [(5, "a b")]) == "b"
}

test "a tie goes to the tag that shares more links, and then to the first by name" {
  expect lineage_of("x", [(4, "x a b"), (1, "x b"), (5, "a"), (4, "b")]) == "b/x"
  expect lineage_of("x", [(4, "x b a"), (5, "a"), (5, "b")]) == "a/x"
}

test "a tag that isn't wanted is nobody's parent" {
  expect lineage_of("x", [(2, "x unwanted top"), (1, "unwanted top"), (1, "top")]) == "top/x"
}

test "a hint overrides the counts, and the tags that it doesn't place are inferred" {
  groups = [(2, "django code python"), (2, "python code"), (2, "code"), (1, "web code")]
  expect lineage_of("django", groups, given: "nest: web, python") == "code/web/python/django"
  expect lineage_of("django", groups, given: "top: python") == "python/django"
}

test "a tag passes over a broader one that's inside it, at any depth" {
  groups = [(1, "x b a"), (1, "b a"), (1, "a")]
  expect lineage_of("b", groups, given: "nest: x, b") == "a/x/b"
  expect lineage_of("b", groups, given: "nest: x, unwanted, a") == "x/unwanted/a/b"
}

test "of two tags that would make a circle, the more used is settled first, or the first by name" {
  given = "nest: y, q\nnest: x, p"
  expect lineage_of("y", [(2, "y p"), (1, "x q"), (3, "p"), (3, "q")], given: given) == "x/p/y"
  expect lineage_of("x", [(1, "y p"), (1, "x q"), (3, "p"), (3, "q")], given: given) == "y/q/x"
}

test "a tag that isn't wanted is placed only by hints" {
  groups = [(2, "x unwanted top"), (1, "unwanted top"), (1, "top")]
  expect lineage_of("x", groups, given: "nest: unwanted, x") == "unwanted/x"
}

test "a weak tag goes inside nothing and holds nothing" {
  groups = [(1, "x funny top"), (1, "funny top"), (1, "top")]
  expect lineage_of("x", groups, given: "weak: funny") == "top/x"
  expect lineage_of("funny", groups, given: "weak: funny") == "funny"
}
