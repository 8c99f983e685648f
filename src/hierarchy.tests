import ./samples { links_tagged }

fn lineage_of(tag: Str, groups: [(Int, Str)], threshold: Percent = 80) -> Text {
  infer(links_tagged(groups), threshold, (other, _) => other != "unwanted").lineage(tag).join("/")
}

test "a tag goes inside the narrowest tag that's broader" {
  groups = [(2, "django code python"), (2, "python code"), (2, "code")]
  expect lineage_of("django", groups) == "code/python/django"
  expect lineage_of("code", groups) == "code"
}

test "reaching the threshold exactly is enough" {
  groups = [(4, "python code"), (1, "python"), (9, "code")]
  expect lineage_of("python", groups, 80) == "code/python"
  expect lineage_of("python", groups, 81) == "python"
}

test "neither of two tags that are always together is broader" {
  expect lineage_of("a", [(5, "a b")]) == "a"
  expect lineage_of("b", [(5, "a b")]) == "b"
}

test "a tie goes to the tag that shares more links, and then to the first by name" {
  expect lineage_of("x", [(4, "x a b"), (1, "x b"), (5, "a"), (4, "b")]) == "b/x"
  expect lineage_of("x", [(4, "x b a"), (5, "a"), (5, "b")]) == "a/x"
}

test "a tag that isn't wanted is nobody's parent" {
  expect lineage_of("x", [(2, "x unwanted top"), (1, "unwanted top"), (1, "top")]) == "top/x"
}
