// Where the nest, top and weak hints put tags.
import ./forest { Forest }
import ./hints { Hint, Kind }

pub type Placement {
  pub readonly nesting: Forest,
  pub readonly top: Set<Text>,
  pub readonly weak: Set<Text>,
}
  // The hints don't contradict one another.
  claim every tag: Text {
    if @nesting.parent(tag) is some(parent) {
      not @top.has(tag) and not @weak.has(tag) and not @weak.has(parent)
    }
  }

pub fn Placement.empty() -> Placement { Placement { nesting: Forest(), top: Set(), weak: Set() } }

// Each tag in `given` must have just one spelling. Fails at the first nest that can't be obeyed.
pub fn Placement.new(given: [Hint]) -> Placement {
  claim if succeeds { result.is_from(given) }

  var placement = Placement {
    nesting: Forest(),
    top: marked(given, :top),
    weak: marked(given, :weak),
  }

  for done, hint in given {
    invariant every tag: Text {
      every parent: Text {
        (placement.nesting.parent(tag) == parent)
          == any earlier in given[..done] { nests(earlier, tag, parent) }
      }
    }

    if hint.kind is :nest { placement.nest(hint) }
  }

  placement
}

// Whether this has all that the hints say, and no more. Their order plays no part.
pub spec fn Placement.is_from(self, given: [Hint]) -> Bool {
  every tag: Text {
    @top.has(tag) == (any hint in given { marks(hint, :top, tag) })
      and @weak.has(tag) == (any hint in given { marks(hint, :weak, tag) })
      and every parent: Text {
        (@nesting.parent(tag) == parent) == any hint in given { nests(hint, tag, parent) }
      }
  }
}

spec fn marks(hint: Hint, kind: Kind, tag: Text) -> Bool {
  hint.kind == kind and hint.tags.has(tag)
}

spec fn nests(hint: Hint, tag: Text, parent: Text) -> Bool {
  hint.kind is :nest
    and any i in 1..hint.tags.size { hint.tags[i - 1] == parent and hint.tags[i] == tag }
}

// Whether a hint says where `tag` goes, so that it's not to be inferred.
pub fn Placement.places(self, tag: Str) -> Bool {
  @nesting.parent(tag) is not none or @top.has(tag) or @weak.has(tag)
}

fn marked(given: [Hint], kind: Kind) -> Set<Text> {
  claim every tag: Text {
    result.has(tag) == any hint in given { marks(hint, kind, tag) }
  }

  var tags = Set<Text>()
  for hint in given {
    if hint.kind == kind { tags.extend(hint.tags) }
  }

  tags
}

fn Placement.nest(edit self, hint: Hint) {
  proved require hint.kind is :nest
  claim identical(@top, old @top) and identical(@weak, old @weak)
  claim if succeeds {
    every tag: Text {
      every parent: Text {
        (@nesting.parent(tag) == parent)
          == ((old @nesting).parent(tag) == parent or nests(hint, tag, parent))
      }
    }
  }

  for i in 1..hint.tags.size {
    invariant every inner: Text {
      every outer: Text {
        (@nesting.parent(inner) == outer)
          == ((old @nesting).parent(inner) == outer
            or any j in 1..i { hint.tags[j - 1] == outer and hint.tags[j] == inner })
      }
    }

    (parent, tag) = (hint.tags[i - 1], hint.tags[i])
    if @nesting.parent(tag) == parent { continue }
    if @clash(tag, parent) is some(message) { fail hint.refusal(message) }
    @nesting.put_inside(tag, parent)
  }
}

// Why `tag` can't be given `parent`, which isn't its parent yet.
fn Placement.clash(self, tag: Str, parent: Str) -> Text? {
  if @weak.has(parent) { return "\"{parent}\" is weak, so it can't be in a nest" }
  if @weak.has(tag) { return "\"{tag}\" is weak, so it can't be in a nest" }
  if @top.has(tag) {
    return "\"{tag}\" can't be both at the top and inside \"{parent}\""
  }

  if @nesting.parent(tag) is some(other) {
    return "\"{tag}\" can't be directly inside both \"{other}\" and \"{parent}\""
  }

  if @nesting.is_within(parent, tag) {
    return "putting \"{tag}\" inside \"{parent}\" makes a circle"
  }

  none
}
