// Tags that are inside one another.

pub type Forest { parents: Map<Text, Text> }
  // A tag's ancestors are its parent and its parent's ancestors, so there are no circles.
  claim every tag: Text {
    steps = @parents.entry_list()
    ancestors_after(steps, tag)
      == if @parents.get(tag) is some(parent) {
        ancestors_after(steps, parent) + [parent]
      } else {
        []
      }
  }

// Each step puts a tag that was at the top, and all that it holds, inside a parent.
spec fn ancestors_after(steps: [MapEntry<Text, Text>], tag: Text) -> [Text] {
  step = steps.last() else return []
  earlier = steps[..steps.size - 1]
  before = ancestors_after(earlier, tag)
  if tag != step.key and not before.has(step.key) { return before }
  ancestors_after(earlier, step.value) + [step.value] + before
}

// Every tag starts at the top.
pub fn Forest.new() -> Forest { Forest { parents: Map() } }

pub fn Forest.parent(self, tag: Str) -> Text? { @parents.get(tag) }

// The tags that `tag` is inside, from the top down.
pub spec fn Forest.ancestors(self, tag: Text) -> [Text] {
  ancestors_after(@parents.entry_list(), tag)
}

// Whether `tag` is `outer`, or is inside it at any depth.
pub fn Forest.is_within(self, tag: Str, outer: Str) -> Bool {
  claim result == (tag == outer or @ancestors(tag).has(outer))

  var current = tag
  while current != outer {
    invariant (current == outer or @ancestors(current).has(outer))
      == (tag == outer or @ancestors(tag).has(outer))

    current = @parents.get(current) else return false
  }

  true
}

// Returns `tag` and all the tags that it's inside, from the top down.
pub fn Forest.lineage(self, tag: Str) -> List<Text> {
  claim result == @ancestors(tag) + [tag]

  var lineage: List<Text> = [tag], current = tag
  while @parents.get(current) is some(parent) {
    invariant @ancestors(current) + lineage.reversed() == @ancestors(tag) + [tag]

    lineage.push(parent)
    current = parent
  }

  lineage.reverse()
  lineage
}

pub fn Forest.put_inside(edit self, tag: Str, parent: Str) {
  proved require @parent(tag) is none and parent != tag and not @ancestors(parent).has(tag)
  claim every other: Text {
    if other == tag { @parent(other) == parent } else { @parent(other) == (old self).parent(other) }
  }

  // No tag leaves one that it was inside.
  claim every inner: Text {
    every outer in (old self).ancestors(inner) { @ancestors(inner).has(outer) }
  }

  @parents[tag] = parent
}
