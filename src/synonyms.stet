// Which spellings are one tag, according to the `same` hints.
import unicode
import ./hints { BadHint, Hint }

// Maps the name key of each spelling in a `same` hint to that hint's first spelling.
pub type Synonyms { names: Map<Text, Text> }
  claim every _, name in @names { @names.get(unicode.name_key(name)) == name }

pub fn Synonyms.new(given: [Hint]) -> Synonyms {
  claim if succeeds { result.is_from(given) }

  var names = Map<Text, Text>()
  for done, hint in given {
    invariant every key: Text {
      every name: Text {
        (names.get(key) == name) == is_named(given[..done], key, name)
      }
    }

    if hint.kind is not :same { continue }
    if hint.tags.first_where(tag => names.has(unicode.name_key(tag))) is some(repeated) {
      fail hint.refusal("\"{repeated}\" is in two same lines")
    }

    spec before = names
    for i, tag in hint.tags {
      invariant every key: Text {
        if any named in hint.tags[..i] { unicode.name_key(named) == key } {
          names.get(key) == hint.tags.first()
        } else {
          names.get(key) == before.get(key)
        }
      }

      names[unicode.name_key(tag)] = hint.tags[0]
    }
  }

  Synonyms { names }
}

// Whether each spelling in a `same` hint is named as its first is, and no other has a name.
pub spec fn Synonyms.is_from(self, given: [Hint]) -> Bool {
  every key: Text {
    every name: Text { (@names.get(key) == name) == is_named(given, key, name) }
  }
}

spec fn is_named(given: [Hint], key: Text, name: Text) -> Bool {
  any hint in given { gives_name(hint, key, name) }
}

spec fn gives_name(hint: Hint, key: Text, name: Text) -> Bool {
  hint.kind is :same
    and hint.tags.first() == name
    and any tag in hint.tags { unicode.name_key(tag) == key }
}

// How a hint says that `tag` is to be shown.
pub fn Synonyms.name(self, tag: Str) -> Text? {
  claim if result is some(name) { @key(name) == @key(tag) }

  @names.get(unicode.name_key(tag))
}

// This is the same for every spelling of one tag.
pub fn Synonyms.key(self, tag: Str) -> Text {
  key = unicode.name_key(tag)
  if @names.get(key) is some(name) { unicode.name_key(name) } else { key }
}

// Two spellings are one tag just if they are without hints, or if the hints give both one name.
pub proof fn keys_follow_names(same: Synonyms, first: Text, second: Text) {
  claim (same.key(first) == same.key(second))
    == (unicode.name_key(first) == unicode.name_key(second)
      or (same.name(first) is some(name) and same.name(second) == name))
}
