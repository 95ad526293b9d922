// Names that differ only in case are most likely the same thing entered twice.
import unicode
import ./refusal { Refusal }

// What a name is the name of.
pub type Subject = machine | bin | model | kind

// The names that are taken by machines, by bins or by models. Loading a cart adds thousands, so
// they're looked up by a key that ignores case.
pub type Names { by_key: Map<Text, Text> }
  claim every key, name in @by_key { key == unicode.name_key(name) }

pub fn Names.new() -> Names { Names { by_key: Map() } }

pub spec fn Names.has(self, name: Text) -> Bool { @by_key.get(unicode.name_key(name)) == name }

pub spec fn are_alike(one: Text, other: Text) -> Bool {
  unicode.name_key(one) == unicode.name_key(other)
}

pub fn Names.add(edit self, name: Text) {
  claim fails == any other: Text { (old self).has(other) and are_alike(other, name) }
  claim if fails { identical(self, old self) }
  claim if succeeds {
    every other: Text { @has(other) == (other == name or (old self).has(other)) }
  }

  key = unicode.name_key(name)
  if @by_key.get(key) is some(other) { fail Refusal.taken(other) }
  @by_key[key] = name
}

pub fn Names.remove(edit self, name: Text) {
  claim every other: Text { @has(other) == (other != name and (old self).has(other)) }

  @by_key.retain((_, other) => other != name)
}

// Models share parts of the same kind, so "Screen" and "screen" mustn't be two kinds.
pub fn kind_named(typed: Str) -> Text { unicode.lower(typed) }
