// Looks up actors, places and scenes by their names, in any case.
import unicode
import ./blocks { Field, Kind, Mistake }

// Each name's position, in the order that they were added.
pub type Names { kind: Kind, positions: Map<Text, Size> = Map() }

pub fn Names.new(kind: Kind) -> Names { Names { kind } }

pub fn Names.has(self, name: Str) -> Bool { @positions.has(unicode.name_key(name)) }

// Returns false if the name is there already.
pub fn Names.include(edit self, name: Str) -> Bool {
  key = unicode.name_key(name)
  if @positions.has(key) { return false }
  @positions[key] = @positions.size
  true
}

// Adds the name from a heading, which has to be new.
pub fn Names.add(edit self, name: Str, line: Int) {
  if not @include(name) {
    fail Mistake { line, message: "{@kind.name} {name} is listed twice" }
  }
}

pub fn Names.find(self, name: Str, field: Field) -> Size {
  @positions.get(unicode.name_key(name))
    else fail field.mistake("there's no \"{@kind.name} {name}\" in the file")
}
