// Splits a film's file into blocks. A block is a heading, such as `actor Mara`, and the fields
// below it, such as `rate: 150`.
import printf
import unicode

// Something wrong in the file, and the line that it's on.
pub data Mistake { line: Int, message: Text }

pub table Kind | keys: Str {
  film         | "days, done, off, start, hours, daylight, longest day, rest, crew rest, move time, move cost"
  actor        | "rate, make-up"
  place        | "days, hours"
  scene        | "place, cast, length, light, before, makes, after, shot"
}

pub fn Kind.advice(self) -> Text { "\"{@name}\" takes {@keys}" }

pub data Field { line: Int, key: Text, value: Text }
pub data Block { line: Int, kind: Kind, name: Text, fields: List<Field> = [] }

pub fn Field.mistake(self, message: Str) -> Mistake {
  Mistake { line: @line, message: "{@key}: {message}" }
}

pub fn Field.expected(self, what: Str) -> Mistake {
  @mistake("expected {what}, but found \"{@value}\"")
}

// The parts of a value such as `Mara, Jon`.
pub fn Field.items(self) -> List<Text> {
  @value.split(',').map(item => Text(unicode.trim(item))).filter(item => not item.is_empty())
}

pub fn Block.mistake(self, message: Str) -> Mistake {
  Mistake { line: @line, message: "{@kind.name} {@name} {message}" }
}

pub fn Block.optional(self, key: Str) -> Field? { @fields.first_where(field => field.key == key) }

pub fn Block.required(self, key: Str) -> Field {
  @optional(key) else fail @mistake("needs a \"{key}:\" line")
}

fn Block.add(edit self, take field: Field) {
  if not @kind.keys.split_text(", ").has(field.key) {
    fail field.mistake("unknown here; {@kind.advice()}")
  }

  if @optional(field.key) is some(first) {
    fail field.mistake("already given on line {first.line}")
  }

  @fields.push(field)
}

fn parse_heading(line: Int, text: Str) -> Block? {
  (word, some(rest)) = text.cut(' ') else return none
  kind = try Kind.from_name(word.lower_ascii())
  name = unicode.trim(rest)
  if name.starts_with(":") { none } else { Block { line, kind, name } }
}

// CR LF comes before CR, so that it counts as one.
const other_breaks = ["\r\n", "\r", "\u{b}", "\u{c}", "\u{85}", "\u{2028}", "\u{2029}"]

fn with_plain_breaks(text: Str) -> Text {
  var plain = Text(text)
  for line_break in other_breaks { plain = plain.replace(line_break, "\n") }
  plain
}

pub fn split(text: Str) -> List<Block> {
  var blocks = List<Block>()
  for index, raw in with_plain_breaks(text.trim_prefix("\u{feff}")).lines() {
    line = index + 1

    // Names are printed later, so they mustn't be able to send commands to a terminal.
    safe = printf.replace_control_chars(raw.replace("\t", " "))
    content = unicode.trim(safe)
    if content.is_empty() or content.starts_with("#") { continue }
    if parse_heading(line, content) is some(block) {
      blocks.push(block)
    } else if content.cut(':') is (key, some(value)) and not blocks.is_empty() {
      field = Field { line, key: unicode.name_key(key), value: unicode.trim(value) }
      blocks[blocks.size - 1].add(field)
    } else {
      fail Mistake {
        line,
        message: "expected film, actor, place or scene and a name, or \"key: value\" below one",
      }
    }
  }

  blocks
}
