// What the parts of the report have in common.
import unicode { Align }

// An indented table, with its columns lined up.
pub fn columns(rows: [List<Text>], alignments: [Align] = []) -> Text {
  var text = ""
  for line in unicode.format_table(rows, alignments).lines() { text.add("  {line.trim_end()}\n") }
  text
}
