// Lays a table out for the report.
import unicode

// Columns are aligned to the left unless `alignments` says otherwise.
pub fn indented_table(rows: [List<Text>], alignments: [unicode.Align]) -> Text {
  unicode.format_table(rows, alignments).lines().map(line => "    {line.trim_end()}\n").join("")
}
