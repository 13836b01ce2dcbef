// The rows of a page of text, such as the help, the check or what a repair did.

pub type Tone = plain | heading | good | bad

pub data Row { text: Text, tone: Tone = :plain }

// Returns a title with the entries indented below it, or nothing if there are no entries.
pub fn list(title: Str, entries: [Text], tone: Tone = :plain) -> List<Row> {
  if entries.is_empty() { return [] }
  [Row { text: "  {title}:", tone }] + entries.map(entry => Row { text: "    {entry}", tone })
}
