// Reads a printed preview back.

// A paragraph of a preview that lists configurations. `details` has its indented lines by label.
pub data Paragraph { title: Text, names: List<Text>, details: Map<Text, Text> }

// Returns the lines that name deliveries.
pub fn Paragraph.delivery_lines(self) -> List<Text> {
  labels = ["deliveries", "delivery", "works with", "would get"]
  labels.filter_map(label => "{label}: {try @details.get(label)}")
}

pub fn paragraphs_of(preview: Str) -> List<Paragraph> {
  var paragraphs = List<Paragraph>()
  for text in preview.split_text("\n\n") {
    lines = text.lines().map(line => line.trim().cut_text(": "))
    details = Map.of(lines[1..], ((label, value)) => ("{label}", "{value else ""}"))
    listed = details.get("configurations") else continue
    names = listed.split_text(", ").map(name => "{name}").sorted()
    (title, extent) = lines[0]
    expect extent is some(count) and count.starts_with("{names.size} configuration")
    paragraphs.push(Paragraph { title, names, details })
  }

  paragraphs
}
