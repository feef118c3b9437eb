// A model driver, who knows nothing of the plan and only reads the words of its steps.
import ./instructions { Line }

// Reads the coils that a line names, such as "from coils 3–4 to coils 1–2", counted from 0.
fn coils_named(text: Str) -> List<List<Int>> {
  parts = text.replace(",", "").replace(".", "").split(' ').list()
  var ranges = List<List<Int>>()
  for index, part in parts {
    if not part.starts_with("coil") { continue }
    (first, last) = parts[index + 1].cut_text("–")
    (low, high) = (number(first), number(last else first))
    ranges.push(List.filled_by(high - low + 1, offset => low - 1 + offset))
  }

  ranges
}

fn number(text: Str) -> Int { text.to_int() else panic("that isn't a coil") }

fn date_named(text: Str) -> Text { text.split(' ').list()[3..6].join(" ") }

// She does just what the words say. A spiral is its labels, and "" is an empty coil.
pub fn obey(edit spiral: List<Text>, said: [Line]) {
  for line in said.filter(line => line.verb != :load) {
    for coil in coils_named(line.text).first() else continue {
      expect spiral[coil] == date_named(line.text)
      spiral[coil] = ""
    }
  }

  for line in said.filter(line => line.verb != :pull) {
    for coil in coils_named(line.text).last() else continue {
      expect spiral[coil] == ""
      spiral[coil] = date_named(line.text)
    }
  }
}
