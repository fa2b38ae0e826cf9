// A delivery's birds, and how they're read from a pasted list.
import ./measures { Pounds, Weight }

const tag_characters = ascii_set_where(c => c is 'a'..='z' | 'A'..='Z' | '0'..='9' | '-')

pub type Tag = Text
  where 1 <= it.size <= 12 and it.bytes.all(byte => tag_characters.has(byte)),
    "A tag has up to 12 letters, digits and hyphens."

pub data Arrival { tag: Tag, weight: Weight }

pub data PastedList { arrivals: List<Arrival> = [], problems: List<Text> = [] }

type BadLine { reason: Text }

// Each line has a tag and then a weight, as a spreadsheet or a delivery note would give them.
pub fn read_list(text: Str) -> PastedList {
  var list = PastedList {}
  for index, line in text.lines() {
    if line.is_blank() { continue }
    arrival = read_line(line) catch bad {
      list.problems.push("Line {index + 1}: {bad.reason}")
      continue
    }

    list.arrivals.push(arrival)
  }

  list
}

fn read_line(line: Str) -> Arrival {
  spaced = line.upper_ascii().replace(",", " ").replace(";", " ")
  trimmed = spaced.trim()
  bare = trimmed.strip_suffix("LBS") else trimmed.strip_suffix("LB") else trimmed
  [first, second] = bare.words().list()
    else fail BadLine { reason: "write a tag and then a weight, as in A12 14.25." }
  tag = Tag.of(first)
    else fail BadLine { reason: "a tag has up to 12 letters, digits and hyphens." }
  pounds = Pounds.read(second)
    else fail BadLine { reason: "write the weight with up to two decimals." }
  weight = Weight.of(pounds) else fail BadLine { reason: "a bird weighs from 2 to 60 lb." }
  Arrival { tag, weight }
}
