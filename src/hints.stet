// Reads the file in which the user corrects the tree.
import ./entries

pub type Kind = same | nest | top | weak
pub data Hint { file_name: Text, line_number: Int, kind: Kind, tags: List<Text> }

// Why the hints can't be obeyed.
pub data BadHint { file_name: Text, line_number: Int, message: Text }

pub fn Hint.refusal(self, message: Str) -> BadHint {
  BadHint { file_name: @file_name, line_number: @line_number, message }
}

// Checks each line by itself, and not whether the lines agree.
pub fn parse(file_name: Str, text: Str) -> List<Hint> {
  var hints = List<Hint>()

  // A bare CR ends a line too, or else a comment could hide all the hints after it.
  for index, written in text.replace("\r\n", "\n").replace("\r", "\n").lines() {
    line = entries.one_line(written)
    if line != "" and not line.starts_with("#") {
      hints.push(parse_line(file_name, index + 1, line))
    }
  }

  hints
}

fn parse_line(file_name: Str, line_number: Int, line: Str) -> Hint {
  (word, some(list)) = line.cut(':') else fail BadHint {
    file_name,
    line_number,
    message: "a hint needs a colon after its first word",
  }

  kind = Kind.from_name(word.trim()) else fail BadHint {
    file_name,
    line_number,
    message: "\"{word.trim()}\" isn't same, nest, top or weak",
  }

  tags = list.split(',').map(tag => entries.one_line(tag))
  if tags.has("") {
    fail BadHint { file_name, line_number, message: "a tag is empty" }
  }

  if kind is :nest and tags.size < 2 {
    fail BadHint { file_name, line_number, message: "nest needs at least two tags" }
  }

  Hint { file_name, line_number, kind, tags }
}
