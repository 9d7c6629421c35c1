// Reads runs as she types them, or pastes them from a spreadsheet's column or a Python list.
import ./figure { Figure }

// Something that's wrong with what she entered, in words for her.
pub data Mistake { message: Text }

pub fn read_runs(text: Str) -> List<Figure> {
  var spaced = Text(text)
  for mark in [";", "[", "]", "\u{a0}"] { spaced = spaced.replace(mark, " ") }

  var runs = List<Figure>()
  for word in spaced.words() {
    bare = word.strip_suffix(",") else word
    if not bare.is_empty() { runs.append(read_word(bare)) }
  }

  runs
}

// 76.1,76.3 is two runs, but 76,3 and 100,200 could each be one or two, so they're refused.
fn read_word(word: Str) -> List<Figure> {
  parts = word.split(',').list()
  if parts.size > 1 and not parts.all(part => part.has('.')) {
    advice = "Put a space between runs, and no comma inside one."
    fail Mistake { message: "“{word}” could be one run or several. {advice}" }
  }

  parts.map(part => Figure.read(part) else fail Mistake { message: "“{part}” isn't a number." })
}

pub fn write_runs(runs: [Figure]) -> Text { runs.map(run => "{run}").join(", ") }
