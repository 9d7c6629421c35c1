// Reads runs as she types them, or pastes them from a spreadsheet's column or a Python list.
import unicode
import ./figure { Figure }
import ./mistake { Mistake }

const digits = ascii_set("0123456789")

pub fn read_runs(text: Str) -> List<Figure> {
  var spaced = Text(text)
  for mark in [";", "[", "]"] { spaced = spaced.replace(mark, " ") }

  var runs = List<Figure>()
  for chunk in spaced.words() {
    words = unicode.words(chunk)
    for i, word in words {
      if i > 0 and could_be_thousands(words[i - 1], word) { fail ambiguous(chunk) }
      bare = word.strip_suffix(",") else word
      if not bare.is_empty() { runs.append(read_word(bare)) }
    }
  }

  runs
}

// Some spreadsheets write 12400 as 12 400, with a no-break space.
fn could_be_thousands(before: Str, after: Str) -> Bool {
  not before.has('.')
    and before.bytes.last() is some('0'..='9')
    and after.bytes.skip(0, digits) == 3
}

fn ambiguous(word: Str) -> Mistake {
  advice = "Put a space between runs, and no comma or space inside one."
  Mistake { message: "“{word}” could be one run or several. {advice}" }
}

// 76.1,76.3 is two runs, but 76,3 and 100,200 could each be one or two, so they're refused.
fn read_word(word: Str) -> List<Figure> {
  parts = word.split(',').list()
  if parts.size > 1 and not parts.all(part => part.has('.')) { fail ambiguous(word) }
  parts.map(part => Figure.read(part) else fail Mistake { message: "“{part}” isn't a number." })
}

pub fn write_runs(runs: [Figure]) -> Text { runs.map(run => "{run}").join(", ") }
