import ./experiment { Evidence }
import ./figure { Figure, Printed }

pub fn number(text: Str) -> Figure { Figure.read(text) else panic("that isn't a figure") }

pub fn numbers(text: Str) -> List<Figure> {
  text.split(' ').list().filter(word => word != "").map(number)
}

pub fn evidence_of(printed: Str, runs: Str) -> Evidence {
  Evidence { printed: Printed.read(printed) else panic("that isn't a figure"), runs: numbers(runs) }
}

type Choice = Int where 0 <= it <= 3

// One of the ways to write a number, with the zeros and signs that a float would lose.
pub data Spelling {
  sign: Choice,
  whole: u16,
  width: Choice,
  fraction: u8?,
  zeros: Choice,
  end: Choice,
}

pub fn Spelling.text(self) -> Text { ["", "-", "−", "+"][@sign] + @unsigned() }

pub fn Spelling.unsigned(self) -> Text {
  fraction = @fraction.map(digits => ".{digits}{"0".repeat(@zeros)}") else ""
  "{@whole.zero_pad(@width)}{fraction}{["", "%", "E-04", "×10^3"][@end]}"
}
