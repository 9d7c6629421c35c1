import ./experiment { Evidence }
import ./figure { Figure, Printed }

pub fn number(text: Str) -> Figure { Figure.read(text) else panic("that isn't a figure") }

pub fn numbers(text: Str) -> List<Figure> {
  text.split(' ').list().filter(word => word != "").map(number)
}

pub fn evidence_of(printed: Str, runs: Str) -> Evidence {
  Evidence { printed: Printed.read(printed) else panic("that isn't a figure"), runs: numbers(runs) }
}
