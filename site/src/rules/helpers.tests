import ./figure { Figure }

pub fn number(text: Str) -> Figure { Figure.read(text) else panic("that isn't a figure") }
