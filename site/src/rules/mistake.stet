// How the forms and the readers refuse what she has entered.
import csv

// What's wrong, in words for her.
pub data Mistake { message: Text }

pub fn not_csv(error: csv.ParseError) -> Mistake {
  Mistake { message: "Line {error.line} isn't valid CSV." }
}
