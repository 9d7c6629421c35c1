import ./helpers { Spelling }

test "runs are read from a list in any usual form, with their digits" {
  text =
    each("1.50 2.0 -3.0e2", "[1.50, 2.0, -3.0e2]", "1.50,2.0,-3.0e2", "1.50\r\n2.0;\t-3.0e2 ,\n")
  expect write_runs(read_runs(text)) == "1.50, 2.0, -3.0e2"
}

test "every run of a long list is read, even if they're all the same" (run: Spelling) {
  typed = List.filled(100, run.text())
  expect read_runs(typed.join("\n")).map(it => it.written) == typed
}

test "a comma that could be part of a number is refused" {
  expect read_runs(each("76,3", "100,200", "1,234.5", "76,3 76,4")) fails Mistake { .. }
}

expect read_runs(" ").is_empty()
expect read_runs("1 nan 2") fails Mistake { message: "“nan” isn't a number." }

test "a no-break space that could be part of a number is refused" {
  expect read_runs(
    each("1\u{a0}234.5", "12\u{a0}400\n12\u{a0}380", "7,\u{a0}-1\u{a0}200")
  ) fails Mistake { .. }
  expect write_runs(read_runs("1.5\u{a0}234.5,\u{a0}100,\u{a0}200\u{a0}")) == "1.5, 234.5, 100, 200"
}

test "a number with a mark between its thousands is never split into runs" (
  extra: u32,
  fraction: u8?,
) {
  mark = each(",", "'", "_", "\u{a0}", "\u{2009}", "\u{202f}")
  whole = (1000 + Int(extra)).with_commas().replace(",", mark)
  expect read_runs(whole + (fraction.map(it => ".{it}") else "")) fails Mistake { .. }
}
