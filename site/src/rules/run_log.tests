import ./example { example_study }
import ./typed_runs { write_runs }

fn read_back(text: Str, skips_entered: Bool = true) -> List<Text> {
  batches = read_log(text, example_study(), skips_entered)
  batches.map(it => "{it.id}: {write_runs(it.runs)}, skipping {it.skipped}")
}

test "each run that's already entered is skipped once, if she asks" {
  log = "seed,Method,Dataset,Value\n1,tern,one cpu,12.40\n2,Tern,one CPU,12.4\n1,Tern,Reviews,90.0"
  expect read_back(log) == ["1: 90.0, skipping 0", "9: 12.4, skipping 1"]
  expect read_back(log, skips_entered: false)[1] == "9: 12.40, 12.4, skipping 0"
}

test "a line has to fit exactly one result, and hold a number" {
  expect read_back("method\tvalue\nUngated Tern\t70") == ["7: 70, skipping 0"]
  line =
    each("Tern,70", "Wren,70", "Ungated Tern,nan", "Ungated Tern,\"1,234\"", "Ungated Tern,7,0")
  expect read_back("method,value\n{line}") fails Mistake { .. }
}

expect read_back("") fails Mistake { .. }
