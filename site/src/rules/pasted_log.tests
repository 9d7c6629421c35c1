fn described(log: Str) -> List<Text> { read_log(log).other_columns().map(it => it.description()) }

test "each other column is named, with up to three of its values" {
  log = """
    ,Method, Task ,SEED,value,epoch,notes,
    0,Ours,RTE,1,69,1,,
    1,Ours,RTE,2,70,2,,
    2,Ours, SST-2,1,94,3,,
    3,Ours,,2,95,4,,x
    """
  expect described(log) == [
    "Column 1, with no heading: 0, 1, 2",
    "“Task”: RTE, SST-2",
    "“epoch”: 1, 2, 3",
    "“notes”",
    "Column 8, with no heading: x",
  ]
}

expect described("Metric\tvalue\tseed\tdataset\u{a0}\tmethod\nF1\t1\t1\tRTE\tOurs").is_empty()
expect described("Ours,RTE,1,69.0") fails Mistake { .. }
