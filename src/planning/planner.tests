import ../samples { large_t, table_t }

const ample = Budget { memory: 256 << 20, temp: 1 << 40 }

// Takes indexes such as "ab (a, b)", and returns scans such as "t: ab, c; ab: a".
fn schedule(indexes: [Str], budget: Budget = ample, longest_text: Size = 100) -> Text {
  table = Summary { ..large_t(), longest_texts: [0, 0, 0, 0, longest_text] }
  statements = indexes.map(index => "CREATE INDEX {index.replace_first(" ", " ON t ")};").join("")
  var waiting = in_build_order(sql.parse(statements, [table_t()]))
  var catalog: List<Summary> = [table], scans = List<Text>()
  while waiting.size > 0 {
    scan = next_scan(catalog, waiting, budget)
    names = scan.targets.map(target => target.request.definition.name)
    scans.push("{scan.source.definition.name}: {names.join(", ")}")
    catalog.extend(scan.targets.map(target => forecast(table, target.request.definition)))
    waiting = scan.waiting
  }

  scans.join("; ")
}

test "unrelated indexes share a scan of the table" {
  expect schedule(["a (a)", "b (b)", "s (s)"]) == "t: a, b, s"
}

test "narrow indexes wait for a wide one, and share a scan of it" {
  expect schedule(["a (a)", "c (c)", "ab (a, b)", "b (b)"]) == "t: ab, c; ab: a, b"
}

test "of two indexes that can feed each other, one is built first" {
  expect schedule(["ab (a, b)", "ba (b, a)"]) == "t: ab; ab: ba"
}

test "a partial index feeds only those whose rows it has" {
  indexes: [Str] = [
    "all (a)",
    "few (a) WHERE b > 9",
    "some (a, b) WHERE b > 0",
    "rest (a) WHERE b < 5",
  ]
  expect schedule(indexes) == "t: some, all, rest; some: few"
}

test "an urgent index waits neither for a wide one nor for those that would share its scan" {
  expect schedule(["ab (a, b)", "c (c)", "a (a) PRIORITY 100"]) == "t: a; t: ab, c"
}

test "a less useful index neither shares a scan nor overtakes" {
  expect schedule(["a (a) PRIORITY 2", "b (b)", "c (c)"]) == "t: a; t: b, c"
  expect schedule(["ab (a, b) PRIORITY 3", "a (a) PRIORITY 2", "c (c)"]) == "t: ab; ab: a; t: c"
}

test "a scan has only as many indexes as the temporary space can hold" {
  indexes: [Str] = ["a (a)", "b (b)", "c (c)"]
  expect schedule(indexes, Budget { memory: 8 << 20, temp: 25_000_000 }) == "t: a, b, c"
  expect schedule(indexes, Budget { memory: 8 << 20, temp: 17_000_000 }) == "t: a, b; t: c"
  expect schedule(indexes, Budget { memory: 8 << 20, temp: 0 }) == "t: a; t: b; t: c"
  expect schedule(indexes, Budget { memory: 256 << 20, temp: 0 }) == "t: a, b, c"
}

test "memory isn't divided so finely that runs can't be merged" {
  expect schedule(["a (a)", "b (b)", "c (c)"], Budget { ..ample, memory: 400_000 })
    == "t: a, b; t: c"
}

test "a scan has only as many indexes of a very long text as memory can hold" {
  indexes: [Str] = ["as (a, s)", "bs (b, s)", "cs (c, s)"]
  expect schedule(indexes, longest_text: 1 << 20) == "t: as, bs, cs"
  expect schedule(indexes, longest_text: 8 << 20) == "t: as, bs; t: cs"
  expect schedule(indexes, longest_text: 1 << 30) == "t: as; t: bs; t: cs"
  expect schedule(["a (a)", "b (b)"], longest_text: 1 << 30) == "t: a, b"
}

test "a large batch is spread over several scans" {
  indexes = List.filled_by(max_sharers + 1, i => "i{i} (a) WHERE b = {i}")
  expect schedule(indexes.map(index => index[..]))
    .ends_with("i{max_sharers - 1}; t: i{max_sharers}")
}
