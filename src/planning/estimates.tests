import ../samples { index_on_t, large_t }

// Which of the table and these indexes is the best source.
fn best_of(indexes: [Str], target: Str) -> Text {
  sources = [large_t()] + indexes.map(index => forecast(large_t(), index_on_t(index)))
  position = best_route(sources, forecast(large_t(), index_on_t(target))).source
  if position == 0 { "the table" } else { indexes[position - 1] }
}

test best_of {
  ["(a)", "(b)"], "(a, b)"                            => "the table"
  ["(a, b, c)", "(a, b)"], "(b)"                      => "(a, b)"
  ["(a, b)", "(b, a, c)"], "(b)"                      => "(b, a, c)"
  ["(a, c, b)", "(a, b, c)"], "(a, b)"                => "(a, b, c)"
  ["(a, b)", "(a, b) WHERE b > 0"], "(a) WHERE b > 1" => "(a, b) WHERE b > 0"
  ["(a, b) WHERE b > 2"], "(a) WHERE b > 1"           => "the table"
}

test "an index that has each column once is no larger than those, or than its source" {
  index = index_on_t("(a) WHERE a > 0")
  expect upper_bound(large_t(), large_t(), index).entry_bytes == 7_000_000
  small = Summary { definition: index, entry_count: 10, entry_bytes: 70 }
  expect upper_bound(large_t(), small, index) == small
}

test "an index that has a column twice may be twice as large as its source" {
  source = Summary { definition: index_on_t("(s)"), entry_count: 10, entry_bytes: 70 }
  expect upper_bound(large_t(), source, index_on_t("(lower(s), s)")).entry_bytes == 140
}
