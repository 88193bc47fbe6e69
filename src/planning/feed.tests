import ../samples { index_on_t, table_t }

fn can_feed(source: Str, target: Str) -> Bool {
  between(index_on_t(source), index_on_t(target)) is not none
}

test can_feed {
  "(a, b)", "(b DESC)"                               => true
  "(a) INCLUDE (b)", "(b, a)"                        => true
  "(a)", "(a, b)"                                    => false
  "(a)", "(a) INCLUDE (b)"                           => false

  // A column can be lowered, but not raised again.
  "(lower(s), b)", "(lower(s))"                      => true
  "(s, b)", "(lower(s), s)"                          => true
  "(lower(s), b)", "(s)"                             => false
  "(lower(s), b)", "(b) INCLUDE (s)"                 => false
  "(lower(s), b)", "(lower(s)) WHERE s = 'x'"        => false
  "(lower(s)) INCLUDE (s)", "(s) WHERE s > 'x'"      => true

  // The source needs the column of a condition, unless its own filter has settled that.
  "(a, b)", "(a) WHERE b > 5"                        => true
  "(a)", "(a) WHERE b > 5"                           => false
  "(a) WHERE b > 5", "(a) WHERE b > 5"               => true
  "(a) WHERE b > 5", "(a) WHERE b > 6"               => false

  // The source needs every row.
  "(a) WHERE a > 5", "(a)"                           => false
  "(a) WHERE a > 5", "(a) WHERE a > 6"               => true
  "(a) WHERE a > 5", "(a) WHERE a >= 5"              => false
  "(a) WHERE a >= 5", "(a) WHERE a > 5"              => true
  "(a) WHERE a < 5", "(a) WHERE a <= 4"              => true
  "(a) WHERE a < 5", "(a) WHERE a IN (1, 4)"         => true
  "(a) WHERE a < 5", "(a) WHERE a IN (1, 5)"         => false
  "(a) WHERE a <> 5", "(a) WHERE a > 5"              => true
  "(a) WHERE a <> 5", "(a) WHERE a IS NULL"          => false
  "(a) WHERE a <> 5", "(a) WHERE a IS NOT NULL"      => false
  "(a) WHERE a IS NOT NULL", "(a) WHERE a <> 5"      => true
  "(a) WHERE a NOT IN (1, 2)", "(a) WHERE a > 2"     => true
  "(a) WHERE a NOT IN (1, 2)", "(a) WHERE a <> 2"    => false
  "(a) WHERE a NOT IN (1, 2)", "(a) WHERE a IS NULL" => false
  "(a) WHERE a <> 2", "(a) WHERE a NOT IN (1, 2)"    => true
  "(a, b) WHERE a > 5", "(a) WHERE b > 5"            => false
  "(a, b) WHERE a > 5", "(a) WHERE b = 1 AND a = 6"  => true
  "(a, b) WHERE a > 5 AND b = 1", "(a) WHERE a = 6"  => false
}

test "an OR feeds what's within it, if the source has the columns that are left to test" {
  (source, target, can) = each(
    ("(a, b) WHERE a = 1 OR b = 2", "(a) WHERE b = 2", true),
    ("(a) WHERE a = 1 OR b = 2", "(a) WHERE b = 2", false),
    ("(a) WHERE a = 1 OR b = 2", "(a) WHERE b = 2 OR a = 1", true),
    ("(a, b) WHERE b = 2", "(a) WHERE a = 1 OR b = 2", false),
    ("(a, b) WHERE a = 1 OR b = 2", "(a)", false),
    ("(a, b)", "(a) WHERE a = 1 OR c = 3", false),
    ("(a) WHERE b = 2", "(a) WHERE b = 2 AND (b > 0 OR c = 3)", true),
    ("(a) WHERE a > 0", "(a) WHERE a = 1 OR a > 5", true),
    ("(a) WHERE a > 0", "(a) WHERE a = 1 OR a IS NULL", false),
    ("(a, b, c) WHERE a = 1 AND b = 2 OR c = 3", "(a) WHERE a = 1", false),
    (
      "(a, b, c) WHERE a = 1 AND b = 2 OR c > 2 OR c < 0",
      "(a) WHERE c = 3 OR b = 2 AND a = 1",
      true,
    ),
    (
      "(a, b, c) WHERE (a = 1 OR b = 2) AND c = 3 OR c = 4",
      "(a) WHERE (a = 1 OR b = 2) AND c = 3",
      true,
    ),
  )

  expect can_feed(source, target) == can
}

test "a relation of another table feeds nothing" {
  expect between(Definition { ..table_t(), table: "u" }, index_on_t("(a)")) is none
}

test "every test implies itself, so an index can feed its twin" (test: filter.Test) {
  // The parser makes no choice of null, which a field could never equal.
  if test is :one_of(choices) and choices.any(choice => not test.accepts(choice)) { return }
  expect test.implies(test)
}

fn presorted(source: Str, target: Str) -> Int? {
  (try between(index_on_t(source), index_on_t(target))).presorted
}

// The row's number is the last field of every key.
test presorted {
  "(a, b, c)", "(b, a)"                => 0
  "(a, b, c)", "(a, c)"                => 1
  "(a, b, c)", "(a, b)"                => 2
  "(a, b) INCLUDE (c)", "(a, b)"       => 3
  "(a) INCLUDE (b)", "(a, b)"          => 1
  "(a, b)", "(a, b DESC)"              => 1
  "(a DESC, b)", "(a, b)"              => 0
  "(a, b)", "(a, b NULLS FIRST)"       => 1
  "(a NULLS FIRST, b)", "(a, b)"       => 0
  "(a NULLS FIRST)", "(a NULLS FIRST)" => 2
  "(a, b)", "(b) WHERE a = 1"          => 2
  "(a, b)", "(b) WHERE a IS NULL"      => 2
  "(a, b)", "(b) WHERE a IN (1, 2)"    => 0
  "(a, b)", "(b) WHERE a = 1 OR b = 2" => 0
  "(lower(s), b)", "(lower(s))"        => 1
  "(s, b)", "(lower(s), b)"            => 0
  "(lower(s), s)", "(s)"               => 0
  "(a, b, c)", "(c, a, b) WHERE c = 1" => 4
  "(b, a, c)", "(a, c) WHERE a = 1"    => 0
}
