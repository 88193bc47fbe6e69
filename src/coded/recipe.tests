// Compares recipes with `rows`, which makes the same entries one at a time from plain records.
import random { Rng }
import ../encoding/coding { Coding, Span, Spelling }
import ../plain/rows
import ../samples { index_on_t }
import ../schema { Definition }
import ../storage/blocks

fn random_condition(edit rng: Rng) -> Text {
  if rng.below(3) == 0 {
    return "({random_condition(edit rng)} {["AND", "OR", "OR"][rng.below(3)]} {random_condition(edit rng)})"
  }

  column: Str = ["a", "b", "c", "s"][rng.below(4)]
  values = List.filled_by(1 + rng.below(30), _ => {
    if column == "s" { "'x{"ab".repeat(rng.below(6))}'" } else { "{rng.below(60) - 10}" }
  })

  match rng.below(4) {
    0 => "{column} IS {["", "NOT"][rng.below(2)]} NULL"
    1 => "{column} {["", "NOT"][rng.below(2)]} IN ({values.join(", ")})"
    else => "{column} {["=", "<>", "<", "<=", ">", ">="][rng.below(6)]} {values[0]}"
  }
}

fn random_code(edit rng: Rng, coding: Coding) -> List<u64> {
  :spelled(_) = coding else return [u64(rng.below(Int(coding.highest()) + 1))]
  var spelled = texts.Texts()
  for cell in ["y", "x", if rng.below(6) == 0 { "" } else { "x{"ab".repeat(rng.below(5))}"[..] }] {
    spelled.add(cell)
  }

  spelled.lanes(coding.widths()).map(lane => lane[2])
}

fn with_random_orders(edit rng: Rng, take index: Definition) -> Definition {
  for edit part in index.key[..3] {
    if rng.below(3) == 0 { part.descending = not part.descending }
    part.nulls_moved = rng.below(2) == 0
  }

  index
}

fn plain_entries(found: Entries, stored: Layout) -> List<List<u8>> {
  List.filled_by(found.count(), at => {
    var entry = List<u8>()
    stored.put_entry(found.entry(at), stored.fields.map(_ => Dictionary()), edit entry)
    entry
  })
}

test "a recipe makes the entries that the plain code does" (seed: u32) {
  var rng = random.new(seed)
  codings: List<Coding> = [
    :offset(Span { low: 1, high: 1 << 40, has_null: false }),
    :offset(Span { low: -5, high: 40, has_null: true }),
    :offset(Span { low: 0, high: 31, has_null: false }),
    :offset(Span { low: 7, high: 7, has_null: rng.below(2) == 0 }),
    :spelled(Spelling { prefix: [], rest_size: 9 }),
  ]

  source_parts = ["(a, b, c, s)", "(s DESC, b DESC, a DESC) INCLUDE (c)"][rng.below(2)]
  source = with_random_orders(edit rng, index_on_t(source_parts))
  conditions = List.filled_by(rng.below(3), _ => random_condition(edit rng))
  where_clause: Text = if conditions.is_empty() { "" } else { "WHERE {conditions.join(" AND ")}" }
  target = with_random_orders(edit rng, index_on_t("(b DESC, s, a) INCLUDE (c) {where_clause}"))
  (from, to) = (layout.of_index(source, codings), layout.of_index(target, codings))
  var given = Entries(from.plane_count, rng.below(150)), made = Entries(to.plane_count)
  for at in 0..given.count() {
    for field in from.fields {
      for k, code in random_code(edit rng, field.coding) {
        lane = field.lanes[k]
        number = (code -% field.origin()) & low_bits(lane.width)
        stored = if field.part.descending { number ^ low_bits(lane.width) } else { number }
        given.planes[lane.plane][at] |= stored << lane.shift
      }
    }
  }

  way = feed.between(source, target) else panic("it has every row and column")
  recipe = Recipe(way, from, to, codings.map(coding => some(Decoder { coding })))
  middle = rng.below(given.count() + 1)
  recipe.apply(given, 0, middle, edit made)
  recipe.apply(given, middle, given.count(), edit made)

  var records = List<u8>(), entry = List<u8>(), expected = List<List<u8>>()
  for each in plain_entries(given, from) { blocks.put_record(edit records, each) }
  plain = rows.split(records, source)
  for row in 0..plain.count {
    if plain.make_entry(row, way, edit entry) is not none { expected.push(entry) }
  }

  expect plain_entries(made, to) == expected

  // They sort as the plain ones do, too.
  var scratch = entries.Scratch {}
  made.sort(0, made.count(), to.boundary(to.fields.size), edit scratch)
  expect plain_entries(made, to) == expected.sorted()
}
