// Draws histories of killed builds and other commands, and follows each finished index through
// them. An index counts as finished if its file is just what a direct build writes.
import random { Rng }
import server/scenarios { read_file_bytes, run_command, write_file }
import ./commands { contents_of, draft_path, kill_at, output_of, with_empty_machine }

// `wide` can feed `narrow`, and `long` is plain.
table Name | first: Str | rest: Str {
  wide     | "k"        | ", n)"
  narrow   | "k"        | ")"
  partial  | "n"        | ") WHERE n > 10"
  long     | "s"        | ")"
  lowered  | "lower(k)" | ") WHERE n = 10 OR k = 'ann'"
}

// Each name has two definitions, and the table has two versions with the same codings.
data Index { name: Name, direction: Text, version: Int }
data Request { index: Index, priority: Int }

const directions: List<Text> = ["ASC", "DESC"]

fn csv(version: Int) -> Text {
  "k,n,s\nbo,10,\nann,30,{"x".repeat(1100)}\ncy,{20 + version},y\n"
}

fn all_indexes() -> List<Index> {
  Name.all.flat_map(name => directions.flat_map(direction => {
    List.filled_by(2, version => Index { name, direction, version })
  }))
}

fn Request.sql(self) -> Text {
  name = @index.name
  key = "({name.first} {@index.direction}{name.rest}"
  "CREATE INDEX {name.name} ON t {key} PRIORITY {@priority};"
}

fn build_references() {
  for version in 0..2 {
    for direction in directions {
      folder = "direct_{direction}_{version}"
      requests =
        Name.all.map(name => Request { index: Index { name, direction, version }, priority: 1 })
      _ = output_of("{folder} load t - --int n", csv(version))
      _ = output_of("{folder} build - --direct", requests.map(each => each.sql()).join(""))
    }
  }
}

fn Index.direct(self) -> List<u8> {
  contents_of("direct_{@direction}_{@version}/{@name.name}.index")
}

fn Index.is_kept(self) -> Bool { read_file_bytes(draft_path(@name.name)) == @direct() }
fn Index.is_published(self) -> Bool { read_file_bytes("db/{@name.name}.index") == @direct() }

// Leaves a draft as an earlier kill might have, or a power cut.
fn plant_draft(edit rng: Rng, index: Index) {
  var contents = index.direct()
  at = rng.below(contents.size)
  match rng.below(6) {
    0 => contents.truncate(at)
    1 => contents[at] ^= 1 << rng.below(8)
    else => {}
  }

  write_file(draft_path(index.name.name), contents)
}

fn random_batch(edit rng: Rng, version: Int) -> List<Request> {
  var names = copy Name.all[..]
  rng.shuffle(edit names)
  names[..max(rng.below(6), rng.below(6))].map(name => Request {
    index: Index { name, direction: directions[Int(rng.below(6) == 0)], version },
    priority: 1 + rng.below(3),
  })
}

// The indexes that a build or a plan gave a scan.
fn scanned(output: Str, batch: [Request]) -> List<Request> {
  batch.filter(request => output.contains("for {request.index.name.name}:"))
}

fn check_build(edit rng: Rng, batch: [Request], kept: [Index]) {
  statements = batch.map(request => request.sql()).join("")
  options = ["", "--direct", "--memory 0 --temp-limit 0"][rng.below(3)]
  fresh = batch.filter(request => not kept.has(request.index))
  expect scanned(output_of("db plan - {options}", statements), batch) == fresh
  expect kept.all(index => index.is_kept())

  output = kill_at(1 + rng.below(200), "db build - {options}", statements).stdout
  published = batch.filter(request => request.index.is_published())
  expect output_of("db list").lines().size == 2 + published.size
  expect batch.all(request => {
    published.has(request) or published.all(other => other.priority >= request.priority)
  })

  if output.contains("built ") or output.contains("nothing is left") {
    expect published == batch and scanned(output, batch) == fresh
    expect batch.is_empty() or output.contains("built {batch.size} index")
    turns = batch.sorted_by(each => output.find_bytes("published {each.index.name.name}:") else -1)
    expect output.count("published") == batch.size and turns.is_sorted_by(each => -each.priority)
  } else {
    for index in kept {
      is_redefined = fresh.any(request => request.index.name == index.name)
      expect index.is_kept() or index.is_published() or is_redefined
    }
  }

  for request in published { _ = output_of("db drop {request.index.name.name}") }
}

test "no history costs a finished index, or publishes a wrong one or one out of turn" (seed: u32)
    with scenarios {
  set_time_limit(120s)
  var rng = random.new(seed), version = 0
  with_empty_machine(() => {
    build_references()
    _ = output_of("db load t - --int n", csv(version))
    for _ in 0..10 {
      for request in random_batch(edit rng, if rng.below(6) == 0 { 1 - version } else { version }) {
        if rng.below(3) == 0 { plant_draft(edit rng, request.index) }
      }

      kept = all_indexes().filter(index => index.is_kept())
      match rng.below(6) {
        0 => expect run_command("db build -", "CREATE INDEX wide ON t (unknown)").exit_code == 2
        1 => {
          // A table may take the name of an index that isn't published.
          name = Name.all[rng.below(Name.all.size)].name
          _ = kill_at(1 + rng.below(100), "db load {name} -", csv(version))
          _ = run_command("db drop {name}")
        }
        2 => {
          version = rng.below(2)
          _ = output_of("db drop t")
          _ = output_of("db load t - --int n", csv(version))
        }
        else => {
          check_build(edit rng, random_batch(edit rng, version), kept)
          continue
        }
      }

      expect kept.all(index => index.is_kept())
    }
  })
}
