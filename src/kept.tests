// Indexes that were written to the end, but not yet published when their build was killed.
import server/scenarios { read_file_bytes, run_command }
import ./commands { Form, draft_path, kill_at, output_of, with_orders_as }

test "an index that's written to the end is published by the next build, with no scan"
    with scenarios {
  statement = "CREATE INDEX i ON orders (customer)"
  with_orders_as(each(Form.all), () => {
    _ = output_of("db build - --direct", statement)
    direct = read_file_bytes("db/i.index")
    _ = output_of("db drop i")
    for operation in 1..10_000 {
      expect kill_at(operation, "db build -", statement).exit_code != 0
      if read_file_bytes(draft_path("i")) == direct { break }
    }

    expect output_of("db list").lines().size == 2 and output_of("db verify") == "ok orders\n"
    expect run_command("db read i").exit_code == 2
    expect output_of("db plan -", statement)
      == "would build 1 index in 0 scans, with no temporary space\n"
    expect output_of("db build - --temp-limit 0", statement)
      == "published i: 5 entries\nbuilt 1 index in 0 scans, with no temporary space\n"
    expect read_file_bytes("db/i.index") == direct
  })
}
