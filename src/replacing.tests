// Files that someone replaces by hand, as a restore from a backup does.
import server/scenarios { read_file_bytes, run_command, write_file }
import ./commands { output_of, refusal, with_empty_machine }

fn copy_file(from: Str, to: Str) {
  write_file(to, read_file_bytes(from) else panic("it's there"))
}

test "an index of a table that was replaced feeds nothing" with scenarios {
  with_empty_machine(() => {
    _ = output_of("db load t - --int n", "k,n\nann,30\nbo,10\ncy,20\n")
    _ = output_of("db build -", "CREATE INDEX wide ON t (k, n)")
    _ = output_of("backup load t - --int n", "k,n\nann,30\nbob,11\ncyd,20\n")
    copy_file("backup/t.table", "db/t.table")

    narrow = "CREATE INDEX narrow ON t (k) INCLUDE (n)"
    expect run_command("db build -", narrow)
      == refusal("t.table isn't the table that wide was built on, so one of them was replaced")
    _ = output_of("db drop wide")
    _ = output_of("db build -", narrow)
    expect output_of("db read narrow") == "k,#row,n\nann,1,30\nbob,2,11\ncyd,3,20\n"
  })
}
