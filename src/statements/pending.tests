// Whole dumps, from the command line.
import server/scenarios { CommandResult, run_command, write_file }
import ../commands { output_of, refusal, with_empty_machine }

const users = """
  id,email,status,cents,coupon
  1,Bo@x.org,open,500,
  2,ann@x.org,paid,-200,A
  3,bo@X.org,done,95000,
  4,ÉVA@x.org,,10,
  5,,open,-5,
  6,Cy@x.org,,7,B

  """

const users_dump: [u8] = embed "../../test/users_dump.sql"

fn with_users(scene: fn()) {
  with_empty_machine(() => {
    expect output_of("db load users - --int id,cents", users) == "loaded users: 6 rows\n"
    write_file("dump.sql", users_dump)
    scene()
  })
}

const skipped_lines =
  "skipped users_pkey, at line 16\nskipped trgm, at line 19\nskipped id_as_text, at line 21\n"

test "a dump's indexes are built or skipped, and are the same as if they had been typed"
    with scenarios {
  with_users(() => {
    result = run_command("db build dump.sql --dump --direct --first by_mail,trgm,review")
    expect result.exit_code == 1 and result.stdout == skipped_lines + """
      scan table users
        for by_mail: full sort
      published by_mail: 6 entries
      scan table users
        for review: full sort
      published review: 3 entries
      scan table users
        for users_pkey: full sort
      published users_pkey: 6 entries
      built 3 indexes in 3 scans, with no temporary space

      """
    expect result.stderr == """
      reindex: skipped users_pkey, at line 16: the only schema is public, not audit, near: audit.users ADD CONSTRAINT users_pkey PR
      reindex: skipped trgm, at line 19: the only method is btree, near: gin (email public.gin_trgm_ops)
      reindex: skipped id_as_text, at line 21: the cast to text doesn't suit what it's put on, near: ))
      reindex: 3 indexes were skipped

      """
    expect output_of("db read by_mail") == """
      lower(email),#row,email
      ann@x.org,2,ann@x.org
      bo@x.org,1,Bo@x.org
      bo@x.org,3,bo@X.org
      cy@x.org,6,Cy@x.org
      Éva@x.org,4,ÉVA@x.org
      ,5,

      """
    expect output_of("db read review") == "cents,#row\n500,1\n-5,5\n-200,2\n"
    typed = """
      CREATE INDEX review ON users (cents DESC)
        WHERE cents < -100 OR coupon IS NULL AND status NOT IN ('paid', 'done');
      CREATE INDEX by_mail ON users (lower(email)) INCLUDE (email);
      """
    expect output_of("db build -", typed) == "nothing is left to build\n"

    again = run_command("db build dump.sql --dump --first review")
    expect again.exit_code == 1 and again.stdout == "{skipped_lines}nothing is left to build\n"
  })
}

test "constraints and lowered keys fail as they should" with scenarios {
  batch = """
    ALTER TABLE users ADD CONSTRAINT mail_key UNIQUE (email);
    ALTER TABLE users ADD CONSTRAINT status_pkey PRIMARY KEY (status) PRIORITY 2;
    CREATE UNIQUE INDEX one_mail ON users (lower(email)) PRIORITY 3;
    """
  option = each("", "--dump")
  with_users(() => {
    result = run_command("db build - --direct {option}", batch)
    expect result.exit_code == 1 and result.stdout == """
      scan table users
        for one_mail: full sort
      failed one_mail: rows 1 and 3 both have the key ('bo@x.org')
      scan table users
        for status_pkey: full sort
      failed status_pkey: row 4 has a null in its key
      scan table users
        for mail_key: full sort
      published mail_key: 6 entries
      built 1 index in 3 scans, with no temporary space

      """
  })
}

test "a plan skips the same indexes, and builds nothing" with scenarios {
  with_users(() => {
    result = run_command("db plan dump.sql --dump")
    expect result.exit_code == 1 and result.stdout.starts_with("{skipped_lines}scan table users\n")
    expect result.stdout.contains("would build 3 indexes")
      and output_of("db list").lines().size == 2
    expect run_command("db plan dump.sql --dump --first review,ghost")
      == refusal("--first has 'ghost', which the statements don't define")
    expect run_command("db plan dump.sql") == refusal("line 2, column 1: expected CREATE")
  })
}

test "some mistakes refuse a whole dump" with scenarios {
  command = each("build", "plan")
  (ending, message) = each(
    (
      "CREATE INDEX cut_short ON public.users USING btree (cents) WHERE (cents > 0)",
      "the dump ends inside a statement that begins at line 3",
    ),
    (
      "COPY users FROM stdin;\n1\n",
      "the dump ends inside the data of a COPY that begins at line 3",
    ),
    (`CREATE INDEX "By_Status" ON users (status);`, "line 3: two indexes are called by_status"),
    ("CREATE INDEX built ON users (cents);", "built already exists, with another definition"),
  )

  start = "CREATE INDEX by_status ON public.users USING btree (status);\nCREATE INDEX i ON t (a);\n"
  with_users(() => {
    _ = output_of("db build -", "CREATE INDEX built ON users (id)")
    expect run_command("db {command} - --dump", "{start}{ending}") == refusal(message)
    expect output_of("db list").lines().size == 3
  })
}

test "an index that can't be built costs no other" with scenarios {
  (statement, name) = each(
    ("CREATE INDEX i ON missing (id)", "i"),
    ("CREATE INDEX i ON users (missing)", "i"),
    ("CREATE INDEX users ON users (id, id)", "users"),
    ("CREATE UNIQUE INDEX i ON users (id) NULLS NOT DISTINCT", "i"),
    ("CREATE INDEX i ON users (id) WHERE id > 0 OR lower(email) = 'x'", "i"),
    ("CREATE INDEX i ON users (id) WHERE email = E'x'", "i"),
    ("CREATE INDEX i ON users (id) WHERE email = $$x$$", "i"),
    ("CREATE INDEX i ON users (id) WHERE email = 'x'\n'y'", "i"),
    ("CREATE INDEX \"A-b\" ON users (id)", "a-b"),
    ("CREATE INDEX aé ON users (id)", "aé"),
    ("ALTER TABLE users ADD CONSTRAINT i UNIQUE (id), ADD CHECK (id > 0)", "i"),
    ("SET search_path = audit; CREATE INDEX sound ON users (id)", "sound"),
  )

  with_users(() => {
    result = run_command(
      "db build - --dump --first {name}",
      "{statement};\nCREATE INDEX sound ON public.users (id);",
    )
    expect result.exit_code == 1 and result.stdout == """
      skipped {name}, at line 1
      scan table users
        for sound: full sort
      published sound: 6 entries
      built 1 index in 1 scan, with no temporary space

      """
  })
}

test "a name with a line break takes one line to report" with scenarios {
  with_users(() => {
    result = run_command("db build - --dump", "CREATE INDEX \"a\nb\" ON users (id);")
    expect result.stdout.lines().size == 2 and result.stderr.lines().size == 2
  })
}

const sales = """
  id,last,shipped,cents
  1,Ng,2026-03-01,500
  2,,,70
  3,"",2026-11-20,
  4,ng,,
  5,Abel,2026-03-01,-20
  6,,2025-12-31,
  7,NG,2026-11-20,900
  8,,,300

  """

const sales_dump = """
  CREATE INDEX recent ON public.sales USING btree (shipped DESC NULLS LAST) INCLUDE (id);
  CREATE UNIQUE INDEX one_price ON public.sales USING btree (cents) NULLS NOT DISTINCT;
  CREATE INDEX by_name ON public.sales USING btree (lower((last)::text) NULLS FIRST, cents DESC NULLS LAST);
  CREATE INDEX by_cents ON public.sales USING btree (cents, shipped DESC);

  """

test "a dump's keys may say where their nulls go" with scenarios {
  with_empty_machine(() => {
    expect output_of("db load sales - --int id,cents", sales) == "loaded sales: 8 rows\n"
    result = run_command("db build - --dump --direct --first recent,by_name", sales_dump)
    expect result.exit_code == 1 and result.stdout == """
      skipped one_price, at line 2
      scan table sales
        for recent: full sort
      published recent: 8 entries
      scan table sales
        for by_name: full sort
      published by_name: 8 entries
      scan table sales
        for by_cents: full sort
      published by_cents: 8 entries
      built 3 indexes in 3 scans, with no temporary space

      """
    expect output_of("db read recent") == """
      shipped,#row,id
      2026-11-20,3,3
      2026-11-20,7,7
      2026-03-01,1,1
      2026-03-01,5,5
      2025-12-31,6,6
      ,2,2
      ,4,4
      ,8,8

      """
    expect output_of("db read by_name") == """
      lower(last),cents,#row
      ,300,8
      ,70,2
      ,,6
      "",,3
      abel,-20,5
      ng,900,7
      ng,500,1
      ng,,4

      """
    header = "lower(last),cents,#row\n"
    expect output_of("db read by_name --key ng") == "{header}ng,900,7\nng,500,1\nng,,4\n"
    expect output_of("db read by_name --key ,") == "{header},,6\n"
    expect output_of(`db read by_name --key '""'`) == "{header}\"\",,3\n"
    expect output_of("db read recent --key ''") == "shipped,#row,id\n,2,2\n,4,4\n,8,8\n"

    spelled_out = """
      CREATE INDEX by_cents ON sales (cents ASC NULLS LAST, shipped DESC NULLS FIRST);
      create index by_name on sales (lower(last) asc nulls first, cents desc nulls last);

      """
    expect output_of("db build -", spelled_out) == "nothing is left to build\n"
    expect run_command("db build -", "CREATE INDEX recent ON sales (shipped DESC) INCLUDE (id)")
      == refusal("recent already exists, with another definition")
    included =
      run_command("db build -", "CREATE INDEX by_id ON sales (id) INCLUDE (cents NULLS FIRST)")
    expect included.exit_code == 2 and included.stdout == ""
  })
}

const opening = "--\n-- PostgreSQL database dump\n--\n\n\\restrict Zx81\n\n"
const closing = "--\n-- PostgreSQL database dump complete\n--\n\n\\unrestrict Zx81\n\n"

fn section(name: Str, key: Str) -> Text {
  "--\n-- Name: {name}; Type: INDEX; Schema: public; Owner: shop\n--\n\n"
    + "CREATE INDEX {name} ON public.t USING btree ({key});\n\n"
}

fn as_from_windows(dump: Str) -> Text { "\u{feff}" + dump.replace("\n", "\r\n") }

fn with_table_t(scene: fn()) {
  with_empty_machine(() => {
    _ = output_of("db load t - --int n", "k,n\nann,30\ncy,10\nbo,20\n")
    scene()
  })
}

test "a dump that pg_dump began but didn't close is refused" with scenarios {
  command = each("build", "plan")
  dump: Text = each(
    opening + section("a", "n DESC") + "--\n-- Name: b; Type:",
    as_from_windows(
      opening + "CREATE INDEX g ON public.t USING gin (k);\n\n" + section("a", "n DESC")
    ),
    opening
      + "COMMENT ON TABLE public.t IS '\n-- PostgreSQL database dump complete\n';\n"
      + "COPY public.notes (body) FROM stdin;\n-- PostgreSQL database dump complete\n\\.\n\n"
      + section("a", "n DESC"),
  )

  with_table_t(() => {
    result = run_command("db {command} - --dump", dump)
    expect result.exit_code == 2 and result.stdout == "" and result.stderr.contains("cut short")
    expect output_of("db list").lines().size == 2
  })
}

test "a dump is built if pg_dump closed it, or didn't begin it" with scenarios {
  with_table_t(() => {
    whole = as_from_windows(opening + section("a", "n DESC") + section("b", "n, k") + closing)
    expect output_of("db build - --dump --direct --first a,b", whole) == """
      scan table t
        for a: full sort
      published a: 3 entries
      scan table t
        for b: full sort
      published b: 3 entries
      built 2 indexes in 2 scans, with no temporary space

      """
    by_hand = "-- Written by hand\nCREATE INDEX c ON public.t USING btree (k DESC);\n-- That is all"
    expect output_of("db build - --dump --direct", by_hand) == """
      scan table t
        for c: full sort
      published c: 3 entries
      built 1 index in 1 scan, with no temporary space

      """
  })
}
