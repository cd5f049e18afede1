// No route should be able to break these rules, so the tests go straight to the database.
import keys
import sql
import server/db
import server/db_rules
import server/scenarios
import server/test_db
import ./database
import ./main
import ./sampling { Plan }
import ./scenes { Fieldwork, Line, batch_of, quota_of, start_fieldwork, with_server, work_of }

with scenarios
with keys.Keys, KeyChecks = scenes.test_keys()

// Returns why the database refused the statement, or none if it was committed.
fn refusal_of(statement: Sql) -> Text? {
  with db.Pool = db.new_pool(), db.Db = test_db.of_scene() {
    _ = db.execute(db.unchecked(statement)) catch e { return "{e.detail()}" }
  }

  none
}

fn expect_refused(rule: Str, statement: Sql) {
  refusal = refusal_of(statement) else panic("the database accepted a write that breaks {rule}")
  expect refusal.contains(rule)
}

// Returns the one value of each row.
fn column(query: Sql) -> List<Text> {
  test_db.rows(query).map(cells => cells[0] else panic("it isn't null"))
}

const tables_source: Sql = embed "tables.sql"

// Returns a line for each column, constraint and index of the service's tables in this schema.
fn describe(schema: Str) -> List<Text> {
  lines = column("""
    select t.relname || ': ' || part.line from pg_class t, lateral (
      select concat_ws(' ', attname, format_type(atttypid, atttypmod), attnotnull, attoptions,
          pg_get_expr(adbin, adrelid))
        from pg_attribute left join pg_attrdef on (adrelid, adnum) = (attrelid, attnum)
        where attrelid = t.oid and attnum > 0 and not attisdropped
      union all
      select pg_get_constraintdef(oid) from pg_constraint where conrelid = t.oid and contype <> 't'
      union all
      select pg_get_indexdef(indexrelid) from pg_index where indrelid = t.oid
    ) part (line)
    where t.relnamespace::regnamespace::text = {schema} and t.relkind = 'r'
      and t.relname !~ '^st_' and t.relname <> 'acted_once'
    """)

  lines.map(line => line.replace("{schema}.", "")).sorted()
}

test "tables.sql has exactly the tables that the migrations leave" {
  listed: Sql = """
    create schema listed;
    set local search_path = listed;
    {tables_source}
    set local search_path = public
    """

  test_db.run(main.main, database.Migrations.steps + [db.step("listed", listed)], () => {
    expect not describe("public").is_empty() and describe("listed") == describe("public")
  })
}

const rules_source: Str = embed "rules.stet"

test "rules.stet has exactly the rules that are in force" {
  declared = rules_source.lines().filter_map(line => line.strip_prefix("pub const "))
  with_server(() => {
    // The library gives each rule a function.
    in_force = column("select substr(proname, 9) from pg_proc where proname ~ '^st_rule_'")
    expect in_force.sorted() == declared.map(line => copy line.cut(' ').0).sorted()
  })
}

test "the database refuses a write that breaks a rule" {
  with_server(() => {
    // a1 has passed and holds a place, b1 is rejected, c1 holds the other place and c2 is surplus.
    work = start_fieldwork([quota_of("Otago", 2)])
    _ = work.deliver(work.kea, work_of("a", 1) + work_of("b", 1) + work_of("c", 2))
    work.record_rest(batch_of("a"), "verified")
    work.record_rest(batch_of("b"), "failed")

    expect_refused(
      "places_are_filled",
      "update interview set standing = 'placed' where reference = 'c2'",
    )
    expect_refused(
      "places_are_filled",
      "update interview set standing = 'surplus' where reference = 'c1'",
    )
    expect_refused(
      "places_go_to_the_earliest",
      """
        update interview set standing = case reference when 'c1' then 'surplus' else 'placed' end
        where reference in ('c1', 'c2')
        """,
    )
    expect_refused("delivered_once", "update interview set reference = 'A1' where reference = 'c2'")
    expect_refused(
      "interview_batch_id_contractor_id_fkey",
      "update interview set contractor_id = {work.tui.id} where reference = 'c2'",
    )
    expect_refused(
      "rejections_follow_decisions",
      "update interview set standing = 'rejected' where reference = 'c2'",
    )
    expect_refused(
      "rejections_follow_decisions",
      "update batch set status = 'rejected' where interviewer = 'c'",
    )
    expect_refused(
      "passes_only_when_checked",
      "update batch set status = 'passed' where interviewer = 'c'",
    )
    expect_refused(
      "decision_is_final",
      "update batch set status = 'checking' where interviewer = 'a'",
    )
    expect_refused(
      "batch_stays_with_its_interviewer",
      "update batch set interviewer_id = 1 where interviewer = 'c'",
    )
    expect_refused("interviewer_keeps_their_code", "update interviewer set code = 'x' where id = 1")
    expect_refused(
      "result_is_final",
      "update spot_check set state = 'verified' where state = 'failed'",
    )
    expect_refused("check_is_kept", "delete from spot_check where state = 'open'")
    expect_refused("contract_is_final", "update contract set rate = 1")
    expect_refused("admin_has_no_stored_token", "update account set token_hash = 'x' where id = 1")
  })
}

// Adds a batch for Kea, with its interviews. `sample` has a letter for each check: o for open, v
// for verified, f for failed, u for unreachable and w for withdrawn. The quota has to have room for
// all of the interviews.
fn add_batch(size: Int, sample: Str, status: Str, was_watched: Bool = false) -> Sql {
  """
    with v as (
      insert into interviewer (survey_id, contractor_id, code)
      select 1, 2, 'a' || count(*) from interviewer returning id, code
    ), b as (
      insert into batch (
        survey_id, contractor_id, interviewer_id, interviewer, size, status, was_watched,
        delivered_at)
      select 1, 2, id, code, {size}, {status}, {was_watched}, now() from v returning id, status
    ), work as (
      select nextval('interview_id_seq') as id, b.id as batch_id, b.status,
        case substr({sample}, n, 1)
          when 'o' then 'open' when 'v' then 'verified' when 'f' then 'failed'
          when 'u' then 'unreachable' when 'w' then 'withdrawn'
        end as state
      from b, generate_series(1, {size}::int) n
    ), i as (
      insert into interview (id, survey_id, batch_id, contractor_id, quota_id, reference, standing)
      select id, 1, batch_id, 2, 1, id::text,
        case when status = 'rejected' or status = 'passed' and state in ('failed', 'unreachable')
          then 'rejected' else 'placed' end
      from work
    )
    insert into spot_check (interview_id, batch_id, survey_id, state, checker_id, checked_at)
    select id, batch_id, 1, state,
      case when state in ('verified', 'failed', 'unreachable') then 4 end,
      case when state in ('verified', 'failed', 'unreachable') then now() end
    from work where state is not null
    """
}

test "the database holds a batch to its survey's plan" {
  // `add_batch` writes a decision along with its checks, which another rule would refuse.
  steps = database.Migrations.steps + [db_rules.drop("check_precedes_decision")]
  test_db.run(main.main, steps, () => {
    _ = start_fieldwork([quota_of("Otago", 1000)], Plan {
      sample_percent: 25,
      min_sample: 2,
      reject_at: 3,
    })

    _ = scenes.order_survey([quota_of("Otago", 1)], Plan {
      sample_percent: 1,
      min_sample: 9,
      reject_at: 1,
    })

    for (size, sample, status) in [
      (1, "v", "passed"),
      (4, "vv", "passed"),
      (8, "ov", "checking"),
      (9, "vvv", "passed"),
      (9, "fvvvvv", "passed"),
      (8, "ffoooo", "checking"),
      (5, "ffvvv", "passed"),
      (9, "fffvwwwww", "rejected"),
      (2, "ff", "rejected"),
      (9, "uooo", "checking"),
      (9, "uuvvv", "passed"),
      (20, "fuvvvvvvvvv", "passed"),
      (9, "uuuoooooo", "checking"),
      (3, "uuv", "passed"),
      (3, "ufu", "rejected"),
      (9, "ufffwww", "rejected"),
    ] {
      expect refusal_of(add_batch(size, sample, status)) is none
    }

    for (size, sample, status) in [
      (40, "v", "passed"),           // One check isn't a sample.
      (4, "v", "passed"),            // It's under min_sample.
      (9, "vv", "passed"),           // A quarter of 9 is rounded up.
      (9, "vvf", "passed"),          // The failure didn't widen the sample.
      (8, "ffvv", "passed"),         // Nor did the second one.
      (9, "fffvvvvvv", "passed"),    // It's at the limit.
      (9, "fffoooooo", "checking"),  // So is this.
      (9, "ffvwwwwww", "rejected"),  // It's under the limit.
      (9, "fffoooooo", "rejected"),  // Its other checks weren't withdrawn.
      (9, "", "checking"),           // Nothing was drawn.
      (9, "oooo", "checking"),       // Too many were.
      (9, "oow", "checking"),        // A check was dropped.
      (9, "vvv", "checking"),        // It has nothing left to wait for.
      (9, "uvv", "passed"),          // The unreachable one wasn't replaced.
      (9, "uooooo", "checking"),     // It widened the sample as a failure does.
      (9, "uuuvvv", "passed"),       // As many as the first sample didn't draw the rest.
      (9, "uuooooooo", "checking"),  // Fewer did.
      (9, "ffuwwwwww", "rejected"),  // It was counted as a failure.
      (2, "uu", "checking"),         // It has nothing left to verify.
    ] {
      expect_refused("batch_follows_its_plan", add_batch(size, sample, status))
    }
  })
}

test "the database has all of a watched batch drawn, and decided by the same plan" {
  steps = database.Migrations.steps
    + [db_rules.drop("check_precedes_decision"), db_rules.drop("batch_begins_unmarked")]
  test_db.run(main.main, steps, () => {
    _ = start_fieldwork([quota_of("Otago", 1000)])
    for (sample, status) in [
      ("oooooooo", "checking"),
      ("vvvvvvvo", "checking"),
      ("vvvvvvfu", "passed"),
      ("ffvwwwww", "rejected"),
    ] {
      expect refusal_of(add_batch(8, sample, status, was_watched: true)) is none
    }

    for (sample, status) in [
      ("ooo", "checking"),       // It only has the usual sample.
      ("vvvvvvv", "passed"),     // One interview wasn't drawn.
      ("ffvvvvvv", "passed"),    // It's at the usual limit.
      ("fwwwwwww", "rejected"),  // It's under that.
    ] {
      expect_refused("batch_follows_its_plan", add_batch(8, sample, status, was_watched: true))
    }
  })
}

test "the database marks a watched interviewer's undecided batches for good, and nobody else's" {
  with_server(() => {
    // These batches are so small that all of each is drawn, so only a mark can be wrong.
    work = start_fieldwork([quota_of("Otago", 9)])
    for contractor in [work.kea, work.tui] { _ = work.deliver(contractor, work_of("a", 2)) }

    watch: Sql = "update interviewer set still_to_verify = 30 where id = 1"
    expect_refused("watch_marks_undecided_batches", watch)
    expect_refused(
      "mark_follows_its_own_watch",
      "with watched as ({watch}) update batch set was_watched = true",
    )
    expect_refused("batch_begins_unmarked", add_batch(2, "oo", "checking", was_watched: true))

    expect refusal_of("with watched as ({watch}) update batch set was_watched = true where id = 1")
      is none
    expect_refused(
      "mark_follows_its_own_watch",
      """
        with ended as (update interviewer set still_to_verify = 0)
        update batch set was_watched = false
        """,
    )
  })
}

test "the database doesn't let a batch be rejected without a watch" {
  with_server(() => {
    work = start_fieldwork([quota_of("Otago", 9)])
    _ = work.deliver(work.kea, work_of("a", 1))
    expect_refused(
      "rejection_starts_a_watch",
      """
        with checked as (update spot_check set state = 'failed', checker_id = 4, checked_at = now()),
          lost as (update interview set standing = 'rejected')
        update batch set status = 'rejected'
        """,
    )
  })
}

test "the database doesn't let an unreachable interview keep its place in a passed batch" {
  with_server(() => {
    work = start_fieldwork([quota_of("Otago", 9)])
    _ = work.deliver(work.kea, work_of("a", 2))
    _ = work.record(work.open_checks()[0], "verified")

    expect_refused(
      "rejections_follow_decisions",
      """
        with checked as (
          update spot_check set state = 'unreachable', checker_id = 4, checked_at = now()
          where state = 'open')
        update batch set status = 'passed'
        """,
    )
  })
}

test "the database refuses a write that would add to a passed batch, or take back what's payable" {
  with_server(() => {
    // a1 is payable, and b1 is waiting for its place.
    work = start_fieldwork([quota_of("Otago", 1), quota_of("Nelson", 1)])
    _ = work.deliver(work.kea, work_of("a", 1) + work_of("b", 1))
    work.record_rest(batch_of("a"), "verified")
    _ = work.deliver(work.kea, work_of("c", 4))

    expect_refused(
      "size_counts_the_interviews",
      """
        insert into interview (survey_id, batch_id, contractor_id, quota_id, reference, standing)
        values (1, 1, 2, 2, 'late', 'placed')
        """,
    )
    expect_refused("survey_is_final", "update survey set closes_at = closes_at + interval '1 day'")
    expect_refused("quota_is_final", "update quota set household_type = 'couple'")
    expect_refused(
      "interview_is_final",
      "update interview set quota_id = 2, standing = 'placed' where reference = 'b1'",
    )
    expect_refused(
      "interview_is_final",
      "update interview set reference = 'x' where reference = 'a1'",
    )

    // Each of these leaves the rows agreeing with one another, so only the change itself is wrong.
    expect_refused(
      "interview_is_final",
      """
        with moved as (update interview set standing = 'surplus' where reference = 'a1'),
          grown as (update batch set size = 5 where interviewer = 'c')
        insert into interview (id, survey_id, batch_id, contractor_id, quota_id, reference, standing)
        values (0, 1, 3, 2, 1, 'early', 'placed')
        """,
    )
    expect_refused(
      "interview_is_kept",
      """
        with shrunk as (update batch set size = 3 where interviewer = 'c')
        delete from interview where id not in (select interview_id from spot_check)
        """,
    )
  })
}

test "a rate can't be changed by deleting its contract and adding it again" {
  with_server(() => {
    work = start_fieldwork([quota_of("Otago", 1)])
    a = work.deliver(work.kea, work_of("a", 1))
    work.record_rest(a, "verified")

    expect_refused(
      "contract_is_kept",
      """
        with gone as (delete from contract returning *)
        insert into contract select survey_id, contractor_id, 1 from gone
        """,
    )
    expect work.total_owed() == "40.00"
  })
}

// This finds the tables by itself, so it covers any that are added later. Foreign keys don't mind a
// row that's back by the end of the statement, and it could come back with other values.
test "no row of a survey's fieldwork can be deleted, even to be added again" {
  with_server(() => {
    work = start_fieldwork([quota_of("Otago", 1)])
    a = work.deliver(work.kea, work_of("a", 1))
    work.record_rest(a, "verified")

    tables = column("""
      select table_name::text from information_schema.columns
      where table_schema = 'public' and (column_name = 'survey_id' or table_name = 'survey')
      group by table_name order by table_name
      """)
    expect tables.size >= 7

    replaceable = tables.filter(name => {
      rows = sql.any_name(name)
      refusal = refusal_of(
        "with gone as (delete from {rows} returning *) insert into {rows} select * from gone"
      )
      not (refusal else "").contains("_is_kept")
    })

    expect replaceable == []
  })
}

// Each of these leaves the rows as if the sample had widened before its batch passed.
test "a batch that has passed can't gain a failed check, whether it's new or another batch's" {
  with_server(() => {
    work = start_fieldwork([quota_of("Otago", 9)])
    _ = work.deliver(work.kea, work_of("a", 4) + work_of("b", 4))
    work.record_rest(batch_of("a"), "verified")

    reject_unsampled: Sql = """
      with unsampled as (select id, batch_id from interview except select interview_id, batch_id from spot_check),
        lost as (
          update interview set standing = 'rejected'
          where id in (select id from unsampled where batch_id = 1) returning id)
      """
    expect_refused(
      "check_precedes_decision",
      "{reject_unsampled} insert into spot_check select id, 1, 1, 'failed', 4, now() from lost",
    )
    expect_refused(
      "check_stays_with_its_interview",
      """
        {reject_unsampled},
          refilled as (insert into spot_check select id, 2, 1 from unsampled where batch_id = 2)
        update spot_check set (interview_id, batch_id, state, checker_id, checked_at)
          = (select id, 1, 'failed', 4, now() from lost)
        where interview_id = (select min(interview_id) from spot_check where batch_id = 2)
        """,
    )
    expect work.total_owed() == "160.00"
  })
}

test "no two accounts have the same token" {
  with_server(() => {
    _ = start_fieldwork()
    expect_refused("account_by_token", "update account set token_hash = sha256('one') where id > 1")
  })
}

// ## Upgrades
// Each starts the server on a database that has had only the earlier steps, and it runs the rest.

test "an upgrade ends a token that was stored for the first manager, and no other" {
  tokens: Sql = """
    update account set token_hash = sha256('first');
    insert into account (name, role, token_hash) values ('ana', 'manager', sha256('second'))
    """

  test_db.run(main.main, database.before_surveys, inserts: [tokens], () => {
    expect scenes.with_token("admin", "first").get("/accounts").status() == 401
    expect scenes.with_token("ana", "second").get("/accounts").status() == 200
  })
}

// Kea has a batch of three with one check open, and Tui has a batch of one.
const old_rows: Sql = """
  insert into account (name, role) values ('kea', 'contractor'), ('tui', 'contractor'), ('cho', 'checker');
  insert into survey (name, opens_at, closes_at, sample_percent, min_sample, reject_at)
    values ('Housing', now(), now() + interval '10 days', 10, 3, 2);
  insert into quota (survey_id, region, household_type, target) values (1, 'Otago', 'single', 20);
  insert into contract values (1, 2, 40), (1, 3, 40);
  with b as (
    insert into batch (survey_id, contractor_id, interviewer, size, delivered_at)
    values (1, 2, 'a', 3, now()), (1, 3, 'b', 1, now())
  ), i as (
    insert into interview (survey_id, batch_id, quota_id, reference, standing) values
      (1, 1, 1, 'a1', 'placed'), (1, 1, 1, 'a2', 'placed'), (1, 1, 1, 'a3', 'placed'),
      (1, 2, 1, 'b1', 'placed')
  )
  insert into spot_check values
    (1, 1, 1, 'verified', 4, now()), (2, 1, 1, 'verified', 4, now()),
    (3, 1, 1, 'open', null, null), (4, 2, 1, 'open', null, null)
  """

fn with_old_rows(scene: fn(Fieldwork)) { upgrade(database.before_unreachable, [old_rows], scene) }

// The rows that are inserted have to include survey 1, Kea, Tui and a checker.
fn upgrade(earlier_steps: [db.Step], inserts: [Sql], scene: fn(Fieldwork)) {
  test_db.run(main.main, earlier_steps, inserts: inserts, () => {
    (kea, tui) = (scenes.sign_in(2, "kea"), scenes.sign_in(3, "tui"))
    scene(Fieldwork { survey: 1, kea, tui, checker: scenes.sign_in(4, "cho") })
  })
}

test "a batch that was waiting before the upgrade is finished by an unreachable result" {
  with_old_rows(work => {
    expect work.record_in(batch_of("a"), [(1, "unreachable")]) == "passed"
    expect work.owed_to(work.kea) == "80.00"
  })
}

test "a reference from before the upgrade is taken only for the contractor who delivered it" {
  with_old_rows(work => {
    for (contractor, own, rivals) in [(work.kea, "A", "B"), (work.tui, "B", "A")] {
      repeat = work.try_deliver(contractor.client, work_of(own, 1))
      expect repeat.text_at("code") == "repeated_reference"
      expect work.try_deliver(contractor.client, work_of(rivals, 1)).status() == 201
    }
  })
}

// Kea has three batches of 20, by iv7, iv8 and IV7, and Tui has one by iv7. Each has three checks.
const batches_before_watches: Sql = """
  insert into account (name, role) values ('kea', 'contractor'), ('tui', 'contractor'), ('cho', 'checker');
  insert into survey (name, opens_at, closes_at, sample_percent, min_sample, reject_at)
    values ('Housing', now(), now() + interval '10 days', 10, 3, 2);
  insert into quota (survey_id, region, household_type, target) values (1, 'Otago', 'single', 200);
  insert into contract values (1, 2, 40), (1, 3, 40);
  with b as (
    insert into batch (survey_id, contractor_id, interviewer, size, delivered_at)
    values (1, 2, 'iv7', 20, now()), (1, 3, 'iv7', 20, now()),
      (1, 2, 'iv8', 20, now()), (1, 2, 'IV7', 20, now())
    returning id, contractor_id
  ), i as (
    insert into interview (survey_id, batch_id, contractor_id, quota_id, reference, standing)
    select 1, id, contractor_id, 1, id || '-' || n, 'placed' from b, generate_series(1, 20) n
    order by id, n returning id, batch_id
  )
  insert into spot_check select id, batch_id, 1 from i where id % 20 in (1, 2, 3)
  """

// The first of those is rejected, and iv8's passes.
const decisions_before_watches: Sql = """
  with c as (
    update spot_check set (state, checker_id, checked_at)
      = (case batch_id when 1 then 'failed' else 'verified' end, 4, now())
    where (batch_id = 3 or interview_id in (1, 2))
  ), w as (update spot_check set state = 'withdrawn' where interview_id = 3),
    i as (update interview set standing = 'rejected' where batch_id = 1)
  update batch set status = case id when 1 then 'rejected' else 'passed' end where id in (1, 3)
  """

test "work from before watches is in the record, starts no watch, and its codes aren't new" {
  upgrade(database.before_watches, [batches_before_watches, decisions_before_watches], work => {
    expect scenes.manager().get("/surveys/1").int_at("plan.clear_after") == 30
    expect work.lines() == [
      Line {
        contractor_id: 2,
        interviewer: "iv7",
        interviews: 40,
        checking: 1,
        rejected: 1,
        failed: 2,
      },
      Line { contractor_id: 3, interviewer: "iv7", interviews: 20, checking: 1 },
      Line {
        contractor_id: 2,
        interviewer: "iv8",
        interviews: 20,
        passed: 1,
        verified: 3,
        payable_unchecked: 17,
      },
    ]

    waiting = batch_of("IV7")
    expect work.open_checks_in(waiting).size == 3
    expect work.watch(work.kea, "iv7").status() == 200 and work.open_checks_in(waiting).size == 20
    expect scenes.sample_size(work.deliver(work.kea, work_of("iv8", 20))) == 3
      and work.lines().size == 3

    // The upgrade has left the rules on.
    expect_refused("decision_is_final", "update batch set delivered_at = now() where id = 3")
  })
}
