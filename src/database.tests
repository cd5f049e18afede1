// No route should be able to break these rules, so the tests go straight to the database.
import keys
import sql
import server/db
import server/scenarios
import server/test_db
import ./scenes { deliver, start_fieldwork, with_server, work_of }

with scenarios
with keys.Keys, KeyChecks = scenes.test_keys()

fn expect_refused(rule: Str, statement: Sql) {
  with db.Pool = db.new_pool(), db.Db = test_db.of_scene() {
    _ = db.execute(db.unchecked(statement)) catch e {
      expect "{e.detail()}".contains(rule)
      return
    }
  }

  panic("the database accepted a write that breaks {rule}")
}

test "the database refuses a write that breaks a rule" {
  with_server(() => {
    // a1 has passed and holds a place, b1 is rejected, c1 holds the other place and c2 is surplus.
    work = start_fieldwork([("Otago", 2)])
    _ = deliver(work.kea.client, work.survey, work_of("a", 1) + work_of("b", 1) + work_of("c", 2))
    work.record_all("a", "verified")
    work.record_all("b", "failed")

    expect_refused(
      "places_are_filled",
      "update interview set standing = 'placed' where reference = 'c2'",
    )
    expect_refused(
      "places_are_filled",
      "update interview set standing = 'surplus' where reference = 'c1'",
    )
    expect_refused(
      "places_go_to_the_earliest",
      """
        update interview set standing = case reference when 'c1' then 'surplus' else 'placed' end
        where reference in ('c1', 'c2')
        """,
    )
    expect_refused("delivered_once", "update interview set reference = 'A1' where reference = 'c2'")
    expect_refused(
      "rejections_follow_decisions",
      "update interview set standing = 'rejected' where reference = 'c2'",
    )
    expect_refused(
      "rejections_follow_decisions",
      "update batch set status = 'rejected' where interviewer = 'c'",
    )
    expect_refused(
      "passes_only_when_checked",
      "update batch set status = 'passed' where interviewer = 'c'",
    )
    expect_refused(
      "decision_is_final",
      "update batch set status = 'checking' where interviewer = 'a'",
    )
    expect_refused(
      "result_is_final",
      "update spot_check set state = 'verified' where state = 'failed'",
    )
    expect_refused("check_is_kept", "delete from spot_check where state = 'open'")
    expect_refused("contract_is_final", "update contract set rate = 1")
  })
}
