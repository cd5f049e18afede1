// An interviewer is one contractor's code in one survey, without regard to case.
import sql { Row }
import server/db { Tx }
import ./access { Contractor, Turn }

data Known is Row { id: Int, key: Text }

// Adds those of the contractor's codes that are new, and returns each code's interviewer's id.
pub fn enroll(edit tx: Tx, turn: Turn, contractor: Contractor, codes: [Text]) -> List<Int> {
  tx.execute("""
    insert into {turn.interviewers()} (survey_id, contractor_id, code)
    select {turn.survey_id}, {contractor.user.id}, code from unnest({codes}::text[]) code
    on conflict do nothing
    """)

  keys = codes.map(code => code.lower_ascii())
  known = tx.all<Known>("""
    select id, lower(code collate "C") as key from {turn.interviewers()}
    where lower(code collate "C") = any({keys}) and contractor_id = {contractor.user.id}
    """)

  ids = Map.of(known, each => (each.key, each.id))
  keys.map(key => ids.get(key) else panic("each code has been added"))
}
