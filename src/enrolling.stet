// Says which interviewer a code stands for. An interviewer is one contractor's code in one survey,
// without regard to case, and is enrolled by the first delivery that has it.
import sql { Row }
import server/db { Tx }
import ./access { Contractor, Turn }

// `ids` has the interviewer for each of a delivery's codes, and `new_ids` those that it added.
pub data Enrolled { ids: List<Int>, new_ids: List<Int> }

pub fn enroll(edit tx: Tx, turn: Turn, contractor: Contractor, codes: [Text]) -> Enrolled {
  new_ids = tx.execute_all<Int>("""
    insert into {turn.interviewers()} (survey_id, contractor_id, code)
    select {turn.survey_id}, {contractor.user.id}, code from unnest({codes}::text[]) code
    on conflict do nothing returning id
    """)

  keys = codes.map(code => key_of(code))
  by_key = ids_by_key(edit tx, turn, contractor.user.id, keys)
  Enrolled { ids: keys.map(key => by_key.get(key) else panic("each code has been added")), new_ids }
}

// Returns none if the contractor has delivered nothing under that code in the survey.
pub fn find(edit tx: Tx, turn: Turn, contractor_id: Int, code: Str) -> Int? {
  key = key_of(code)
  ids_by_key(edit tx, turn, contractor_id, [key]).get(key)
}

// Every spelling of a code has the same key, which is also what the database indexes.
fn key_of(code: Str) -> Text { code.lower_ascii() }

data Known is Row { id: Int, key: Text }

fn ids_by_key(edit tx: Tx, turn: Turn, contractor_id: Int, keys: [Text]) -> Map<Text, Int> {
  known = tx.all<Known>("""
    select id, lower(code collate "C") as key from {turn.interviewers()}
    where lower(code collate "C") = any({keys}) and contractor_id = {contractor_id}
    """)

  Map.of(known, each => (each.key, each.id))
}
