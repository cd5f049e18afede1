// Says which interviewer a code stands for. An interviewer is one contractor's code in one survey,
// without regard to case, and is enrolled by the first delivery that has it.
import sql { Row }
import server/db { Tx }
import ./access { Contractor, Turn }

// One interviewer's part of a delivery, which becomes a batch.
pub data Part {
  interviewer_id: Int,
  is_new: Bool,          // This delivery enrolled them.
  code: Text,            // It's spelled as in the part's first interview.
  positions: List<Int>,  // These are where its interviews are in the delivery.
}

// Splits a delivery by interviewer, and adds those who are new. `codes` has each interview's
// interviewer, and the parts are in the order of their first interviews.
pub fn enroll(edit tx: Tx, turn: Turn, contractor: Contractor, codes: [Text]) -> List<Part> {
  var groups = Map<Text, List<Int>>()
  for at, code in codes { groups.get_or_insert(key_of(code), []).push(at) }

  spellings: List<Text> = groups.map((_, positions) => copy codes[positions[0]])
  new_ids = Set.of(tx.execute_all<Int>("""
    insert into {turn.interviewers()} (survey_id, contractor_id, code)
    select {turn.survey_id}, {contractor.user.id}, code from unnest({spellings}::text[]) code
    on conflict do nothing returning id
    """))

  ids = ids_by_key(edit tx, turn, contractor.user.id, groups.keys())
  groups.map((key, positions) => {
    id = ids.get(key) else panic("each code has been added")
    Part { interviewer_id: id, is_new: new_ids.has(id), code: codes[positions[0]], positions }
  })
}

// Returns none if the contractor has delivered nothing under that code in the survey.
pub fn find(edit tx: Tx, turn: Turn, contractor_id: Int, code: Str) -> Int? {
  // `ids_by_key` would do, but for a list of keys Postgres may read all of the survey's
  // interviewers.
  tx.one<Int>("""
    select id from {turn.interviewers()}
    where lower(code collate "C") = {key_of(code)} and contractor_id = {contractor_id}
    """)
}

// Every spelling of a code has the same key, which is also what the database indexes.
fn key_of(code: Str) -> Text { code.lower_ascii() }

data Known is Row { id: Int, key: Text }

fn ids_by_key(edit tx: Tx, turn: Turn, contractor_id: Int, keys: [Text]) -> Map<Text, Int> {
  known = tx.all<Known>("""
    select id, lower(code collate "C") as key from {turn.interviewers()}
    where lower(code collate "C") = any({keys}) and contractor_id = {contractor_id}
    """)

  Map.of(known, each => (each.key, each.id))
}
