// Which interviews fill a quota's places.
import json { Json }
import sql { Row }
import server/db { Tx }
import ./access { Turn }

// An interview holds its place from delivery, while its batch is still being checked.
pub type Standing = placed | surplus | rejected
pub Standing is Json
pub Standing is Row

// Gives each open place in these quotas to the earliest surplus interview. A place with nobody
// waiting for it stays open.
pub fn fill(edit tx: Tx, turn: Turn, quota_ids: [Int]) {
  interviews = turn.interviews()
  tx.execute("""
    update {interviews} set standing = 'placed' where id = any(array(
      select next.id from {turn.quotas()} q, lateral (
        select waiting.id from {interviews} waiting
        where waiting.quota_id = q.id and waiting.standing = 'surplus'
        order by waiting.id
        limit q.target - (
          select count(*) from {interviews} held
          where held.quota_id = q.id and held.standing = 'placed')
      ) next
      where q.id = any({quota_ids})))
    """)
}

// Rejects these interviews, and hands on the places that they held.
pub fn reject(edit tx: Tx, turn: Turn, interview_ids: [Int]) {
  quota_ids = tx.execute_all<Int>("""
    update {turn.interviews()} set standing = 'rejected' where id = any({interview_ids})
    returning quota_id
    """)

  fill(edit tx, turn, quota_ids)
}
