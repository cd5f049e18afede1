// A batch is one interviewer's part of a delivery. It passes or is rejected as a whole.
import json { Json }
import sql { Row }
import server/row_ids { Id }
import ./access { Batches }
import ./sampling { Count }

pub type Status = checking | passed | rejected
pub Status is Json
pub Status is Row

// Contractors are shown all of this, so it says nothing about the sample.
pub data Batch is Json, Row {
  id: Id<Batches>,
  survey_id: Int,
  contractor_id: Int,
  interviewer: Text,
  size: Count,
  status: Status,
  delivered_at: Moment,
}
