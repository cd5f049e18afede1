// Every rule that the database enforces today, besides the constraints in tables.sql. It checks
// them at every commit, whichever route or program wrote.
//
// Each is a step of database.stet's migrations, so it can't be edited or renamed. To change one,
// put its old text in its place among those steps, give it a new version here, and add steps that
// bring in the new one and drop the old.
import server/db_rules

// ## Surveys, quotas and contracts

// A rule about updates misses a row that's deleted and added again, and so does a foreign key. So
// each table in this file also has a rule that its rows are kept.
pub const survey_is_final = db_rules.on_update("survey_is_final", "survey", "false")
pub const survey_is_kept = db_rules.on_delete("survey_is_kept", "survey", "false")
pub const quota_is_final = db_rules.on_update("quota_is_final", "quota", "false")
pub const quota_is_kept = db_rules.on_delete("quota_is_kept", "quota", "false")
pub const contract_is_final = db_rules.on_update("contract_is_final", "contract", "false")
pub const contract_is_kept = db_rules.on_delete("contract_is_kept", "contract", "false")

// ## Places

// A quota is never overfilled, and has no open place while an interview waits for one.
pub const places_are_filled = db_rules.always(
  "places_are_filled",
  "quota",
  """
    (select count(*) from interview where quota_id = quota.id and standing = 'placed')
      = least(
        target,
        (select count(*) from interview where quota_id = quota.id and standing <> 'rejected'))
    """,
)

// Every interview that holds a place in a quota is earlier than every one that waits for it.
pub const places_go_to_the_earliest = db_rules.always(
  "places_go_to_the_earliest",
  "quota",
  """
    coalesce(
      (select max(id) from interview where quota_id = quota.id and standing = 'placed')
        < (select min(id) from interview where quota_id = quota.id and standing = 'surplus'),
      true)
    """,
)

// ## Interviews

// An interview stays in the batch and quota that it came in. It never goes back to surplus, so
// what's payable stays payable.
pub const interview_is_final = db_rules.on_update(
  "interview_is_final",
  "interview",
  """
    (new.id, new.batch_id, new.quota_id, new.reference)
      = (old.id, old.batch_id, old.quota_id, old.reference)
      and (new.standing <> 'surplus' or old.standing = 'surplus')
    """,
)

pub const interview_is_kept = db_rules.on_delete("interview_is_kept", "interview", "false")

// An interview is rejected with its batch. Once the batch passes, it's rejected only if its own
// check failed or was unreachable.
pub const rejections_follow_decisions_v2 = db_rules.always(
  "rejections_follow_decisions_v2",
  "interview",
  """
    (standing = 'rejected') = (
      exists (select 1 from batch where batch.id = interview.batch_id and status = 'rejected')
      or exists (select 1 from batch where batch.id = interview.batch_id and status = 'passed')
        and exists (
          select 1 from spot_check
          where interview_id = interview.id and state in ('failed', 'unreachable')))
    """,
)

// ## Batches

// A batch is rejected exactly when its failures reach the plan's limit, or all of it has failed or
// is unreachable. Otherwise it has passed exactly when no check is open, and its sample is the
// plan's size. That's the first sample, as many again for each failure, and one for each
// unreachable result. It's the whole batch if that was watched, or once the unreachable are as many
// as the first sample.
//
// This restates sampling.stet on the stored rows, so it catches a wrong count going into that, or a
// wrong write coming out. It names each table once, since it's run for each mention.
pub const batch_follows_its_plan_v3 = db_rules.always(
  "batch_follows_its_plan_v3",
  "batch",
  """
    (select case
      when count(*) filter (where c.state = 'failed') >= s.reject_at
          or count(*) filter (where c.state in ('failed', 'unreachable')) = batch.size
        then batch.status = 'rejected' and not bool_or(c.state = 'open')
      else
        batch.status = case when bool_or(c.state = 'open') then 'checking' else 'passed' end
        and not bool_or(c.state = 'withdrawn')
        and count(*) = case
          when batch.was_watched then batch.size
          when count(*) filter (where c.state = 'unreachable')
              >= greatest(s.min_sample, ceil(batch.size * s.sample_percent / 100.0))
            then batch.size
          else least(
            batch.size,
            greatest(s.min_sample, ceil(batch.size * s.sample_percent / 100.0))
              * (1 + count(*) filter (where c.state = 'failed'))
              + count(*) filter (where c.state = 'unreachable'))
          end
      end
    from survey s, spot_check c
    where s.id = batch.survey_id and c.survey_id = batch.survey_id and c.batch_id = batch.id
    group by s.id)
    """,
)

// A batch passes only with something verified, and with a result for every check.
pub const passes_only_when_checked = db_rules.always(
  "passes_only_when_checked",
  "batch",
  """
    status <> 'passed' or (
      exists (select 1 from spot_check where batch_id = batch.id and state = 'verified')
      and not exists (
        select 1 from spot_check where batch_id = batch.id and state in ('open', 'withdrawn')))
    """,
)

// Otherwise an interview could join a batch that has passed, and be paid with no chance of a check.
pub const size_counts_the_interviews = db_rules.always(
  "size_counts_the_interviews",
  "batch",
  "size = (select count(*) from interview where batch_id = batch.id)",
)

pub const decision_is_final =
  db_rules.on_update("decision_is_final", "batch", "old.status = 'checking'")

pub const batch_is_kept = db_rules.on_delete("batch_is_kept", "batch", "false")

pub const batch_stays_with_its_interviewer = db_rules.on_update(
  "batch_stays_with_its_interviewer",
  "batch",
  "new.interviewer_id = old.interviewer_id",
)

// ## Checks

pub const result_is_final =
  db_rules.on_update("result_is_final", "spot_check", "old.state = 'open'")

pub const check_is_kept = db_rules.on_delete("check_is_kept", "spot_check", "false")

// A decided batch gains no check, whether it's new or another batch's, since a failed one would
// take back a payable interview.
pub const check_precedes_decision = db_rules.on_insert(
  "check_precedes_decision",
  "spot_check",
  "exists (select 1 from batch where batch.id = new.batch_id and status = 'checking')",
)

pub const check_stays_with_its_interview = db_rules.on_update(
  "check_stays_with_its_interview",
  "spot_check",
  "new.interview_id = old.interview_id",
)

// ## Interviewers and watches

pub const interviewer_keeps_their_code = db_rules.on_update(
  "interviewer_keeps_their_code",
  "interviewer",
  """
    (new.id, new.survey_id, new.contractor_id, new.code)
      = (old.id, old.survey_id, old.contractor_id, old.code)
    """,
)

pub const interviewer_is_kept = db_rules.on_delete("interviewer_is_kept", "interviewer", "false")

// While an interviewer is watched, each batch of theirs that's being checked is marked
// `was_watched`.
pub const watch_marks_undecided_batches = db_rules.always(
  "watch_marks_undecided_batches",
  "interviewer",
  """
    still_to_verify = 0 or not exists (
      select 1 from batch
      where interviewer_id = interviewer.id and status = 'checking' and not was_watched)
    """,
)

// A mark is never lost, and only comes from a watch on the batch's own interviewer.
pub const batch_begins_unmarked =
  db_rules.on_insert("batch_begins_unmarked", "batch", "not new.was_watched")

pub const mark_follows_its_own_watch = db_rules.on_update(
  "mark_follows_its_own_watch",
  "batch",
  """
    new.was_watched = old.was_watched or new.was_watched and exists (
      select 1 from interviewer where id = new.interviewer_id and still_to_verify > 0)
    """,
)

// When a batch is rejected, its interviewer has all of `clear_after` still to verify.
pub const rejection_starts_a_watch = db_rules.on_update(
  "rejection_starts_a_watch",
  "batch",
  """
    new.status <> 'rejected' or exists (
      select 1 from interviewer v, survey s
      where v.id = new.interviewer_id and s.id = new.survey_id
        and v.still_to_verify = s.clear_after)
    """,
)
