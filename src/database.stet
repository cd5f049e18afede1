// The migrations, in the order in which they run. This is history, and includes what later steps
// have undone. What's in force today is in tables.sql and rules.stet, and a rule that's written out
// here has been dropped.
import server/db
import server/db_rules
import server/idempotency_sql
import ./rules

pub type Migrations {}

// At startup the server runs any of these that it hasn't run before. To change a table, add a step
// at the end of `since_watches`, and never edit one that has run. The lists are named so that a
// test of an upgrade can start from where one ends.
pub Migrations is db.Schema { steps = before_watches + since_watches }

pub const before_surveys: List<db.Step> = [
  // Another app has another id, so neither starts on the other's database. Only change it if you
  // copy this project to begin a new app.
  db.app_id("0d47d8537eb3603c"),
  idempotency_sql.create_table,
  db.step(
    "create_account",
    """
      create table account (
        id bigserial primary key,
        name text not null,
        role text not null check (role in ('contractor', 'checker', 'manager')),
        token_hash bytea unique);
      insert into account (name, role) values ('admin', 'manager')
      """,
  ),
]

pub const before_unreachable: List<db.Step> = before_surveys + [
  db.step(
    "create_survey",
    """
      create table survey (
        id bigserial primary key,
        name text not null,
        opens_at timestamptz not null,
        closes_at timestamptz not null check (closes_at > opens_at),
        sample_percent int not null check (sample_percent between 1 and 100),
        min_sample int not null check (min_sample >= 2),
        reject_at int not null check (reject_at >= 1));
      create table quota (
        id bigserial primary key,
        survey_id bigint not null references survey,
        region text not null,
        household_type text not null,
        target int not null check (target >= 1),
        unique (survey_id, region, household_type),
        unique (survey_id, id))
      """,
  ),
  db.step(
    "create_contract",
    """
      create table contract (
        survey_id bigint not null references survey,
        contractor_id bigint not null references account,
        rate numeric(7, 2) not null check (rate > 0),
        primary key (survey_id, contractor_id));
      create index contract_by_contractor on contract (contractor_id, survey_id)
      """,
  ),
  rules.contract_is_final,
  db.step(
    "create_batch",
    """
      create table batch (
        id bigserial primary key,
        survey_id bigint not null,
        contractor_id bigint not null,
        interviewer text not null,
        size int not null check (size between 1 and 5000),
        status text not null default 'checking'
          check (status in ('checking', 'passed', 'rejected')),
        delivered_at timestamptz not null,
        foreign key (survey_id, contractor_id) references contract,
        unique (survey_id, id));
      create index batch_by_contract on batch (survey_id, contractor_id, id);
      create table interview (
        id bigserial primary key,
        survey_id bigint not null,
        batch_id bigint not null,
        quota_id bigint not null,
        reference text not null,
        standing text not null check (standing in ('placed', 'surplus', 'rejected')),
        foreign key (survey_id, batch_id) references batch (survey_id, id),
        foreign key (survey_id, quota_id) references quota (survey_id, id),
        unique (batch_id, id));
      create unique index delivered_once on interview (survey_id, lower(reference collate "C"));
      create index interview_by_quota on interview (quota_id, standing, id)
      """,
  ),
  rules.places_are_filled,
  rules.places_go_to_the_earliest,
  db.step(
    "create_spot_check",
    """
      create table spot_check (
        interview_id bigint primary key,
        batch_id bigint not null,
        survey_id bigint not null,
        state text not null default 'open'
          check (state in ('open', 'verified', 'failed', 'withdrawn')),
        checker_id bigint references account,
        checked_at timestamptz,
        check ((state in ('verified', 'failed')) = (checker_id is not null)),
        check ((checker_id is null) = (checked_at is null)),
        foreign key (batch_id, interview_id) references interview (batch_id, id),
        foreign key (survey_id, batch_id) references batch (survey_id, id));
      create index spot_check_by_batch on spot_check (batch_id, interview_id);
      create index open_checks on spot_check (interview_id) where state = 'open'
      """,
  ),
  rules.result_is_final,
  rules.check_is_kept,
  rules.decision_is_final,
  rules.passes_only_when_checked,

  // Dropped below, for `rules.rejections_follow_decisions_v2`.
  db_rules.always(
    "rejections_follow_decisions",
    "interview",
    """
      (standing = 'rejected') = (
        exists (select 1 from batch where batch.id = interview.batch_id and status = 'rejected')
        or exists (select 1 from batch where batch.id = interview.batch_id and status = 'passed')
          and exists (
            select 1 from spot_check where interview_id = interview.id and state = 'failed'))
      """,
  ),

  // Dropped below, for its second version.
  db_rules.always(
    "batch_follows_its_plan",
    "batch",
    """
      (select case
        when count(*) filter (where c.state = 'failed') >= least(batch.size, s.reject_at)
          then batch.status = 'rejected' and not bool_or(c.state = 'open')
        else
          batch.status = case when bool_or(c.state = 'open') then 'checking' else 'passed' end
          and not bool_or(c.state = 'withdrawn')
          and count(*) = least(
            batch.size,
            greatest(s.min_sample, ceil(batch.size * s.sample_percent / 100.0))
              * (1 + count(*) filter (where c.state = 'failed')))
        end
      from survey s, spot_check c
      where s.id = batch.survey_id and c.survey_id = batch.survey_id and c.batch_id = batch.id
      group by s.id)
      """,
  ),
  rules.size_counts_the_interviews,
  rules.survey_is_final,
  rules.quota_is_final,
  rules.interview_is_kept,
  rules.interview_is_final,

  // Postgres takes a survey that's newer than its statistics to have one interview. Given an
  // index that begins with survey_id, it would read the whole survey to find each quota's
  // interviews.
  db.step(
    "index_by_reference",
    """
      create unique index concurrently if not exists by_reference
        on interview (lower(reference collate "C"), survey_id)
      """,
  ).ignorable(),
  db.step(
    "replace_delivered_once",
    "drop index delivered_once; alter index by_reference rename to delivered_once",
  ).ignorable(),

  // It also takes a new quota or batch to be as large a share of the table as the earlier ones
  // are, and so would read every survey for each. This has it expect about ten rows instead.
  db.step(
    "expect_small_quotas_and_batches",
    """
      alter table interview
        alter quota_id set (n_distinct = -0.1), alter batch_id set (n_distinct = -0.1);
      alter table spot_check alter batch_id set (n_distinct = -0.1);
      analyze interview, spot_check
      """,
  ).ignorable(),

  // The first manager's only token is ADMIN_TOKEN, so changing that setting locks its holder out.
  db.step(
    "admin_has_no_stored_token",
    """
      update account set token_hash = null where id = 1;
      alter table account add constraint admin_has_no_stored_token
        check (id <> 1 or token_hash is null)
      """,
  ),
  rules.survey_is_kept,
  rules.quota_is_kept,
  rules.contract_is_kept,
  rules.batch_is_kept,
  rules.check_precedes_decision,
  rules.check_stays_with_its_interview,
]

pub const before_watches: List<db.Step> = before_unreachable + [
  // A household may be unreachable. Each new rule is added before the one that it replaces is
  // dropped, and the two agree until the last of these steps allows that result.
  rules.rejections_follow_decisions_v2,
  db_rules.drop("rejections_follow_decisions"),

  // Dropped below, for `rules.batch_follows_its_plan_v3`.
  db_rules.always(
    "batch_follows_its_plan_v2",
    "batch",
    """
      (select case
        when count(*) filter (where c.state = 'failed') >= s.reject_at
            or count(*) filter (where c.state in ('failed', 'unreachable')) = batch.size
          then batch.status = 'rejected' and not bool_or(c.state = 'open')
        else
          batch.status = case when bool_or(c.state = 'open') then 'checking' else 'passed' end
          and not bool_or(c.state = 'withdrawn')
          and count(*) = case
            when count(*) filter (where c.state = 'unreachable')
                >= greatest(s.min_sample, ceil(batch.size * s.sample_percent / 100.0))
              then batch.size
            else least(
              batch.size,
              greatest(s.min_sample, ceil(batch.size * s.sample_percent / 100.0))
                * (1 + count(*) filter (where c.state = 'failed'))
                + count(*) filter (where c.state = 'unreachable'))
            end
        end
      from survey s, spot_check c
      where s.id = batch.survey_id and c.survey_id = batch.survey_id and c.batch_id = batch.id
      group by s.id)
      """,
  ),
  db_rules.drop("batch_follows_its_plan"),

  // An older build can't read such a check, or decide its batch.
  db.step(
    "allow_unreachable",
    """
      alter table spot_check
        drop constraint spot_check_state_check,
        add constraint spot_check_state_check
          check (state in ('open', 'verified', 'failed', 'unreachable', 'withdrawn')),
        drop constraint spot_check_check,
        add constraint spot_check_check
          check ((state in ('verified', 'failed', 'unreachable')) = (checker_id is not null))
      """,
  ).block_rollback(),

  // Each contractor has references of their own. The index needs the contractor in the
  // interview's row, and a foreign key keeps that the same as its batch's. It's all one step, so
  // that no interview can be added without one.
  db.step(
    "references_by_contractor",
    """
      alter table batch add unique (id, contractor_id);
      alter table interview add column contractor_id bigint;
      drop index delivered_once;
      update interview set contractor_id = batch.contractor_id
        from batch where batch.id = interview.batch_id;
      alter table interview
        alter contractor_id set not null,
        add foreign key (batch_id, contractor_id) references batch (id, contractor_id);
      create unique index delivered_once
        on interview (lower(reference collate "C"), survey_id, contractor_id);
      analyze interview
      """,
  ).block_rollback(),
]

const since_watches: List<db.Step> = [
  db.step(
    "add_clear_after",
    """
      alter table survey
        add column clear_after int not null default 30 check (clear_after between 1 and 5000)
      """,
  ),

  // Each interviewer has a row, whose code is as it was first spelled. Their ids are in the order
  // of their first batches. Decided batches need an interviewer too, which `decision_is_final`
  // would refuse. So the rules' triggers are off for that one update, while the table is locked.
  db.step(
    "create_interviewer",
    """
      create table interviewer (
        id bigserial primary key,
        survey_id bigint not null,
        contractor_id bigint not null,
        code text not null,
        foreign key (survey_id, contractor_id) references contract,
        unique (survey_id, id, contractor_id));
      create unique index interviewer_by_code
        on interviewer (lower(code collate "C"), survey_id, contractor_id);
      alter table batch add column interviewer_id bigint;
      insert into interviewer (survey_id, contractor_id, code)
        select survey_id, contractor_id, interviewer from batch
        where id in (
          select min(id) from batch
          group by survey_id, contractor_id, lower(interviewer collate "C"))
        order by id;
      analyze interviewer, batch;
      alter table batch disable trigger user;
      update batch set interviewer_id = v.id from interviewer v
        where (v.survey_id, v.contractor_id) = (batch.survey_id, batch.contractor_id)
          and lower(v.code collate "C") = lower(batch.interviewer collate "C");
      alter table batch
        enable trigger user,
        alter interviewer_id set not null,
        alter interviewer_id set (n_distinct = -0.1),
        add foreign key (survey_id, interviewer_id, contractor_id)
          references interviewer (survey_id, id, contractor_id);
      create index batch_by_interviewer on batch (interviewer_id);
      analyze batch
      """,
  ).block_rollback(),
  rules.batch_stays_with_its_interviewer,
  rules.interviewer_keeps_their_code,
  rules.interviewer_is_kept,

  // An interviewer is watched while they have interviews still to verify. A batch is marked if
  // they were watched at any time while it was being checked, and all of it is then drawn.
  db.step(
    "add_watches",
    """
      alter table interviewer add column still_to_verify int not null default 0
        check (still_to_verify between 0 and 5000);
      create index watched_interviewers on interviewer (survey_id, contractor_id)
        where still_to_verify > 0;
      alter table batch add column was_watched boolean not null default false
      """,
  ).block_rollback(),
  rules.batch_follows_its_plan_v3,
  db_rules.drop("batch_follows_its_plan_v2"),
  rules.watch_marks_undecided_batches,
  rules.batch_begins_unmarked,
  rules.mark_follows_its_own_watch,
  rules.rejection_starts_a_watch,

  // Postgres counts a column with a plain unique index as a key, and won't change a key while any
  // transaction is adding a row that refers to its row, as each result does to its checker. A
  // partial index is just as unique, since nulls never clash, and makes no key.
  db.step(
    "token_is_not_a_key",
    """
      create unique index account_by_token on account (token_hash) where token_hash is not null;
      alter table account drop constraint account_token_hash_key
      """,
  ).ignorable(),
]
