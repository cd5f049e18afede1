-- The service's tables as they are today, after all of database.stet's migrations. The rules about
-- their rows are in rules.stet, and the library keeps a few tables of its own.
--
-- The server never runs this file. To change a table, add a migration, and then bring this up to
-- date. A test in database.tests compares the two.

-- Account 1 is the first manager's, whose only token is the ADMIN_TOKEN setting.
create table account (
  id bigserial primary key,
  name text not null,
  role text not null check (role in ('contractor', 'checker', 'manager')),
  token_hash bytea,
  constraint admin_has_no_stored_token check (id <> 1 or token_hash is null)
);

-- With a plain unique index, ending a checker's token would wait for each of their results.
create unique index account_by_token on account (token_hash) where token_hash is not null;

create table survey (
  id bigserial primary key,
  name text not null,
  opens_at timestamptz not null,
  closes_at timestamptz not null check (closes_at > opens_at),
  sample_percent int not null check (sample_percent between 1 and 100),
  min_sample int not null check (min_sample >= 2),
  reject_at int not null check (reject_at >= 1),
  clear_after int not null default 30 check (clear_after between 1 and 5000)
);

create table quota (
  id bigserial primary key,
  survey_id bigint not null references survey,
  region text not null,
  household_type text not null,
  target int not null check (target >= 1),
  unique (survey_id, region, household_type),
  unique (survey_id, id)
);

create table contract (
  survey_id bigint not null references survey,
  contractor_id bigint not null references account,
  rate numeric(7, 2) not null check (rate > 0),
  primary key (survey_id, contractor_id)
);

create index contract_by_contractor on contract (contractor_id, survey_id);

-- The ids are in the order of first batches, and a code is as it was first spelled. An interviewer
-- is watched while they have interviews still to verify.
create table interviewer (
  id bigserial primary key,
  survey_id bigint not null,
  contractor_id bigint not null,
  code text not null,
  still_to_verify int not null default 0 check (still_to_verify between 0 and 5000),
  foreign key (survey_id, contractor_id) references contract,
  unique (survey_id, id, contractor_id)
);

create unique index interviewer_by_code
  on interviewer (lower(code collate "C"), survey_id, contractor_id);
create index watched_interviewers on interviewer (survey_id, contractor_id)
  where still_to_verify > 0;

-- `interviewer` is the code as this delivery spelled it. `was_watched` marks a batch whose
-- interviewer was watched at any time while it was being checked.
create table batch (
  id bigserial primary key,
  survey_id bigint not null,
  contractor_id bigint not null,
  interviewer text not null,
  size int not null check (size between 1 and 5000),
  status text not null default 'checking' check (status in ('checking', 'passed', 'rejected')),
  delivered_at timestamptz not null,
  interviewer_id bigint not null,
  was_watched boolean not null default false,
  foreign key (survey_id, contractor_id) references contract,
  foreign key (survey_id, interviewer_id, contractor_id)
    references interviewer (survey_id, id, contractor_id),
  unique (survey_id, id),
  unique (id, contractor_id)
);

create index batch_by_contract on batch (survey_id, contractor_id, id);
create index batch_by_interviewer on batch (interviewer_id);

-- The ids are in the order of delivery, which is what "earliest" means.
create table interview (
  id bigserial primary key,
  survey_id bigint not null,
  batch_id bigint not null,
  quota_id bigint not null,
  reference text not null,
  standing text not null check (standing in ('placed', 'surplus', 'rejected')),
  contractor_id bigint not null,
  foreign key (survey_id, batch_id) references batch (survey_id, id),
  foreign key (survey_id, quota_id) references quota (survey_id, id),
  foreign key (batch_id, contractor_id) references batch (id, contractor_id),
  unique (batch_id, id)
);

-- No index here begins with survey_id, or Postgres would read a whole new survey for each quota.
create unique index delivered_once
  on interview (lower(reference collate "C"), survey_id, contractor_id);
create index interview_by_quota on interview (quota_id, standing, id);

-- A batch's sample is its rows here.
create table spot_check (
  interview_id bigint primary key,
  batch_id bigint not null,
  survey_id bigint not null,
  state text not null default 'open'
    check (state in ('open', 'verified', 'failed', 'unreachable', 'withdrawn')),
  checker_id bigint references account,
  checked_at timestamptz,
  check ((state in ('verified', 'failed', 'unreachable')) = (checker_id is not null)),
  check ((checker_id is null) = (checked_at is null)),
  foreign key (batch_id, interview_id) references interview (batch_id, id),
  foreign key (survey_id, batch_id) references batch (survey_id, id)
);

create index spot_check_by_batch on spot_check (batch_id, interview_id);
create index open_checks on spot_check (interview_id) where state = 'open';

-- Postgres expects about ten rows for each of these values, whatever earlier surveys had.
alter table batch alter interviewer_id set (n_distinct = -0.1);
alter table interview
  alter quota_id set (n_distinct = -0.1), alter batch_id set (n_distinct = -0.1);
alter table spot_check alter batch_id set (n_distinct = -0.1);
