// The tables, and the rules about their rows that the database enforces at every commit.
import server/db
import server/db_rules
import server/idempotency_sql

pub type Migrations {}

// At startup the server runs any of these that it hasn't run before. To change a table, add a step
// at the end, and never edit one that has run.
pub Migrations is db.Schema {
  steps = [
    // Another app has another id, so neither starts on the other's database. Only change it if you
    // copy this project to begin a new app.
    db.app_id("0d47d8537eb3603c"),
    idempotency_sql.create_table,
    db.step(
      "create_account",
      """
        create table account (
          id bigserial primary key,
          name text not null,
          role text not null check (role in ('contractor', 'checker', 'manager')),
          token_hash bytea unique);
        insert into account (name, role) values ('admin', 'manager')
        """,
    ),
    db.step(
      "create_survey",
      """
        create table survey (
          id bigserial primary key,
          name text not null,
          opens_at timestamptz not null,
          closes_at timestamptz not null check (closes_at > opens_at),
          sample_percent int not null check (sample_percent between 1 and 100),
          min_sample int not null check (min_sample >= 2),
          reject_at int not null check (reject_at >= 1));
        create table quota (
          id bigserial primary key,
          survey_id bigint not null references survey,
          region text not null,
          household_type text not null,
          target int not null check (target >= 1),
          unique (survey_id, region, household_type),
          unique (survey_id, id))
        """,
    ),
    db.step(
      "create_contract",
      """
        create table contract (
          survey_id bigint not null references survey,
          contractor_id bigint not null references account,
          rate numeric(7, 2) not null check (rate > 0),
          primary key (survey_id, contractor_id));
        create index contract_by_contractor on contract (contractor_id, survey_id)
        """,
    ),
    db_rules.on_update("contract_is_final", "contract", "false"),
  ]
}
