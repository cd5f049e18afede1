// Who is calling, and which rows they may reach. A statement takes each table from one of these
// functions, so a handler can't forget a rule.

import error
import json { Json }
import keys
import sql { Row }
import server/auth
import server/db { Tx }
import server/http { SignedIn, Staff }
import server/row_ids
import server/tables
import server/verbs

// ## Callers

// In order of rank, since the library knows a role by its number.
pub type Role = contractor | checker | manager
pub Role is Json
pub Role is Row

// An account, and the token that it signed in with. The admin's isn't stored, so it has no hash.
pub type Identity { account_id: Int, token_hash: [u8; 32]? }

// main makes `manager` the library's staff role.
pub type Manager = Staff<Identity>

// Anyone who's signed in.
pub check User { pub readonly id: Int, pub readonly role: Role }

pub User is verbs.Caller<Identity> {
  checks = []
  fn admit(take by: SignedIn<Identity>, _given: (), edit _tx: verbs.NoDatabase) -> User {
    user_of(by)
  }
}

pub check Contractor { pub readonly user: User }

pub Contractor is verbs.Caller<Identity> {
  checks = ["contractor"]
  fn admit(take by: SignedIn<Identity>, _given: (), edit _tx: verbs.NoDatabase) -> Contractor {
    Contractor.of(by)
  }
}

pub fn Contractor.of(caller: SignedIn<Identity>) -> Contractor {
  Contractor { user: user_in_role(caller, :contractor) }
}

pub check Checker { pub readonly user: User }

pub Checker is verbs.Caller<Identity> {
  checks = ["checker"]
  fn admit(take by: SignedIn<Identity>, _given: (), edit _tx: verbs.NoDatabase) -> Checker {
    claim if succeeds { result.user.role == :checker }

    Checker { user: user_in_role(by, :checker) }
  }
}

pub check ManagerOrContractor { pub readonly user: User }

pub ManagerOrContractor is verbs.Caller<Identity> {
  checks = ["manager or contractor"]
  fn admit(
    take by: SignedIn<Identity>,
    _given: (),
    edit _tx: verbs.NoDatabase,
  ) -> ManagerOrContractor {
    user = user_of(by)
    if user.role == :checker {
      fail error.forbidden("only a manager or a contractor may do that")
    }

    ManagerOrContractor { user }
  }
}

pub fn manager_as_user(manager: Manager) -> User { user_of(http.caller_of_staff(manager)) }

fn user_in_role(caller: SignedIn<Identity>, role: Role) -> User {
  user = user_of(caller)
  if user.role != role { fail error.forbidden("only a {role} may do that") }
  user
}

fn user_of(caller: SignedIn<Identity>) -> User {
  User { id: caller.id.account_id, role: Role.all[caller.role] }
}

// Managers and checkers work for the statistics office, and see every contractor's work.
pub fn User.is_office(self) -> Bool {
  match @role {
    :manager | :checker => true
    :contractor => false
  }
}

// The first migration adds this account, which is a manager's.
pub const admin_id = 1

data TokenOwner is Row { id: Int, role: Role }

// The admin's token is a setting. Every other is stored, as its hash.
pub fn sign_in(request: http.SignInRequest, admin_token: keys.Key) -> auth.SignIn<Identity> {
  proof = auth.verify_key("ADMIN_TOKEN", request.bearer(), admin_token) catch e {
    return auth.key_unavailable(e)
  }

  if proof is not none {
    admin = Identity { account_id: admin_id, token_hash: none }
    return auth.by_proof_lookup_with_id(proof, _ => :found(admin, Int(Role.manager)), account_of)
  }

  auth.by_hash_with_id(request.bearer(), find_owner, account_of)
}

fn find_owner(hash: [u8; 32]) -> auth.LookupResult<Identity> {
  owner = Accounts.whole().find_by_token<TokenOwner>("token_hash", hash) else return :unknown
  :found(Identity { account_id: owner.id, token_hash: hash }, Int(owner.role))
}

// Idempotency keys go by this, so a retry under a new token still gets its first reply.
fn account_of(identity: Identity) -> Text { "{identity.account_id}" }

// ## Accounts

pub type Accounts {}

Accounts is tables.Shared {
  name = "account"
  fixed = ["role"]
}

pub Accounts is row_ids.Table {
  Key = Int
  fn column() -> row_ids.Column { Accounts.whole().ids_in("id") }
}

pub fn accounts(_: Manager) -> sql.Rows<Accounts> { Accounts.rows().read_only() }

// ## Surveys

pub type Surveys {}
Surveys is tables.Shared { name = "survey" }

pub Surveys is row_ids.Table {
  Key = Int
  fn column() -> row_ids.Column { Surveys.whole().ids_in("id") }
}

pub type Quotas {}

Quotas is tables.Shared {
  name = "quota"
  fixed = ["survey_id", "target"]
}

pub fn all_surveys(_: Manager) -> sql.Writable<Surveys, sql.Everyone> { Surveys.rows() }

pub fn all_quotas(_: Manager) -> sql.Writable<Quotas, sql.Everyone> { Quotas.rows() }

pub fn surveys(user: User) -> sql.Rows<Surveys> { surveys_seen_by(user).read_only() }

// A contractor sees only the surveys that they have a contract for.
fn surveys_seen_by(user: User) -> sql.Writable<Surveys, sql.Everyone> {
  rows = Surveys.rows()
  if user.is_office() { return rows }
  rows.where("exists (select 1 from {contracts(user)} own where own.survey_id = survey.id)")
}

pub fn quotas(user: User) -> sql.Rows<Quotas> {
  Quotas.rows()
    .read_only()
    .where("exists (select 1 from {surveys(user)} seen where seen.id = quota.survey_id)")
}

// ## Contracts

pub type Contracts {}
Contracts is tables.Shared { name = "contract" }

// Only managers see rates that aren't their own.
pub fn contracts(user: User) -> sql.Rows<Contracts> {
  rows = Contracts.rows().read_only()
  if user.role == :manager { rows } else { rows.where("contractor_id = {user.id}") }
}

// ## Changing accounts, tokens and contracts
// A manager's token may be ended after their request has signed in. So these changes take turns,
// and each looks the token up again once its turn has come. Their rows can only be changed through
// an Authority.

pub check Authority {}

// Fails with 401 if the manager's token has been ended or replaced. Otherwise it can't be until the
// commit. Call this from the handler: a caller's `admit` would hold the lock while a repeat waits
// for its idempotency key.
pub fn confirm_authority(edit tx: Tx, manager: Manager) -> Authority {
  // Unlike a row's lock, an advisory one is granted in order, so no later request gets ahead.
  _ = tx.one<Int>("select 1 from pg_advisory_xact_lock(hashtextextended('authority', 0))")

  if manager.id.token_hash is some(hash) {
    owner = tx.one<Int>("select id from {Accounts.rows()} where token_hash = {hash}")
    if owner is none { fail error.new(401, "sign in to do this") }
  }

  Authority {}
}

pub fn Authority.accounts(self) -> sql.Writable<Accounts, sql.Everyone> { Accounts.rows() }

pub fn Authority.contracts(self) -> sql.Writable<Contracts, sql.Everyone> { Contracts.rows() }

// ## Interviewers

pub type Interviewers {}

Interviewers is tables.Shared {
  name = "interviewer"
  fixed = ["survey_id", "contractor_id", "code"]
}

// A row has its interviewer's watch, which is only for a manager to see or filter by.
pub fn interviewers(user: User) -> sql.Rows<Interviewers> {
  rows = Interviewers.rows().read_only()
  if user.role == :manager { rows } else { rows.where("contractor_id = {user.id}") }
}

// ## Batches and their interviews

pub type Batches {}

Batches is tables.Shared {
  name = "batch"
  fixed = ["survey_id", "contractor_id", "interviewer_id", "size"]
}

pub Batches is row_ids.Table {
  Key = Int
  fn column() -> row_ids.Column { Batches.whole().ids_in("id") }
}

pub type Interviews {}

Interviews is tables.Shared {
  name = "interview"
  fixed = ["batch_id", "contractor_id", "quota_id", "reference"]
}

pub fn batches(user: User) -> sql.Rows<Batches> {
  rows = Batches.rows().read_only()
  if user.is_office() { rows } else { rows.where("contractor_id = {user.id}") }
}

pub fn interviews(user: User) -> sql.Rows<Interviews> {
  rows = Interviews.rows().read_only()
  if user.is_office() { return rows }
  rows.where("exists (select 1 from {batches(user)} own where own.id = interview.batch_id)")
}

pub data OpenQuota is Json, Row { region: Text, household_type: Text, target: Int, open: Int }

// Everyone who works on a survey may know how many places are open, though not who holds the rest.
pub fn open_quotas(edit tx: Tx, user: User, survey_id: Int) -> List<OpenQuota> {
  tx.all<OpenQuota>("""
    select q.region, q.household_type, q.target, q.target - (
      select count(*) from {Interviews.rows()} held
      where held.quota_id = q.id and held.standing = 'placed') as open
    from {quotas(user)} q where q.survey_id = {survey_id} order by q.id
    """)
}

// ## Samples

pub type Checks {}

Checks is tables.Shared {
  name = "spot_check"
  fixed = ["interview_id", "batch_id", "survey_id"]
}

// A contractor sees a check only once it's been made, and its batch has been decided.
pub fn checks(user: User) -> sql.Rows<Checks> {
  rows = Checks.rows().read_only()
  if user.is_office() { return rows }
  rows.where("""
    state in ('verified', 'failed', 'unreachable') and exists (
      select 1 from {batches(user)} own
      where own.id = spot_check.batch_id and own.status <> 'checking')
    """)
}

// ## Changing a survey's fieldwork
// A survey's deliveries and checks take turns, by locking its row until they commit. So what one of
// them has read stays true while it runs, and interviews get their ids in the order of delivery.
// The rows that they change can only be reached through a Turn. Those include every contractor's,
// so they aren't for replies.

pub check Turn { pub readonly survey_id: Int }

// Fails with 404 if the user can't see the survey.
pub fn take_turn(edit tx: Tx, user: User, survey_id: Int) -> Turn {
  visible = surveys_seen_by(user)
  locked = tx.one<Int>("select id from {visible} where id = {survey_id} for no key update")
  Turn { survey_id: error.found(locked) }
}

pub fn Turn.quotas(self) -> sql.Rows<Quotas> {
  Quotas.rows().where("survey_id = {@survey_id}").read_only()
}

pub fn Turn.interviewers(self) -> sql.Writable<Interviewers, sql.Everyone> {
  Interviewers.rows().where("survey_id = {@survey_id}")
}

pub fn Turn.batches(self) -> sql.Writable<Batches, sql.Everyone> {
  Batches.rows().where("survey_id = {@survey_id}")
}

pub fn Turn.interviews(self) -> sql.Writable<Interviews, sql.Everyone> {
  Interviews.rows().where("survey_id = {@survey_id}")
}

pub fn Turn.checks(self) -> sql.Writable<Checks, sql.Everyone> {
  Checks.rows().where("survey_id = {@survey_id}")
}
