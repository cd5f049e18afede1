// What each contractor is owed for a survey. It's worked out from the interviews each time, so
// there's no running total to go wrong.
import error
import json { Json }
import sql { Row }
import server/db { Tx }
import server/http
import server/verbs { Verbs }
import ./access { Identity, User }
import ./batches { Status }
import ./contracts { Contract, Nzd }
import ./places { Standing }
import ./surveys

pub fn add_routes(edit router: http.Router<Identity>) {
  router.query("GET /surveys/:id/payables", show_payables)
}

// How many of one contractor's interviews have this standing, in batches with this status.
data Group is Row { contractor_id: Int, status: Status, standing: Standing, interviews: Size }

data Payable is Json { contractor_id: Int, rate: Nzd, interviews: Int, amount: Nzd }
data Payables is Json { currency: Literal = "NZD", total: Nzd, contractors: List<Payable> }

fn payable(contract: Contract, groups: [Group]) -> Payable {
  // A contractor is paid their own rate for each of their own interviews that holds a place and
  // whose batch has passed, and for nothing else.
  claim result.contractor_id == contract.contractor_id and result.rate == contract.rate
  claim result.interviews == groups.sum(group => {
    is_own = group.contractor_id == contract.contractor_id
    if is_own and group.status == :passed and group.standing == :placed {
      group.interviews
    } else {
      0
    }
  })

  claim result.amount.units == contract.rate.units * result.interviews

  // Until one of their batches passes, they're owed nothing.
  claim if groups.all(
    group => group.contractor_id != contract.contractor_id or group.status != :passed
  ) {
    result.amount == 0
  }

  var interviews = 0
  for group in groups {
    if group.contractor_id != contract.contractor_id { continue }
    if batches.is_payable(group.status, group.standing) { interviews += group.interviews }
  }

  rate: Nzd = contract.rate
  Payable { contractor_id: contract.contractor_id, rate, interviews, amount: rate * interviews }
}

fn add_up(contracts: [Contract], groups: [Group]) -> Payables {
  // Each contract has one line, and the total has nothing else in it.
  claim result.contractors.size == contracts.size
  claim every at, contract in contracts { result.contractors[at] == payable(contract, groups) }
  claim result.total.units == result.contractors.sum(line => line.amount.units)

  lines = contracts.map(contract => payable(contract, groups))
  Payables { total: lines.sum(line => line.amount), contractors: lines }
}

// A manager gets a line for every contract, and a contractor for their own.
fn show_payables(user: User, edit tx: Tx, id: Int) -> Payables {
  // The reply is worked out from exactly the rows that were read.
  claim if succeeds {
    last Tx.all<Contract> returned terms
      and last Tx.all<Group> returned counts
      and result == add_up(terms, counts)
  }

  if user.role == :checker { fail error.forbidden("a checker can't see payments") }

  survey = surveys.find(edit tx, user, id)
  contracts = tx.all<Contract>(
    "select * from {access.contracts(user)} where survey_id = {survey.id} order by contractor_id"
  )

  // This counts batch by batch. With a plain join, Postgres compares every interview with every
  // batch until its statistics have caught up with a new survey.
  groups = tx.all<Group>("""
    select b.contractor_id, b.status, counted.standing, sum(counted.interviews)::bigint as interviews
    from {access.batches(user)} b, lateral (
      select i.standing, count(*) as interviews from {access.interviews(user)} i
      where i.batch_id = b.id group by i.standing
    ) counted
    where b.survey_id = {survey.id}
    group by b.contractor_id, b.status, counted.standing
    """)

  add_up(contracts, groups)
}
