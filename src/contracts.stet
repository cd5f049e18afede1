// A contract lets a contractor deliver to a survey, and fixes what each interview is paid.
import error
import json { Json }
import sql { Row }
import server/db { Tx }
import server/http { Created }
import server/verbs { Verbs }
import ./access { Identity, Manager, Role }
import ./surveys { Survey }

pub fn add_routes(edit router: http.Router<Identity>) {
  router.change("POST /surveys/:id/contracts", add_contract)
}

pub type Nzd = Decimal(2)
pub type Rate = Nzd where 0 < it <= 10_000

pub data Contract is Json, Row { contractor_id: Int, rate: Rate }

fn add_contract(manager: Manager, edit tx: Tx, id: Int, new: Contract) -> Created<Contract> {
  authority = access.confirm_authority(edit tx, manager)
  survey = error.found(tx.find<Survey>(access.all_surveys(manager), id))
  role = tx.one<Role>("select role from {access.accounts(manager)} where id = {new.contractor_id}")
  if role != :contractor {
    fail error.with_field(error.bad_request("isn't a contractor's account"), "contractor_id")
  }

  Created(
    tx.execute_one<Contract>("""
      insert into {authority.contracts()} (survey_id, contractor_id, rate)
      values ({survey.id}, {new.contractor_id}, {new.rate})
      on conflict (survey_id, contractor_id) do nothing returning *
      """)
      else fail error.conflict("that contractor already has a contract", code: "has_contract")
  )
}
