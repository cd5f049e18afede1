import keys
import server/scenarios { TestClient }
import ./scenes { Fieldwork, manager, quota_of, start_fieldwork, with_server, work_of }

with scenarios
with keys.Keys, KeyChecks = scenes.test_keys()

test "a contractor sees their own batches, and the office sees everyone's" {
  with_server(() => {
    work = start_fieldwork([quota_of("Otago", 2)])
    id = work.deliver(work.kea, work_of("a", 3))
    _ = work.deliver(work.tui, work_of("b", 1))

    listing = "/surveys/{work.survey}/batches"
    expect work.kea.client.get(listing).int_at("items.size") == 1
    expect work.checker.client.get(listing).int_at("items.size") == 2
    expect manager().get("{listing}?status=checking").int_at("items.size") == 2
    expect manager().get("{listing}?status=passed").int_at("items.size") == 0
    for path in ["/batches/{id}", "/batches/{id}/interviews"] {
      expect work.kea.client.get(path).status() == 200 and manager().get(path).status() == 200
      expect work.tui.client.get(path).status() == 404
    }
  })
}

test "the filter on status keeps just those batches, of the ones that the caller may see" {
  with_server(() => {
    work = start_fieldwork()
    [a, b, c] = ["a", "b", "c"].map(code => work.deliver(work.kea, work_of(code, 1)))
      else panic("there are three")
    d = work.deliver(work.tui, work_of("d", 1))
    work.record_rest(a, "verified")
    for batch in [b, d] { work.record_rest(batch, "failed") }

    for (status, batch) in [("passed", a), ("rejected", b), ("checking", c)] {
      expect ids_with_status(work, work.kea.client, status) == [batch]
    }

    for office in [manager(), work.checker.client] {
      expect ids_with_status(work, office, "rejected") == [b, d]
    }
  })
}

fn ids_with_status(work: Fieldwork, client: TestClient, status: Str) -> List<Int> {
  reply = client.get("/surveys/{work.survey}/batches?status={status}")
  List.filled_by(reply.int_at("items.size"), at => reply.int_at("items.{at}.id"))
}

test "a batch's interviews are listed with their standing, a page at a time" {
  with_server(() => {
    work = start_fieldwork([quota_of("Otago", 2)])
    id = work.deliver(work.kea, work_of("a", 3))
    first = work.kea.client.get("/batches/{id}/interviews?limit=2")
    expect first.int_at("items.size") == 2 and first.text_at("items.1.standing") == "placed"

    rest = work.kea.client.get("/batches/{id}/interviews?after={first.text_at("next")}")
    expect rest.text_at("items.0.reference") == "a3" and rest.text_at("items.0.region") == "Otago"
    expect rest.text_at("items.0.standing") == "surplus"
  })
}

test "contractors see how many places are open, whoever filled the rest" {
  with_server(() => {
    work = start_fieldwork([quota_of("Otago", 2), quota_of("Nelson", 4)])
    _ = work.deliver(work.kea, work_of("a", 3) + work_of("b", 1, "Nelson"))

    path = "/surveys/{work.survey}/quotas"
    seen = work.tui.client.get(path)
    expect seen.int_at("quotas.0.open") == 0
    expect seen.json_at("quotas.1")
      == `{"region":"Nelson","household_type":"single","target":4,"open":3}`
    expect scenes.add_person("weka", "contractor").client.get(path).status() == 404
  })
}
