// A quota is a region and a household type, so neither alone earns a place.
import keys
import server/scenarios
import ./scenes {
  Fieldwork, batch_of, manager, quota_of, references, start_fieldwork, with_server, work_of,
}

with scenarios
with keys.Keys, KeyChecks = scenes.test_keys()

// Nelson has no quota for couples.
fn start_mixed_fieldwork() -> Fieldwork {
  start_fieldwork([quota_of("Otago", 1), quota_of("Otago", 2, "couple"), quota_of("Nelson", 3)])
}

fn open_places(work: Fieldwork) -> List<Int> {
  reply = work.kea.client.get("/surveys/{work.survey}/quotas")
  List.filled_by(reply.int_at("quotas.size"), at => reply.int_at("quotas.{at}.open"))
}

test "an interview never takes an open place of another household type" {
  with_server(() => {
    work = start_mixed_fieldwork()
    _ = work.deliver(work.kea, work_of("s", 2))
    expect references("surplus") == "s2" and open_places(work) == [0, 2, 3]

    id = work.deliver(work.kea, work_of("c", 1, "Otago", " COUPLE"))
    expect references("placed") == "s1 c1" and open_places(work) == [0, 1, 3]
    expect work.kea.client.get("/batches/{id}/interviews").text_at("items.0.household_type")
      == "couple"
    expect manager().get("/batches/{id}/sample").text_at("items.0.household_type") == "couple"

    for (region, household_type) in [("Nelson", "couple"), ("single", "Otago")] {
      reply = work.try_deliver(work.kea.client, work_of("x", 1, region, household_type))
      expect reply.text_at("code") == "no_such_quota"
    }
  })
}

test "a rejected interview's place passes over an earlier surplus one of another household type" {
  with_server(() => {
    work = start_mixed_fieldwork()
    _ = work.deliver(work.kea, work_of("c", 2, "Otago", "couple") + work_of("s", 2))
    _ = work.deliver(work.tui, work_of("d", 1, "Otago", "couple"))
    work.record_rest(batch_of("s"), "verified")
    work.record_rest(batch_of("c"), "failed")

    // d1 takes one of the two places. The other reopens, though s2 has passed and is waiting.
    expect references("placed") == "s1 d1" and references("surplus") == "s2"
    expect open_places(work) == [0, 1, 3]
    expect work.total_owed() == "40.00"

    progress = manager().get("/surveys/{work.survey}/progress?at_risk=true")
    expect progress.int_at("quotas.size") == 2
    expect progress.text_at("quotas.0.region") == "Otago"
    expect progress.text_at("quotas.0.household_type") == "couple"
  })
}
