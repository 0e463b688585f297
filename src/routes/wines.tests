import server/scenarios { anonymous }
import ../samples { chenin }
import ../scene { log_in, refusal, with_server }

with scenarios

test "the manager enters a wine once" {
  with_server(() => {
    manager = log_in("manager")
    body = `{"name":"Rosé","keeps_hours":36,"vintages":[{"year":2026,"bottle_cost":64.5}]}`
    expect anonymous().post("/wines", body).status() == 401

    added = manager.post("/wines", body)
    expect added.status() == 201
    expect added.int_at("bottle_ml") == 750 and added.int_at("tasting_ml") == 60
    expect added.json_at("vintages") == `[{"year":2026,"bottle_cost":64.50}]`
    expect refusal(manager.post("/wines", body.replace("Rosé", " ROSÉ"))) == "409 duplicate"
  })
}

test "a wine that makes no sense is refused" {
  with_server(() => {
    manager = log_in("manager")
    mistakes = [
      ("Chenin Blanc", " "),
      (`"keeps_hours":48`, `"keeps_hours":0`),
      (`"tasting_ml":60`, `"tasting_ml":751`),
      ("2024", "2025"),
      ("80.00", "-1"),
      ("80.00", "80.001"),
    ]
    for (right, wrong) in mistakes {
      expect manager.post("/wines", json.encode(chenin).replace(right, wrong)).status() == 400
    }
  })
}
