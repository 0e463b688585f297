import server/scenarios { anonymous }
import ../samples { chenin }
import ../scene { add_wine, log_in, refusal, with_server }

with scenarios

test "the manager enters a wine once" {
  with_server(() => {
    manager = log_in("manager")
    body = `{"name":"Rosé","keeps_hours":36,"vintages":[{"year":2026,"bottle_cost":64.5}]}`
    expect anonymous().post("/wines", body).status() == 401

    added = manager.post("/wines", body)
    expect added.status() == 201
    expect added.int_at("bottle_ml") == 750 and added.int_at("tasting_ml") == 60
    expect added.json_at("vintages") == `[{"year":2026,"bottle_cost":64.50}]`
    expect refusal(manager.post("/wines", body.replace("Rosé", " ROSÉ"))) == "409 duplicate"
  })
}

test "a wine that makes no sense is refused" {
  with_server(() => {
    manager = log_in("manager")
    mistakes = [
      ("Chenin Blanc", " "),
      (`"keeps_hours":48`, `"keeps_hours":0`),
      (`"tasting_ml":60`, `"tasting_ml":751`),
      ("2024", "2025"),
      ("80.00", "-1"),
      ("80.00", "80.001"),
    ]
    for (right, wrong) in mistakes {
      expect manager.post("/wines", json.encode(chenin).replace(right, wrong)).status() == 400
    }
  })
}

test "a change keeps the fields that it leaves out, and is checked as a new wine is" {
  with_server(() => {
    manager = log_in("manager")
    path = "/wines/{add_wine(manager, "Pinotage")}"
    _ = add_wine(manager, "Shiraz")

    changed = manager.patch(path, `{"keeps_hours":72}`)
    expect changed.int_at("keeps_hours") == 72 and changed.int_at("vintages.0.year") == 2025
    expect manager.patch(path, `{"bottle_ml":50}`).status() == 400
    expect refusal(manager.patch(path, `{"name":"shiraz"}`)) == "409 duplicate"
    expect manager.patch("/wines/unknown", "\{}").status() == 404
  })
}

test "wines are listed by name, a page at a time" {
  with_server(() => {
    manager = log_in("manager")
    for name in ["Shiraz", "Merlot", "Pinotage"] { _ = add_wine(manager, name) }

    first = manager.get("/wines?limit=2")
    expect first.text_at("items.0.name") == "Merlot" and first.int_at("items.size") == 2
    last = manager.get("/wines?limit=2&cursor={first.text_at("next")}")
    expect last.text_at("items.0.name") == "Shiraz" and last.json_at("next") == "null"
  })
}
