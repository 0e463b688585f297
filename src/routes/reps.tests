import server/scenarios { anonymous }
import ../scene { add_rep, created, credentials, log_in, refusal, with_server }

with scenarios

test "only the manager adds a representative" {
  with_server(() => {
    manager = log_in("manager")
    ann = add_rep(manager, "ann")
    expect ann.get("/wines").status() == 200
    expect ann.post("/reps", credentials("bo")).status() == 403
    expect refusal(manager.post("/reps", credentials("ann"))) == "409 taken"

    first = manager.get("/reps?limit=1")
    second = manager.get("/reps?cursor={first.text_at("next")}")
    expect [first.text_at("items.0.name"), second.text_at("items.0.name")].sorted()
      == ["ann", "manager"]
  })
}

test "a disabled representative is shut out until they're enabled" {
  with_server(() => {
    manager = log_in("manager")
    id = created(manager.post("/reps", credentials("ann")))
    ann = log_in("ann")

    expect manager.post("/reps/{id}/disable", "").status() == 204
    expect ann.get("/wines").status() == 401
    expect anonymous().post("/login", credentials("ann")).status() == 403

    expect manager.post("/reps/{id}/enable", "").status() == 204
    expect log_in("ann").get("/wines").status() == 200
  })
}

test "the manager resets a password, and its owner changes it" {
  with_server(() => {
    manager = log_in("manager")
    id = created(manager.post("/reps", credentials("ann")))
    expect manager.put("/reps/{id}/password", `{"password":"for one day"}`).status() == 204
    expect anonymous().post("/login", credentials("ann")).status() == 401

    ann = anonymous()
      .with_login(anonymous().post("/login", `{"name":"ann","password":"for one day"}`))
    change = `{"old_password":"for one day","password":"ann password"}`
    expect ann.put("/me/password", change.replace("one day", "a guess")).status() == 403
    expect ann.put("/me/password", change).status() == 200
    expect log_in("ann").get("/wines").status() == 200
  })
}
