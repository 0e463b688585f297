import server/scenarios { anonymous, start }
import ../scene {
  add_rep, add_restaurant, book_visit, created, credentials, log_in, refusal, set_areas,
  with_server, with_winery,
}

with scenarios

test "only the manager adds a representative" {
  with_server(() => {
    manager = log_in("manager")
    ann = add_rep(manager, "ann")
    expect ann.get("/wines").status() == 200
    expect ann.post("/reps", credentials("bo")).status() == 403
    expect refusal(manager.post("/reps", credentials("ann"))) == "409 taken"

    first = manager.get("/reps?limit=1")
    second = manager.get("/reps?cursor={first.text_at("next")}")
    expect [first.text_at("items.0.name"), second.text_at("items.0.name")].sorted()
      == ["ann", "manager"]
  })
}

test "a disabled representative is shut out until they're enabled" {
  with_server(() => {
    manager = log_in("manager")
    ann = add_rep(manager, "ann")

    expect manager.post("/reps/{ann.id}/disable", "").status() == 204
    expect ann.get("/wines").status() == 401
    expect anonymous().post("/login", credentials("ann")).status() == 403

    expect manager.post("/reps/{ann.id}/enable", "").status() == 204
    expect log_in("ann").get("/wines").status() == 200
  })
}

test "the manager resets a password, and its owner changes it" {
  with_server(() => {
    manager = log_in("manager")
    id = add_rep(manager, "ann").id
    expect manager.put("/reps/{id}/password", `{"password":"for one day"}`).status() == 204
    expect anonymous().post("/login", credentials("ann")).status() == 401

    ann = anonymous()
      .with_login(anonymous().post("/login", `{"name":"ann","password":"for one day"}`))
    change = `{"old_password":"for one day","password":"ann password"}`
    expect ann.put("/me/password", change.replace("one day", "a guess")).status() == 403
    expect ann.put("/me/password", change).status() == 200
    expect log_in("ann").get("/wines").status() == 200
  })
}

test "logging out ends one session, and changing a password ends them all" {
  with_winery(w => {
    (first, second, third) = (w.ann, log_in("ann"), log_in("ann"))
    expect first.post("/logout", "").status() == 204
    expect [first, second, third].map(ann => ann.get("/calls").status()) == [401, 200, 200]

    changed = second.put("/me/password", `{"old_password":"ann password","password":"a new one"}`)
    expect [second, third].map(ann => ann.get("/calls").status()) == [401, 401]
    expect anonymous().with_login(changed).get("/calls").status() == 200
  })
}

test "the manager gives a representative up to 50 areas that aren't blank" {
  with_server(() => {
    manager = log_in("manager")
    ann = manager.post("/reps", credentials("ann"))
    id = created(ann)
    expect ann.json_at("areas") == "[]"

    expect set_areas(manager, id, List.filled_by(50, i => "Area {i}")).int_at("areas.size") == 50
    changed = set_areas(manager, id, ["Paarl ", "Franschhoek"])
    expect changed.text_at("name") == "ann"
      and changed.json_at("areas") == `["Paarl ","Franschhoek"]`

    expect set_areas(manager, id, List.filled_by(51, i => "Area {i}")).status() == 400
    for bad in ["", " ", "a".repeat(201)] {
      expect set_areas(manager, id, ["Paarl", bad]).status() == 400
    }

    expect manager.put("/reps/{id}/areas", `{}`).status() == 400
    expect set_areas(manager, "nobody", ["Paarl"]).status() == 404

    reps = manager.get("/reps")
    expect [0, 1]
        .map(i => "{reps.text_at("items.{i}.name")} {reps.json_at("items.{i}.areas")}")
        .sorted()
      == [`ann ["Paarl ","Franschhoek"]`, "manager []"]
  })
}

fn restart_as(name: Str) {
  start(["MANAGER_NAME={name}", "MANAGER_PASSWORD={name} password"])
}

test "a new manager can shut out the one who left, but not the other way around" {
  with_server(() => {
    first = log_in("manager")
    restart_as("second")
    second = log_in("second")
    for manager in [first, second] {
      expect refusal(manager.post("/reps/{second.id}/disable", "")) == "403 outranked"
    }

    expect second.post("/reps/{first.id}/disable", "").status() == 204
    expect first.get("/summary").status() == 401
    expect refusal(anonymous().post("/login", credentials("manager"))) == "403 shut_out"
    restart_as("manager")
    expect refusal(anonymous().post("/login", credentials("manager"))) == "403 shut_out"

    restart_as("third")
    third = log_in("third")
    expect third.put("/reps/{second.id}/password", `{"password":"for one day"}`).status() == 204
    expect third.post("/reps/{second.id}/disable", "").status() == 204
  })
}

test "disabling an earlier manager cancels their visits, as for a representative" {
  with_winery(w => {
    visit = book_visit(w.manager, add_restaurant(w.manager, "Oak", [w.rose]))
    restart_as("second")
    second = log_in("second")
    expect second.post("/reps/{w.manager.id}/disable", "").status() == 204
    expect second.get(visit).text_at("status") == "canceled"
  })
}

// Ann is a representative. The others are managers once the server has been started with their
// name.
type Account = ann | manager | second | third | fourth

type Action = disable | enable | reset_password
type Event = restart(Account) | act(by: Account, action: Action, on: Account)

test "a manager has power over just those before them, through any restarts" (events: [Event; 40]) {
  set_time_limit(5m)
  with_winery(_ => {
    var ranks: List<Account> = [:ann, :manager], disabled = Set<Account>()
    var ids = Map.of(ranks, person => (person, log_in(person.name).id))
    for event in events {
      match event {
        :restart(person) => {
          restart_as(person.name)
          if not ranks.has(person) {
            ranks.push(person)
            ids[person] = log_in(person.name).id
          }
        }
        :act(by, action, on) => {
          (some(rank), some(other_rank)) = (ranks.find(by), ranks.find(on)) else continue
          if disabled.has(by) {
            expect refusal(anonymous().post("/login", credentials(by.name))) == "403 shut_out"
            continue
          }

          (client, path) = (log_in(by.name), "/reps/{ids[on]}")
          reply = if action is :reset_password {
            client.put(
              "{path}/password",
              json.object().put("password", "{on.name} password").finish(),
            )
          } else {
            client.post("{path}/{action.name}", "")
          }

          if rank > other_rank {
            expect reply.status() == 204
            if action is :disable { disabled.add(on) }
            if action is :enable { disabled.retain(person => person != on) }
          } else {
            expect refusal(reply) == if by is :ann { "403 forbidden" } else { "403 outranked" }
          }
        }
      }
    }
  })
}
