import server/scenarios { anonymous, as_user, kill, start }
import /src/scenes { add_person, admin, hire, log_in, try_login, with_server }

with scenarios

test "only an admin adds people, who can log in after a crash" {
  with_server(() => {
    body = `{"name":"bo","password":"a long password","duties":["clerk"]}`
    expect anonymous().post("/people", body).status() == 401
    expect hire("ann", ["engineer", "clerk", "manager"]).post("/people", body).status() == 403
    expect admin().post("/people", body).status() == 201
    expect admin().post("/people", body).status() == 409

    kill()
    start([])
    expect try_login("bo", "a long password").status() == 200
    expect try_login("bo", "another password").status() == 401
  })
}

test "a disabled person is shut out until they're enabled" {
  with_server(() => {
    id = add_person("ann", ["clerk"])
    ann = log_in("ann")
    expect admin().put("/people/{id}", `{"duties":[],"disabled":true}`).status() == 204
    expect ann.post("/logout", "").status() == 401
    expect try_login("ann", "ann password").status() == 403
    expect admin().get("/people").contains(`"name":"ann","duties":[],"disabled":true`)

    expect admin().put("/people/{id}", `{"duties":["manager"],"disabled":false}`).status() == 204
    expect log_in("ann").post("/logout", "").status() == 204
    expect admin().put("/people/nobody", `{"duties":[],"disabled":false}`).status() == 404
  })
}

test "people change their own password, and an admin replaces a forgotten one" {
  with_server(() => {
    id = add_person("ann", [])
    change = `{"password":"ann password","new_password":"her own words"}`
    ann = as_user("ann").with_login(log_in("ann").post("/password", change))
    expect try_login("ann", "ann password").status() == 401
    expect try_login("ann", "her own words").status() == 200

    reset = `{"password":"ann password"}`
    expect ann.put("/people/{id}/password", reset).status() == 403
    expect admin().put("/people/{id}/password", reset).status() == 204
    expect ann.post("/logout", "").status() == 401
    expect try_login("ann", "ann password").status() == 200
  })
}

test "a new admin can shut out the first one" {
  with_server(() => {
    first = admin()
    id = first.get("/people").text_at("people.0.id")
    start(["ADMIN_NAME=ida", "ADMIN_PASSWORD=ida password"])
    expect log_in("ida").put("/people/{id}", `{"duties":[],"disabled":true}`).status() == 204
    expect first.get("/people").status() == 401
    expect try_login("root", "root password").status() == 403
  })
}
