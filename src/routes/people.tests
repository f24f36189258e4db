import server/scenarios { anonymous, as_user, checkpoint, kill, start }
import /src/scenes { add_person, admin, hire, log_in, try_login, with_server }

with scenarios

test "only an admin adds people, who can log in after a crash" {
  with_server(() => {
    body = `{"name":"bo","password":"a long password","duties":["clerk"]}`
    expect anonymous().post("/people", body).status() == 401
    expect hire("ann", ["engineer", "clerk", "manager"]).post("/people", body).status() == 403
    expect admin().post("/people", body).status() == 201
    expect admin().post("/people", body).status() == 409

    kill()
    start([])
    expect try_login("bo", "a long password").status() == 200
    expect try_login("bo", "another password").status() == 401
  })
}

test "a disabled person is shut out until they're enabled" {
  with_server(() => {
    id = add_person("ann", ["clerk"])
    ann = log_in("ann")
    expect admin().put("/people/{id}", `{"duties":[],"disabled":true}`).status() == 204
    expect ann.post("/logout", "").status() == 401
    expect try_login("ann", "ann password").status() == 403
    expect admin().get("/people").contains(`"name":"ann","duties":[],"disabled":true`)

    expect admin().put("/people/{id}", `{"duties":["manager"],"disabled":false}`).status() == 204
    expect log_in("ann").post("/logout", "").status() == 204
    expect admin().put("/people/nobody", `{"duties":[],"disabled":false}`).status() == 404
  })
}

test "people change their own password, and an admin replaces a forgotten one" {
  with_server(() => {
    id = add_person("ann", [])
    change = `{"password":"ann password","new_password":"her own words"}`
    ann = as_user("ann").with_login(log_in("ann").post("/password", change))
    expect try_login("ann", "ann password").status() == 401
    expect try_login("ann", "her own words").status() == 200

    reset = `{"password":"ann password"}`
    expect ann.put("/people/{id}/password", reset).status() == 403
    expect admin().put("/people/{id}/password", reset).status() == 204
    expect ann.post("/logout", "").status() == 401
    expect try_login("ann", "ann password").status() == 200
  })
}

test "a new admin can shut out the first one" {
  with_server(() => {
    first = admin()
    id = first.get("/people").text_at("people.0.id")
    start(["ADMIN_NAME=ida", "ADMIN_PASSWORD=ida password"])
    expect log_in("ida").put("/people/{id}", `{"duties":[],"disabled":true}`).status() == 204
    expect first.get("/people").status() == 401
    expect try_login("root", "root password").status() == 403
  })
}

test "an admin can shut out anyone but themselves and later admins" {
  by_rank: List<Text> = ["ann", "root", "jo", "ida"]
  (own_rank, other_rank, disables) = (each(1..4), each(0..4), each(true, false))
  with_server(() => {
    _ = add_person("ann", ["engineer", "clerk", "manager"])

    // Starting with a name that has been used changes nothing.
    for name in ["jo", "ida", "root"] {
      start(["ADMIN_NAME={name}", "ADMIN_PASSWORD={name} password"])
    }

    (caller, other_name) = (log_in(by_rank[own_rank]), by_rank[other_rank])
    login = try_login(other_name, "{other_name} password")
    (other, id) = (as_user(other_name).with_login(login), login.text_at("id"))
    reply = if disables {
      caller.put("/people/{id}", `{"duties":[],"disabled":true}`)
    } else {
      caller.put("/people/{id}/password", `{"password":"one they don't know"}`)
    }

    may = own_rank > other_rank
    expect (reply.status(), other.get("/sites").status())
      == if may { (204, 401) } else { (403, 200) }
    expect (try_login(other_name, "{other_name} password").status() == 200) == not may
  })
}

// Restarts the server with this admin's name, and returns whether it warns about that.
fn is_warned_of(name: Str, password: Str) -> Bool {
  since = checkpoint()
  start(["ADMIN_NAME={name}", "ADMIN_PASSWORD={password}"])
  since.was_logged("no working admin")
}

const disabled = `{"duties":[],"disabled":true}`

test "a restart only warns if the admin's name isn't a working admin's" {
  with_server(() => {
    _ = add_person("cal", ["clerk"])
    expect not is_warned_of("root", "root password")
    expect not is_warned_of("ida", "ida password")
    expect not is_warned_of("root", "root password")

    ids = ["root", "ida"].map(name => try_login(name, "{name} password").text_at("id"))
    expect admin().put("/people/{ids[1]}", disabled).status() == 403
    expect log_in("ida").put("/people/{ids[0]}", disabled).status() == 204
    expect is_warned_of("root", "root password")
    expect is_warned_of("cal", "cal password")
  })
}

// The member library treats a name that looks like an address apart from the others.
table Who | login: Str {
  root    | "root"
  ida     | "ida"
  ops     | "ops@mine.example"
  cal     | "cal"
}

type Step = restart(Who, in_capitals: Bool) | disable(by: Who, whom: Who)
type Steps = List<Step> where it.size <= 8

test "in any run of restarts, the warning is true, and nobody's password or rank changes" (
  steps: Steps,
) {
  set_time_limit(120s)
  with_server(() => {
    var ids = Map<Who, Text>(), admins: List<Who> = [:root], shut_out = Set<Who>()
    ids[:root] = try_login("root", "root password").text_at("id")
    ids[:cal] = add_person("cal", ["clerk"])
    for step in steps + Who.all.map(who => Step.restart(who, false)) {
      match step {
        :restart(who, in_capitals) if ids.has(who) => {
          name: Text = if in_capitals { " {who.login.upper_ascii()}" } else { who.login }
          expect is_warned_of(name, "another password")
            == (shut_out.has(who) or not admins.has(who))
          expect try_login(who.login, "{who.login} password").status()
            == if shut_out.has(who) { 403 } else { 200 }
        }
        :restart(who, _) => {
          expect not is_warned_of(who.login, "{who.login} password")
          ids[who] = try_login(who.login, "{who.login} password").text_at("id")
          admins.push(who)
        }
        :disable(by, whom) => {
          if not ids.has(by) or not ids.has(whom) or shut_out.has_any(Set.of([by, whom])) {
            continue
          }

          may = admins.find(by) is some(rank) and rank > (admins.find(whom) else -1)
          expect log_in(by.login).put("/people/{ids[whom]}", disabled).status()
            == if may { 204 } else { 403 }
          if may { shut_out.add(whom) }
        }
      }
    }
  })
}
