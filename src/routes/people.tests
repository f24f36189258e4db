import server/scenarios { anonymous, kill, start }
import /src/scenes { admin, hire, try_login, with_server }

with scenarios

test "only an admin adds people, who can log in after a crash" {
  with_server(() => {
    body = `{"name":"bo","password":"a long password","duties":["clerk"]}`
    expect anonymous().post("/people", body).status() == 401
    expect hire("ann", ["engineer", "clerk", "manager"]).post("/people", body).status() == 403
    expect admin().post("/people", body).status() == 201
    expect admin().post("/people", body).status() == 409

    kill()
    start([])
    expect try_login("bo", "a long password").status() == 200
    expect try_login("bo", "another password").status() == 401
  })
}
