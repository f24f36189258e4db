// Logging in, and the admin's routes for people and their duties.
import json { Json }
import server/http { Anyone, Created, NoLimit, Reply, Request, Response, Staff }
import server/members
import server/verbs { Verbs }
import /src/state { database, Duty }

pub fn add_routes(edit router: http.Router<Text>) {
  // These hash a password, so they get a longer time limit.
  router.with(members.slow, group => {
    group.write("POST /login", log_in)
    group.write("POST /people", add)
  })
}

// server/members limits the rate of logins itself.
fn log_in(_: Anyone<NoLimit>, request: Request) -> Response {
  members.log_in_by_name(request, database)
}

type Duties = List<Duty> where it.size <= Duty.all.size
data NewPerson is Json { name: Text, password: Text, duties: Duties }
data Person is Json { id: Text, name: Text, duties: List<Duty> }

fn add(admin: Staff<Text>, request: Request, new: NewPerson) -> Response {
  password = members.hash_password(new.password, database)
  database.write(request, admin, (state, tx) => {
    member = members.add_account(edit tx, new.name, password, database)
    state.duties.insert(member.id, new.duties)
    Created(Person { id: member.id, name: member.name, duties: new.duties }).respond()
  })
}
