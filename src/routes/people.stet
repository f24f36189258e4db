// Logging in, and the admin's routes for people and their duties.
import error
import json { Json }
import server/account
import server/http { Anyone, Created, NoLimit, Reply, Request, Response, SignedIn, Staff }
import server/members
import server/verbs { Verbs }
import /src/state { database, Duty }

pub fn add_routes(edit router: http.Router<Text>) {
  router.write("POST /logout", end_session)
  router.read("GET /people", list)
  router.write("PUT /people/:id", set_access)

  // These hash a password, so they get a longer time limit.
  router.with(members.slow, group => {
    group.write("POST /login", start_session)
    group.write("POST /people", add)
    group.write("POST /password", change_password)
    group.write("PUT /people/:id/password", reset_password)
  })
}

// server/members limits the rate of logins itself.
fn start_session(_: Anyone<NoLimit>, request: Request) -> Response {
  members.log_in_by_name(request, database)
}

fn end_session(caller: SignedIn<Text>, request: Request) -> Response {
  members.log_out(request, caller, database)
}

// Takes `password` and `new_password`, and replies with a new session's token.
fn change_password(caller: SignedIn<Text>, request: Request) -> Response {
  (current, wanted) = (account.password_in(request), account.password_in(request, "new_password"))
  members.new_password(request, caller, current, wanted, database, (_, _) => http.json(200, "\{}"))
}

type Duties = List<Duty> where it.size <= Duty.all.size
data NewPerson is Json { name: Text, password: Text, duties: Duties }
data Person is Json { id: Text, name: Text, duties: List<Duty>, disabled: Bool = false }

fn add(admin: Staff<Text>, request: Request, new: NewPerson) -> Response {
  password = members.hash_password(new.password, database)
  database.write(request, admin, (state, tx) => {
    member = members.add_account(edit tx, new.name, password, database)
    state.duties.insert(member.id, new.duties)
    Created(Person { id: member.id, name: member.name, duties: new.duties }).respond()
  })
}

data People is Json { people: List<Person> }

fn list(_: Staff<Text>) -> People {
  state = database.state()
  people = database.members().list().items.map(member => {
    duties = state.duties.get(member.id) else []  // An admin starts with none.
    Person { id: member.id, name: member.name, duties, disabled: member.disabled }
  })

  People { people }
}

data Access is Json { duties: Duties, disabled: Bool }

// People are disabled and not removed, so that their entries keep a name.
fn set_access(admin: Staff<Text>, request: Request, id: Str, access: Access) -> Response {
  permission = members.as_staff(admin)
  database.write(request, admin, (state, tx) => {
    member = error.found(tx.members.get(id))
    state.duties.put(id, access.duties)
    if access.disabled and not member.disabled {
      members.disable(edit tx, id, permission, database)
    } else if member.disabled and not access.disabled {
      members.enable(edit tx, id, permission, database)
    }

    http.empty(204)
  })
}

data NewPassword is Json { password: Text }

// The service sends no mail, so this is the cure for a forgotten password.
fn reset_password(admin: Staff<Text>, request: Request, id: Str, new: NewPassword) -> Response {
  (password, permission) = (members.hash_password(new.password, database), members.as_staff(admin))
  database.write(request, admin, (_, tx) => {
    members.set_password(edit tx, id, password, permission, database)
    http.empty(204)
  })
}
