// Logging in, and the admin's routes for the people who work on the viaduct. Nobody joins by
// themselves, and an account is disabled and never removed, since approvals name it.
import json { Json }
import server/account { Password }
import server/http { Anyone, Created, NoLimit, Reply, Request, Response, SignedIn, Staff }
import server/members
import server/verbs { Verbs }
import ./access { Role }
import ./state { database }

pub fn add_routes(edit router: http.Router<Text>) {
  router.write("POST /logout", log_out)
  router.read("GET /people", list_people)
  router.write("DELETE /people/:id", disable_person)

  // These hash a password, so they get a longer time limit.
  router.with(members.slow, group => {
    group.write("POST /login", log_in)
    group.write("PUT /me/password", change_password)
    group.write("POST /people", add_person)
  })
}

// server/members limits the rate of these itself.
fn log_in(_: Anyone<NoLimit>, request: Request) -> Response {
  members.log_in_by_name(request, database)
}

fn log_out(caller: SignedIn<Text>, request: Request) -> Response {
  members.log_out(request, caller, database)
}

data Person is Json { id: Text, name: Text, role: Role, disabled: Bool = false }
data People is Json { people: List<Person> }

fn person(member: members.Member) -> Person {
  role = access.role_of(member.role)
  Person { id: member.id, name: member.name, role, disabled: member.disabled }
}

data PasswordChange is Json { old_password: Password, new_password: Password }

fn change_password(caller: SignedIn<Text>, request: Request, change: PasswordChange) -> Response {
  members.new_password(
    request,
    caller,
    change.old_password,
    change.new_password,
    database,
    (_, member) => http.json_of(200, person(member)),
  )
}

fn list_people(_: Staff<Text>) -> People {
  People { people: database.members().list().items.map(person) }
}

// An admin can't disable another admin, so only the operator may add one.
type TeamRole = Role where it is not :admin, "can't be admin"
data NewPerson is Json { name: Text, password: Text, role: TeamRole }

fn add_person(admin: Staff<Text>, request: Request, new: NewPerson) -> Response {
  password = members.hash_password(new.password, database)
  database.write(request, admin, (_, tx) => {
    member = members.add_account(edit tx, new.name, password, database)
    members.set_role(edit tx, member.id, new.role.rank, members.as_staff(admin), database)
    Created(Person { id: member.id, name: member.name, role: new.role }).respond()
  })
}

fn disable_person(admin: Staff<Text>, request: Request, id: Str) -> Response {
  database.write(request, admin, (_, tx) => {
    members.disable(edit tx, id, members.as_staff(admin), database)
    http.empty(204)
  })
}
