// The staff's accounts. Nobody signs up by themselves.
import error
import json { Json }
import server/account
import server/http { Anyone, Created, NoLimit, Reply, Request, Response }
import server/members
import server/verbs { Verbs }
import ./access { Admin, AnyStaff, Role }
import ./sensors
import ./state { database }

pub fn add_routes(edit router: http.Router<Text>) {
  router.write("POST /logout", log_out)
  router.read("GET /staff", list_staff)
  router.write("DELETE /staff/:id", disable)

  // Hashing a password takes a longer time limit.
  router.with(members.slow, group => {
    group.write("POST /login", log_in)
    group.write("POST /staff", add_person)
    group.write("PUT /me/password", change_password)
  })
}

// server/members limits the rate of guesses itself.
fn log_in(_: Anyone<NoLimit>, request: Request) -> Response {
  members.log_in_by_name(request, database)
}

fn log_out(caller: AnyStaff, request: Request) -> Response {
  members.log_out(request, caller, database)
}

data Person is Json { id: Text, name: Text, role: Role, is_disabled: Bool = false }
data People is Json { staff: List<Person> }

fn list_staff(_: AnyStaff) -> People {
  staff = database.members().list().items.map(member => {
    role = Role.all.first_where(role => role.rank == member.role)
      else panic("every account is made with a role")
    Person { id: member.id, name: member.name, role, is_disabled: member.disabled }
  })

  People { staff }
}

data NewPerson is Json { name: Text, password: Text, role: Role }

fn add_person(admin: Admin, request: Request, new: NewPerson) -> Response {
  password = members.hash_password(new.password, database)
  database.write(request, admin, (_, tx) => {
    member = members.add_account(edit tx, new.name, password, database)
    members.set_role(edit tx, member.id, new.role.rank, members.as_staff(admin), database)
    Created(Person { id: member.id, name: member.name, role: new.role }).respond()
  })
}

// The account is kept, since tables and plans say who made them.
fn disable(admin: Admin, request: Request, id: Str) -> Response {
  database.write(request, admin, (state, tx) => {
    // This way there's always an admin left.
    if id == tx.user_id {
      fail error.conflict("You can't disable yourself.", code: "is_you")
    }

    members.disable(edit tx, id, members.allowed_by_app(), database)
    sensors.end_keys_of_disabled(state, edit tx)
    http.empty(204)
  })
}

data PasswordChange is Json { old_password: account.Password, new_password: account.Password }

fn change_password(caller: AnyStaff, request: Request, change: PasswordChange) -> Response {
  members.new_password(
    request,
    caller,
    change.old_password,
    change.new_password,
    database,
    (_, member) => member.to_response(),
  )
}
