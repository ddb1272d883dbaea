// The bank's staff. Nobody signs up: an admin adds each member, with their duty.
import json { Json }
import unicode
import server/account
import server/http { Anyone, Created, NoLimit, Reply, Request, Response, SignedIn, Staff }
import server/members
import server/verbs { Verbs }
import ./state { database, Duty }

pub fn add_routes(edit router: http.Router<Text>) {
  router.read("GET /members", list)
  router.write("POST /logout", log_out)
  router.write("POST /members/:id/disable", disable)

  // These hash a password, so they get a longer time limit.
  router.with(members.slow, group => {
    group.write("POST /members", add)
    group.write("POST /login", log_in)
    group.write("POST /password", change_password)
  })
}

data NewMember is Json { name: Text, password: Text, duty: Duty }
data MemberResponse is Json { id: Text, name: Text, duty: Duty }

fn add(admin: Staff<Text>, request: Request, new: NewMember) -> Response {
  password = members.hash_password(new.password, database)
  database.write(request, admin, (state, tx) => {
    member = members.add_account(edit tx, new.name, password, database)
    state.duties.insert(member.id, new.duty)
    Created(MemberResponse { id: member.id, name: member.name, duty: new.duty }).respond()
  })
}

data ListedMember { id: Text, name: Text, duty: Duty, disabled: Bool }
data MembersResponse is Json { items: List<ListedMember> }

fn list(_: Staff<Text>, request: Request) -> MembersResponse {
  everyone = database.members().list().items
  database.read(request, state => {
    var items = List<ListedMember>()
    for member in everyone {
      duty = state.duties.get(member.id) else continue
      items.push(ListedMember { id: member.id, name: member.name, duty, disabled: member.disabled })
    }

    items.sort_by(it => unicode.fold_simple(it.name))
    MembersResponse { items }
  })
}

fn disable(admin: Staff<Text>, request: Request, id: Str) -> Response {
  database.write(request, admin, (_, tx) => {
    members.disable(edit tx, id, members.as_staff(admin), database)
    http.empty(204)
  })
}

// server/members limits the rate of logins itself.
fn log_in(_: Anyone<NoLimit>, request: Request) -> Response {
  members.log_in_by_name(request, database)
}

fn log_out(caller: SignedIn<Text>, request: Request) -> Response {
  members.log_out(request, caller, database)
}

data PasswordChange is Json { old_password: account.Password, new_password: account.Password }

fn change_password(caller: SignedIn<Text>, request: Request, change: PasswordChange) -> Response {
  PasswordChange { old_password, new_password } = change
  members.new_password(request, caller, old_password, new_password, database, (_, member) => {
    http.json_of(200, member)
  })
}
