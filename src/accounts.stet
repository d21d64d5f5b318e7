// Logging in, and who belongs. Every member sees the whole list, so nobody joins by themselves.
//
// An account is never removed or renamed, since records and their history name it.
import error
import json { Json }
import server/account { Password }
import server/http { Anyone, Created, NoLimit, Reply, Request, Response, SignedIn, Staff }
import server/members { Member }
import server/saved_state { Tx }
import server/verbs { Verbs }
import ./calendar
import ./history { Stamp }
import ./state { admin_role, database }
import ./values { Person }

// Says who is making this change, and when.
pub fn stamp(tx: Tx) -> Stamp {
  member = tx.members.get(tx.user_id) else panic("whoever is signed in is a member")
  at = calendar.time_of_change(tx.now)
  Stamp { by: Person { name: member.name, id: tx.user_id }, at, day: calendar.day_of(at) }
}

pub fn add_routes(edit router: http.Router<Text>) {
  router.write("POST /logout", log_out)
  router.read("GET /members", list)
  router.write("PATCH /members/:id", change_access)

  // These hash a password, so they get a longer time limit.
  router.with(members.slow, group => {
    group.write("POST /login", log_in)
    group.write("POST /members", add)
    group.write("POST /me/password", change_password)
  })
}

// server/members limits the rate of logins itself.
fn log_in(_: Anyone<NoLimit>, request: Request) -> Response {
  members.log_in_by_name(request, database)
}

fn log_out(caller: SignedIn<Text>, request: Request) -> Response {
  members.log_out(request, caller, database)
}

data MemberResponse is Json { id: Text, name: Text, is_admin: Bool, is_disabled: Bool }
data MembersResponse is Json { members: List<MemberResponse> }

fn show_member(member: Member) -> MemberResponse {
  MemberResponse {
    id: member.id,
    name: member.name,
    is_admin: member.role >= admin_role,
    is_disabled: member.disabled,
  }
}

fn list(_: SignedIn<Text>) -> MembersResponse {
  MembersResponse { members: database.members().list().items.map(show_member) }
}

data NewMember is Json { name: Text, password: Text }

fn add(admin: Staff<Text>, request: Request, new: NewMember) -> Response {
  hash = members.hash_password(new.password, database)
  database.write(request, admin, (_, tx) => {
    member = members.add_account(edit tx, new.name, hash, database)
    Created(show_member(member.to_member())).respond()
  })
}

data Access is Json { is_admin: Bool?, is_disabled: Bool? }

fn change_access(admin: Staff<Text>, request: Request, id: Str, access: Access) -> Response {
  database.write(request, admin, (_, tx) => {
    _ = error.found(tx.members.get(id))

    // This is what keeps the last administrator from being locked out.
    if id == tx.user_id { fail error.forbidden("You can't change your own access.") }
    permission = members.allowed_by_app()
    if access.is_admin is some(is_admin) {
      members.set_role(edit tx, id, if is_admin { admin_role } else { 0 }, permission, database)
    }

    match access.is_disabled {
      some(true) => members.disable(edit tx, id, permission, database)
      some(false) => members.enable(edit tx, id, permission, database)
      none => {}
    }

    http.json_of(200, show_member(error.found(tx.members.get(id))))
  })
}

data Passwords is Json { old_password: Password, new_password: Password }

fn change_password(caller: SignedIn<Text>, request: Request, sent: Passwords) -> Response {
  members.new_password(
    request,
    caller,
    sent.old_password,
    sent.new_password,
    database,
    (_, member) => { member.to_response() },
  )
}
