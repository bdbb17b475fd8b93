// Signing up, logging in, and saying who may start audits. Accounts can't be deleted, since an
// audit's record names the people who took part.
import error
import server/http { Anyone, NoLimit, Request, Response, SignedIn, Staff }
import server/members
import server/verbs { Verbs }
import ./state { database }

const member_role = 0
const official_role = 1
pub const admin_role = 2

// A caller who may start an audit.
pub type Official = verbs.HasRole<Text, official_role>

pub fn add_routes(edit router: http.Router<Text>) {
  router.write("POST /logout", log_out)
  router.write("PUT /officials/:name", add_official)
  router.write("DELETE /officials/:name", remove_official)

  // These hash a password, so they get a longer time limit.
  router.with(members.slow, group => {
    group.write("POST /join", join)
    group.write("POST /login", log_in)
  })
}

// server/members limits the rate of these two itself.
fn join(_: Anyone<NoLimit>, request: Request) -> Response {
  members.sign_up_and_log_in(request, members.login_in(request, "name"), database, (_, member) => {
    // Anyone can type someone else's address, so `by_name` doesn't find one until it's confirmed.
    // This service sends no mail, so the account could never be given a role.
    if member.unconfirmed {
      fail error.bad_request("a name can't be an email address, or look like one", code: "bad_name")
    }

    member.to_member().to_response()
  })
}

fn log_in(_: Anyone<NoLimit>, request: Request) -> Response {
  members.log_in_by_name(request, database)
}

fn log_out(caller: SignedIn<Text>, request: Request) -> Response {
  members.log_out(request, caller, database)
}

fn add_official(admin: Staff<Text>, request: Request, name: Str) -> Response {
  set_role(admin, request, name, official_role)
}

// They keep the audits that they've started, which nobody else could finish.
fn remove_official(admin: Staff<Text>, request: Request, name: Str) -> Response {
  set_role(admin, request, name, member_role)
}

fn set_role(admin: Staff<Text>, request: Request, name: Str, role: Int) -> Response {
  database.write(request, admin, (_, tx) => {
    member = error.found(tx.members.by_name(name))
    members.set_role(edit tx, member.id, role, members.as_staff(admin), database)
    http.empty(204)
  })
}
