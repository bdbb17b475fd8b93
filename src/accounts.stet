// Signing up, logging in, changing a password, and saying who may start audits. Accounts can't be
// deleted, since an audit's record names the people who took part.
import error
import unicode
import server/account
import server/http { Anyone, NoLimit, Request, Response, SignedIn, Staff }
import server/members
import server/saved_state { Tx }
import server/verbs { Verbs }
import ./limits
import ./state { database }

const member_role = 0
const official_role = 1
pub const admin_role = 2

// A caller who may start an audit.
pub type Official = verbs.HasRole<Text, official_role>

pub fn add_writes(edit router: http.Router<Text>) {
  router.write("POST /logout", log_out)
  router.write("PUT /officials/:name", add_official)
  router.write("DELETE /officials/:name", remove_official)
  router.with(limits.password_write, group => {
    group.write("POST /join", join)
    group.write("POST /login", log_in)
    group.write("POST /password", change_password)
  })
}

// server/members limits the rate of these two itself.
fn join(_: Anyone<NoLimit>, request: Request) -> Response {
  members.sign_up_and_log_in(request, members.login_in(request, "name"), database, (_, member) => {
    // Anyone can type someone else's address, so `by_name` doesn't find one until it's confirmed.
    // This service sends no mail, so the account could never be given a role.
    if member.unconfirmed {
      fail error.bad_request("a name can't be an email address, or look like one", code: "bad_name")
    }

    member.to_member().to_response()
  })
}

fn log_in(_: Anyone<NoLimit>, request: Request) -> Response {
  members.log_in_by_name(request, database)
}

fn log_out(caller: SignedIn<Text>, request: Request) -> Response {
  members.log_out(request, caller, database)
}

// This ends all of the caller's sessions, and adds a new one's token to the reply.
fn change_password(caller: SignedIn<Text>, request: Request) -> Response {
  current = account.password_in(request)
  wanted = account.password_in(request, "new_password")
  check_differs_from_name(caller, request)
  members.new_password(
    request,
    caller,
    current,
    wanted,
    database,
    (_, member) => member.to_response(),
  )
}

// server/members makes this check as someone joins, but not as they change their password.
fn check_differs_from_name(caller: SignedIn<Text>, request: Request) {
  member = database.members().get(caller.id) else panic("accounts can't be deleted")

  // A Password can't be compared. As text it's refused only for a NUL, which no name has.
  wanted = account.text_in(request, "new_password") catch _ { return }
  error.check(
    folded(wanted) != folded(member.name),
    "the password can't be the name that you sign in with",
    code: "bad_password",
  )
}

// This is how joining compares the two, which isn't quite by `unicode.name_key`.
fn folded(text: Str) -> Text {
  simple = unicode.fold_simple(unicode.nfc(unicode.trim(text)))
  simple.replace("İ", "i").replace("ı", "i").replace("ß", "ss")
}

fn add_official(admin: Staff<Text>, request: Request, name: Str) -> Response {
  set_role(admin, request, name, official_role)
}

// They keep the audits that they've started, which nobody else could finish.
fn remove_official(admin: Staff<Text>, request: Request, name: Str) -> Response {
  set_role(admin, request, name, member_role)
}

fn set_role(admin: Staff<Text>, request: Request, name: Str, role: Int) -> Response {
  database.write(request, admin, (_, tx) => {
    member = error.found(tx.members.by_name(name))
    members.set_role(edit tx, member.id, role, members.as_staff(admin), database)
    http.empty(204)
  })
}

// Adds the admin whom the environment names, unless that name is taken. This is how a stolen admin
// is replaced, so the same change takes away every other role, which the thief may have given.
pub fn add_admin() {
  members.add_admin_from_env_with(
    "ADMIN_NAME",
    "ADMIN_PASSWORD",
    database,
    admin_role,
    (draft, admin) => demote_all_but(edit draft.tx, admin.id),
  )
}

fn demote_all_but(edit tx: Tx, admin_id: Str) {
  for member in tx.members.list().items {
    if member.id == admin_id or member.role == member_role { continue }
    members.set_role(edit tx, member.id, member_role, members.allowed_by_app(), database)
  }
}
