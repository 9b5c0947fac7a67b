// The admin's routes: who the librarians and patrons are, and which keys the script may use.
import error
import json { Json }
import settings
import server/account
import server/api_keys
import server/http { Request, Response, Staff }
import server/members { Member, Members }
import server/verbs { HasRole, Verbs }
import ./state { database }

const patron_role = 0
pub const librarian_role = 1
pub const admin_role = 2

type Admin = HasRole<Text, admin_role>

// This run's ADMIN_EMAIL, which may be unset, or be the address of someone who isn't an admin.
pub type NamedAdmin { email: Text? }

pub fn named_admin_from_settings() -> NamedAdmin {
  NamedAdmin { email: settings.text("ADMIN_EMAIL").map(address => copy Str(address)) }
}

// The keys belong to this team and not to a person, so the script outlasts whoever set it up.
const cataloguers = "cataloguers"

pub fn add_routes(edit router: http.Router<Text>) {
  router.write("PUT /librarians", set_librarian)
  router.write("DELETE /patrons", remove_patron)
  router.read("GET /keys", list_keys)
  router.write("DELETE /keys/:id", revoke_key)
  router.with(members.slow, group => group.write("POST /keys", create_key))
}

data Appointment is Json { email: Text, is_librarian: Bool }

fn set_librarian(caller: Staff<Text>, request: Request, wanted: Appointment) -> Response {
  if caller.role < admin_role { fail error.forbidden() }
  named = settings.Given<NamedAdmin>.get()
  database.write(request, caller, (_, tx) => {
    member = error.found(tx.members.by_name(wanted.email))
    role = if wanted.is_librarian { librarian_role } else { patron_role }
    permission = permission_over(member, caller, named, tx.members)
    members.set_role(edit tx, member.id, role, permission, database)
    http.empty(204)
  })
}

data OnePatron is http.Query { email: Text }

// Their rows go a moment later, by `State.remove_member`, as when they leave by themselves.
fn remove_patron(caller: Staff<Text>, request: Request, wanted: OnePatron) -> Response {
  if caller.role < admin_role { fail error.forbidden() }
  named = settings.Given<NamedAdmin>.get()
  database.write(request, caller, (_, tx) => {
    member = error.found(tx.members.by_name(wanted.email))
    permission = permission_over(member, caller, named, tx.members)
    members.remove_account(edit tx, member.id, permission, database)
    http.empty(204)
  })
}

// Staff's own permission covers only lower roles, so a request about an admin gets 403. But the
// admin whose address is `named` in the settings may change any other.
fn permission_over(
  member: Member,
  caller: Staff<Text>,
  named: NamedAdmin,
  everyone: Members,
) -> members.Permission {
  is_named = named.email is some(address) and everyone.by_name(address)?.id == caller.id
  if is_named and caller.role >= admin_role and member.id != caller.id {
    members.allowed_by_app()
  } else {
    members.as_staff(caller)
  }
}

// It takes the password, so that a stolen session can't make a key.
data NewKey is Json { label: Text, password: account.Password }

fn create_key(admin: Admin, request: Request, new: NewKey) -> Response {
  api_keys.create(
    request,
    admin.caller,
    new.password,
    new.label,
    database,
    password_grace: 0s,
    (_, _, key) => http.json_of(201, key),
    rights: :team(cataloguers),
  )
}

data KeyList is Json { keys: List<api_keys.Key> }

fn list_keys(_: Admin) -> KeyList {
  KeyList { keys: api_keys.list(database.members(), :team(cataloguers)) }
}

fn revoke_key(admin: Admin, request: Request, id: Str) -> Response {
  database.write(request, admin.caller, (_, tx) => {
    api_keys.revoke(edit tx, :team(cataloguers), id)
    http.empty(204)
  })
}
