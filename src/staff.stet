// The admin's routes: who the librarians and patrons are, and which keys the script may use.
import error
import json { Json }
import settings
import server/account
import server/api_keys
import server/http { Request, Response, Staff }
import server/members
import server/saved_state { Tx }
import server/verbs { HasRole, Verbs }
import ./roles { admin_role, librarian_role, patron_role }
import ./state { database }

// The caller of the routes for keys. `change_member` says why the other two can't take this.
type Admin = HasRole<Text, admin_role>

// This run's ADMIN_EMAIL, which may be unset, or be the address of someone who isn't an admin.
pub type NamedAdmin { email: Text? }

pub fn named_admin_from_settings() -> NamedAdmin {
  NamedAdmin { email: settings.text("ADMIN_EMAIL").map(address => copy Str(address)) }
}

// The keys belong to this team and not to a person, so the script outlasts whoever set it up.
const cataloguers = "cataloguers"

pub fn add_routes(edit router: http.Router<Text>) {
  router.write("PUT /librarians", set_librarian)
  router.write("DELETE /patrons", remove_patron)
  router.read("GET /keys", list_keys)
  router.write("DELETE /keys/:id", revoke_key)
  router.with(members.slow, group => group.write("POST /keys", create_key))
}

data Appointment is Json { email: Text, is_librarian: Bool }

fn set_librarian(caller: Staff<Text>, request: Request, wanted: Appointment) -> Response {
  role = if wanted.is_librarian { librarian_role } else { patron_role }
  change_member(caller, request, wanted.email, (tx, id, permission) => {
    members.set_role(edit tx, id, role, permission, database)
  })
}

data OnePatron is http.Query { email: Text }

// Their rows go a moment later, by `State.remove_member`, as when they leave by themselves.
fn remove_patron(caller: Staff<Text>, request: Request, wanted: OnePatron) -> Response {
  change_member(caller, request, wanted.email, (tx, id, permission) => {
    members.remove_account(edit tx, id, permission, database)
  })
}

// Makes a change to the member with this address, if the caller is an admin.
//
// The caller is a `Staff` and not an `Admin` for two reasons. `members.as_staff` needs one. And an
// `Admin` is checked before the request is read, so a librarian's bad request would get 403 where
// it gets 400.
fn change_member(
  caller: Staff<Text>,
  request: Request,
  email: Str,
  change: fn(edit Tx, Str, members.Permission) fails error.Error,
) -> Response {
  if caller.role < admin_role { fail error.forbidden() }
  named = settings.Given<NamedAdmin>.get()
  database.write(request, caller, (_, tx) => {
    member = error.found(tx.members.by_name(email))

    // Staff's own permission covers only lower roles, so a request about an admin gets 403. But the
    // admin whom the settings name may change any other.
    is_named = named.email is some(address) and tx.members.by_name(address)?.id == caller.id
    permission = if is_named and member.id != caller.id {
      members.allowed_by_app()
    } else {
      members.as_staff(caller)
    }

    change(edit tx, member.id, permission)
    http.empty(204)
  })
}

// It takes the password, so that a stolen session can't make a key.
data NewKey is Json { label: Text, password: account.Password }

fn create_key(admin: Admin, request: Request, new: NewKey) -> Response {
  api_keys.create(
    request,
    admin.caller,
    new.password,
    new.label,
    database,
    password_grace: 0s,
    (_, _, key) => http.json_of(201, key),
    rights: :team(cataloguers),
  )
}

data KeyList is Json { keys: List<api_keys.Key> }

fn list_keys(_: Admin) -> KeyList {
  KeyList { keys: api_keys.list(database.members(), :team(cataloguers)) }
}

fn revoke_key(admin: Admin, request: Request, id: Str) -> Response {
  database.write(request, admin.caller, (_, tx) => {
    api_keys.revoke(edit tx, :team(cataloguers), id)
    http.empty(204)
  })
}
