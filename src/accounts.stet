// Joining, logging in and leaving. A member's name is their email address, which they confirm as
// they join, so that nobody can have a stranger mailed about books.
import error
import json { Json }
import smtp
import server/account
import server/email_codes
import server/http { Anyone, NoLimit, Request, Response, SignedIn }
import server/jobs
import server/members
import server/password_reset
import server/saved_state
import server/verbs { Verbs }
import ./postbox { Postbox }
import ./state { database, State }

// The library limits the rate of each public route here.
pub fn add_routes(edit router: http.Router<Text>, postbox: Postbox) {
  from postbox

  router.write("POST /join/code", request_join_code)
  router.write("POST /password/code", request_reset_code)
  router.write("POST /logout", log_out)

  // These hash a password, so they get a longer time limit.
  router.with(members.slow, group => {
    group.write("POST /join", join)
    group.write("POST /login", log_in)
    group.write("POST /password", reset_password)
    group.write("DELETE /me", leave)
  })

  members.on_removed(edit router, database, State.remove_member)
  router.background(() => {
    email_codes.send_codes(database, (address, code) => mail_join_code(postbox, address, code))
  })

  router.background(() => {
    password_reset.mail_codes(
      postbox.sender.as_str(),
      database,
      code => "To choose a new password, use this code: {code}",
    )
  })
}

data CodeRequest is Json { email: Text }

fn request_join_code(_: Anyone<NoLimit>, request: Request, wanted: CodeRequest) -> Response {
  email_codes.request(request, wanted.email, database)
  http.empty(202)
}

fn mail_join_code(postbox: Postbox, address: smtp.Address, code: Str) {
  letter = postbox.letter(address, "Confirm your address", "To join, use this code: {code}")
  jobs.require_sent(postbox.try_send(letter, secret: code))
}

data Joining is Json { email: Text, password: account.Password, code: Text }

fn join(_: Anyone<NoLimit>, request: Request, joining: Joining) -> Response {
  // This comes first, so that only an address's owner can learn whether it has an account.
  if not email_codes.is_valid(joining.email, joining.code, database) {
    fail error.forbidden(code: "bad_code")
  }

  login = members.Login(joining.email, joining.password)
  members.sign_up_and_log_in(request, login, database, (saved_state.Draft { tx, .. }, member) => {
    email_codes.confirm(edit tx, member.owner(), joining.code, database)
    http.json(201, json.object().put("id", member.id).finish())
  })
}

fn log_in(_: Anyone<NoLimit>, request: Request) -> Response {
  login = members.login_in(request, "email")
  members.log_in(request, login, database, (_, member) => member.to_response())
}

fn log_out(caller: SignedIn<Text>, request: Request) -> Response {
  members.log_out(request, caller, database)
}

fn request_reset_code(_: Anyone<NoLimit>, request: Request, wanted: CodeRequest) -> Response {
  password_reset.request_code(request, wanted.email, database)
  http.empty(202)
}

data Reset is Json { code: Text, password: account.Password }

fn reset_password(_: Anyone<NoLimit>, request: Request, reset: Reset) -> Response {
  password_reset.finish(request, reset.code, reset.password, database, (_, _) => http.empty(204))
}

// Ten minutes after logging in, a member has to send their password to do this.
fn leave(caller: SignedIn<Text>, request: Request) -> Response {
  password = account.password_if_sent(request)
  members.delete_account(request, caller, password, database, password_grace: 600s)
}
