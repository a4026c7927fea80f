// Signing up, logging in and leaving. A member is named by their email address, and has to show
// that it's theirs, so that news of a moved booking reaches them and not a stranger.
import error
import json { Json }
import settings
import smtp
import server/account
import server/email_codes
import server/http { Anyone, NoLimit, Request, Response, SignedIn }
import server/jobs
import server/members
import server/verbs { Verbs }
import ./mailer
import ./roster { Roster }
import ./state { database, State }

pub const options = members.Options { names: :confirmed_emails }

pub fn add_routes(edit router: http.Router<Text>) {
  router.write("POST /codes", request_code)
  router.write("POST /logout", log_out)

  // These hash a password, so they get a longer time limit.
  router.with(members.slow, group => {
    group.write("POST /join", join)
    group.write("POST /login", log_in)
    group.write("DELETE /me", leave)
  })

  router.background(() => email_codes.send_codes(database, send_code))

  // allow(slow-guard): `remove_member` requires that the change is the leaver's, and that they're
  // gone, which the library doesn't claim. Checking it takes one comparison of ids and one lookup.
  members.on_removed(edit router, database, State.remove_member)
  router.background(() => jobs.when_due(database, State.count_expiries, State.forget_count))
}

data CodeRequest is Json { email: Text }

// The library limits the rate of the three public routes itself.
fn request_code(_: Anyone<NoLimit>, request: Request, form: CodeRequest) -> Response {
  email_codes.request(request, form.email, database)
  http.empty(202)
}

fn send_code(to: smtp.Address, code: Str) {
  // This is decided here so that the request's answer doesn't show who is listed.
  if not settings.Given<Roster>.get().lists(to.as_str()) { return }

  text = "To join the darkroom, use this code within an hour: {code}"
  jobs.require_sent(mailer.try_send(to, "Your darkroom code", text))
}

data Join is Json { email: Text, password: account.Password, code: Text }

fn join(_: Anyone<NoLimit>, request: Request, form: Join) -> Response {
  // This comes first, so that only an address's owner can learn whether it has an account or
  // is listed.
  if not email_codes.is_valid(form.email, form.code, database) { fail bad_code() }
  if not settings.Given<Roster>.get().lists(form.email) { fail roster.not_listed() }

  login = members.Login(form.email, form.password)
  members.sign_up_and_log_in(request, login, database, (draft, member) => {
    email_codes.confirm(edit draft.tx, member.owner(), form.code, database)
    http.json_of(201, MemberView { email: member.name })
  })
}

pub fn bad_code() -> error.Error {
  error.forbidden("that code is wrong or has expired", code: "bad_code")
}

// The library adds the session's token to this.
data MemberView is Json { email: Text }

data LogIn is Json { email: Text, password: account.Password }

fn log_in(_: Anyone<NoLimit>, request: Request, form: LogIn) -> Response {
  members.log_in(request, members.Login(form.email, form.password), database, (_, member) => {
    http.json_of(200, MemberView { email: member.name })
  })
}

fn log_out(caller: SignedIn<Text>, request: Request) -> Response {
  members.log_out(request, caller, database)
}

// Ten minutes after logging in, a member has to send their password to do this.
fn leave(caller: SignedIn<Text>, request: Request) -> Response {
  password = account.password_if_sent(request)
  members.delete_account(request, caller, password, database, password_grace: 10m)
}
