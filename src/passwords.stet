// Replacing a forgotten password, by a code that's emailed to the member.
import error
import json { Json }
import unicode
import server/account
import server/http { Anyone, NoLimit, Request, Response }
import server/jobs
import server/members { Member }
import server/password_reset
import server/rules
import server/verbs { Verbs }
import ./accounts
import ./mailer
import ./state { database }

pub fn add_routes(edit router: http.Router<Text>) {
  router.write("POST /resets", request_reset)
  router.with(members.slow, group => group.write("POST /password", set_password))

  // Six can be sent in an hour. They all work, so a stranger can't end one by asking for another.
  router.background(() => {
    password_reset.send_codes(database, send_code, max_valid_codes: 6, goes_to_name: true)
  })
}

data ResetRequest is Json { email: Text }

fn request_reset(_: Anyone<NoLimit>, request: Request, form: ResetRequest) -> Response {
  // The library's own ten minutes end as soon as the code is used. A request that's too soon still
  // goes to it, for nobody, so that it's answered like one for an address with no account.
  is_too_soon = database.members().by_name(form.email) is some(member)
    and database.state().was_sent_reset_lately(member.id, Clock.now())
  email = if is_too_soon { "" } else { form.email }
  password_reset.request_code(request, email, database, max_hourly_per_ip: 600)  // as for /codes
  http.empty(202)
}

fn send_code(member: Member, code: Str) {
  to = mailer.address_of(member)
  database.change(rules.no_caller(), (state, tx) => state.note_reset_sent(member.id, tx.now))
  text = """
    If you didn't ask for a new password, you can ignore this email.

    To choose one, use this code within an hour: {code}
    """
  jobs.require_sent(mailer.try_send(to, "Reset your darkroom password", text))
}

// The password is text, since an `account.Password` can't be compared with the member's address.
data NewPassword is Json { code: Text, password: Text }

fn set_password(_: Anyone<NoLimit>, request: Request, form: NewPassword) -> Response {
  password = account.Password(form.password)
  password_reset.finish(request, form.code, password, database, respond: (_, member) => {
    // This is the one rule of joining that the library leaves out of a reset.
    error.check(
      folded(form.password) != folded(member.name),
      "the password can't be the name that you sign in with",
      code: "bad_password",
    )

    http.empty(204)
  }) catch error.Error { code: "bad_code", .. } {
    fail accounts.bad_code()  // The library's refusal has no message.
  }
}

// This is how joining compares a password with a name, and it isn't `roster.login_key`. That keeps
// a lookalike such as the Kelvin sign apart from a k, since they're different accounts. Here they
// have to match, or a reset would allow a password that joining refuses.
fn folded(text: Str) -> Text { unicode.fold_simple(unicode.nfc(unicode.trim(text))) }
