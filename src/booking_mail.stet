// Writes and sends the emails that tell a member of a move, or of their development time.
import error
import settings
import tzdata
import zone { Zone }
import server/http
import server/jobs { Queue }
import ./mailer
import ./notices { Move, MoveOutbox, Notice }
import ./quote_emails { QuoteEmail, QuoteOutbox }
import ./state { database, State }

// The darkroom's time zone, in which the emails give their times.
pub fn zone_from_settings() -> Zone {
  settings.parsed("TIME_ZONE", name => tzdata.load(name), "a time zone such as Europe/Berlin")
    else Zone.new_utc()
}

pub fn add_senders(edit router: http.Router<Text>) {
  // However long the relay is down, the member is still owed their email about a move.
  router.background(() => {
    options = jobs.Options { give_up: :not_ever }
    MoveOutbox {}.run_calls(database, :one_peer, send_move_email, options)
  })

  // Sessions begin on the minute. Their emails are only of use until they end, so the tries stay
  // close together.
  router.background(() => jobs.every(database, "announce quotes", 1m, State.announce_quote))
  router.background(() => {
    options = jobs.Options { waits: jobs.doubling(1s, 30s) }

    // allow(mass-assignment): only `announce_quote` writes these jobs.
    QuoteOutbox {}.run_calls(database, :exact, send_quote_email, options)
  })
}

fn send_move_email(job: jobs.Job<Notice>) {
  text = move_email_body(job.value.moves, settings.Given<Zone>.get())
  send(job, job.value.member_id, "Your darkroom booking has moved", text)
}

fn send_quote_email(job: jobs.Job<QuoteEmail>) {
  email = job.value

  // Only a clock that's set back lets the session change while its email waits.
  if email.end <= Clock.now() or database.state().quote_email_at(email.start) != some(email) {
    return
  }

  text = quote_email_body(email, settings.Given<Zone>.get())
  send(job, email.member_id, "Your development time", text)
}

// A relay that's at its sending limit may answer as it would for a bad address. A member's address
// has had mail from us before, so a refusal isn't final until the email is this old.
const refusal_grace = 7 * 24h

fn send<T>(job: jobs.Job<T>, member_id: Str, subject: Str, text: Str) {
  member = database.members().get(member_id) else return  // They have since left.
  verdict = mailer.try_send(mailer.address_of(member), subject, text, key: job.idempotency_key)

  if verdict is :give_up(refusal, _) and Clock.now() < job.added_at + refusal_grace {
    fail error.other("{refusal}")  // The queue tries this again, unlike the refusal itself.
  }

  jobs.require_sent(verdict)
}

pub fn move_email_body(moves: [Move], local: Zone) -> Text {
  paragraphs = moves.map(move => describe_move(move, local))
  """
    The developer has to be replaced, and the room is out of use while a fresh bath is mixed.

    {paragraphs.join("\n\n")}

    A booking only ever moves later. If you have several emails about one, go by the latest start.
    Its development time can still change, so check your booking before you begin.
    """
}

fn describe_move(move: Move, local: Zone) -> Text {
  """
    Your booking for {show(move.old_start, local)} has moved.
      Starts: {show(move.start, local)}
      Ends: {show(move.end, local)}
      Development time: {minutes_and_seconds(move.development_seconds)}
      Its bath is mixed from {show(move.mixing_start, local)} to {show(move.mixing_end, local)}.
    """
}

fn quote_email_body(email: QuoteEmail, local: Zone) -> Text {
  """
    Your session has begun, so its development time is now final.
      Starts: {show(email.start, local)}
      Bath: {email.bath}
      Development time: {minutes_and_seconds(email.development_seconds)}
    """
}

fn minutes_and_seconds(seconds: Int) -> Text { "{seconds / 60} min {seconds % 60} s" }

fn show(moment: Moment, local: Zone) -> Text { local.format("%a %-d %b %Y %H:%M %Z", moment) }
