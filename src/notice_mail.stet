// Writes and sends the email that tells a member that their bookings have moved.
import error
import settings
import smtp
import tzdata
import zone { Zone }
import server/http
import server/jobs { Queue }
import ./mailer
import ./notices { Move, Notice, Outbox }
import ./state { database }

// The darkroom's time zone, in which the emails give their times.
pub fn zone_from_settings() -> Zone {
  settings.parsed("TIME_ZONE", name => tzdata.load(name), "a time zone such as Europe/Berlin")
    else Zone.new_utc()
}

pub fn add_sender(edit router: http.Router<Text>) {
  // However long the relay is down, the member is still owed their email.
  router.background(() => {
    Outbox {}.run_calls(database, :one_peer, send, jobs.Options { give_up: :not_ever })
  })
}

// A relay that's at its sending limit may answer as it would for a bad address. A member's address
// has had mail from us before, so a refusal isn't final until the email is this old.
const refusal_grace = 7 * 24h

fn send(job: jobs.Job<Notice>) {
  member = database.members().get(job.value.member_id) else return  // They have since left.
  to = smtp.Address.parse_international(member.name)
    else fail jobs.give_up(error.other("the member's name isn't an email address"))
  text = body(job.value.moves, settings.Given<Zone>.get())
  verdict = mailer.try_send(to, "Your darkroom booking has moved", text, key: job.idempotency_key)

  if verdict is :give_up(refusal, _) and Clock.now() < job.added_at + refusal_grace {
    fail error.other("{refusal}")  // The queue tries this again, unlike the refusal itself.
  }

  jobs.require_sent(verdict)
}

pub fn body(moves: [Move], local: Zone) -> Text {
  paragraphs = moves.map(move => describe(move, local))
  """
    The developer has to be replaced, and the room is out of use while a fresh bath is mixed.

    {paragraphs.join("\n\n")}

    A booking only ever moves later. If you have several emails about one, go by the latest start.
    Its development time can still change, so check your booking before you begin.
    """
}

fn describe(move: Move, local: Zone) -> Text {
  """
    Your booking for {show(move.old_start, local)} has moved.
      Starts: {show(move.start, local)}
      Ends: {show(move.end, local)}
      Development time: {move.development_seconds / 60} min {move.development_seconds % 60} s
      Its bath is mixed from {show(move.mixing_start, local)} to {show(move.mixing_end, local)}.
    """
}

fn show(moment: Moment, local: Zone) -> Text { local.format("%a %-d %b %Y %H:%M %Z", moment) }
