# Notes

## Open questions
- **Does developer age by the calendar too?** The spec only measures use, so a bath ages by the film that it has developed and never expires by date.
- **May one booking's quote go down?** "Never decreases" is read as: from each session to the next in a bath. If an earlier session is canceled, the later ones meet fresher developer, and their quotes drop to match. Keeping the old quote would overdevelop their film.
- **Who counts as a member?** The spec doesn't say, so anyone who can reach the service and confirm an email address may join.
- **Is a rare second copy of an email acceptable?** If the relay takes an email and its answer is lost, the service can't tell whether it went. It sends it again with the same Message-ID, since a member who is never told would miss their session.

## What must always hold
1. A bath is never charged more film than it's rated for.
2. Each session in a bath is quoted a longer development time than the one before it, and the first in a fresh bath gets the base time.
3. Nobody has the room while someone else does, or while a bath is being mixed.
4. If my bookings move, I get one email about that change. If they don't, I get none.
5. A replacement never loses my booking, shortens it, makes it earlier or lets a later one overtake it.
6. A session or a mixing period that has begun never changes.
7. Only I can cancel my booking, and making or canceling one costs me none of my others.
8. No other member is told that a booking is mine.
9. No member can move my bookings, or have me emailed, without limit.

## Other rules
- What has begun goes by the machine's clock. If that's set back by over a minute, a session that had begun in that time counts as waiting again, and can be moved or canceled. If it's too large for a capacity that has since been lowered, other bookings and cancellations get 503 until it has begun again.
- A new ledger has an empty tank, so the first booking has a mixing period before it.
- A bath is mixed as late as it can be, just before the first session that needs it. If there's a long enough gap there, nobody moves.
- Sessions use the bath in the order of their times, and not the order that they were booked in. So a booking can change the quote, the bath and the start of those after it.
- A session isn't split between baths. What's left of the old one is thrown away.
- A time that overlaps a planned mixing period is refused, even if the new booking would have moved that period.
- The member chooses how long their session is. It isn't lengthened when its development time grows.
- A session is charged for the film that was booked, whether or not its member comes.
- A booking that has been pushed stays there, even if a cancellation removes the cause. Its member has been told the new time.
- A cancellation can put a replacement off to a point where there's no gap for it, and so can push other bookings.
- When a member leaves, their waiting bookings are canceled. Their past sessions stay in the ledger, without their address.
- A new booking that starts later than was asked counts as moved, so its member gets the email as well as the reply.
- A change to a booking's development time or bath alone sends no email. The booking always shows its current quote.
- Emails about different changes can arrive out of order, so each says to go by the latest start.
- An email about a move is tried until the relay takes it, unless the member has left. If the relay refuses the address or the message, it's still tried until it's a week old, and then given up with a line in the log.
- A new recipe applies from the next bath to be mixed, and may push bookings. The service won't start with a capacity that's too small for a waiting booking.
- A forgotten password can't be reset yet.
