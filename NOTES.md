# Notes

## Open questions
None.

## What must always hold
1. A bath is never charged more film than it's rated for.
2. Each session in a bath is quoted a longer development time than the one before it, and the first in a fresh bath gets the base time.
3. Nobody has the room while someone else does, or while a bath is being mixed.
4. If my bookings move, I get one email about that change. If they don't, I get none about it, even if my quote changed.
5. A replacement never loses my booking, changes its length, makes it earlier or lets a later one overtake it.
6. A session or a mixing period that has begun never changes.
7. Only I can cancel my booking, and making or canceling one costs me none of my others.
8. No other member is told that a booking is mine.
9. There's a limit to how often one member can move my bookings, or have me emailed, in a day.
10. The time in my "Your development time" email is the one that the ledger keeps for that session, and I get one for each session.
11. When the club lists its members, nobody else can make a booking.
12. On a ledger whose settings never changed, no new session is shorter than its development time.

## Other rules
- A bath ages by the film that it has developed, and for now not by the calendar.
- "Never decreases" means from each session to the next in a bath. If an earlier session is canceled, the later ones meet fresher developer, and their quotes drop to match.
- A pushed booking stays put when its cause is canceled. The limit of 200 bookings a day is what bounds such pushes.
- A planned mixing period can't be booked over, even by a booking that would have moved it.
- The machine's clock decides what has begun. If it's set back by over a minute, or at all while the service is stopped, a session that had begun in that time can be moved or canceled again.
- If the clock is set back to before a session that's too large for a capacity that has since been lowered, other bookings and cancellations get 503 until that session has begun again.
- A new ledger has an empty tank, so the first booking has a mixing period before it.
- A bath is mixed as late as it can be, just before the first session that needs it. If there's a long enough gap there, nobody moves.
- Sessions use the bath in the order of their times, and not the order that they were booked in. So a booking can change the quote, the bath and the start of those after it.
- A session isn't split between baths. What's left of the old one is thrown away.
- A session is charged for the film that was booked, whether or not its member comes.
- A cancellation can put a replacement off to a point where there's no gap for it, and so can push other bookings.
- When a member leaves, their waiting bookings are canceled. Their past sessions stay in the ledger, without their address.
- A new booking that starts later than was asked counts as moved, so its member gets the email as well as the reply.
- If the relay takes an email and its answer is lost, the email is sent again, so there's a rare second copy.
- Emails about different changes can arrive out of order, so each says to go by the latest start.
- An email about a move is tried until the relay takes it, unless the member has left. If the relay refuses the address or the message, it's still tried until it's a week old, and then given up with a line in the log.
- The email with a development time is tried again within half a minute of each failure until its session ends, even if the relay refuses it. A member who has left doesn't get it.
- If the clock is set back and a session begins again, its member gets a second such email only if its start, bath or time has changed.
- A stray comma in `MEMBERS` is an entry that isn't an address, so the service won't start.
- A newer reset code doesn't end an older one, but using one ends all of that member's others. If the relay refuses its email, the member has to ask again.
- An account that isn't listed can still reset its password, since it needs that to cancel.
- A new recipe applies from the next bath to be mixed, and may push bookings. The service won't start with a capacity that's too small for a waiting booking.
