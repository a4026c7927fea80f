# Notes

## Open questions
None.

## What must always hold
1. A bath is charged exactly the film last reported, or else booked, for each of its sessions, and never more than it's rated for.
2. Each session in a bath is quoted a longer development time than the one before it, or at least the same if the ledger had no film for that one when the quote was made. The first in a fresh bath gets the base time.
3. Nobody has the room while someone else does, or while a bath is being mixed.
4. If my bookings move, I get one email about that change. If they don't, I get none about it, even if my quote changed.
5. A replacement never loses my booking, changes its length, makes it earlier or lets a later one overtake it.
6. A session or a mixing period that has begun never changes, except that a report changes what a session is charged. No report or discard changes the times or the quote of anything that has begun.
7. Only I can cancel my booking, and making or canceling one costs me none of my others.
8. No other member is told that a booking is mine, not even a keeper.
9. There's a limit to how often one member can move my bookings, or have me emailed, in a day: no address makes over 200 bookings and reports in 24 hours, however often it leaves and joins.
10. The time in my "Your development time" email is the one that the ledger keeps for that session, and I get one for each session.
11. When the club lists its members, nobody else can make a booking.
12. On a ledger whose settings never changed, no new session is shorter than its development time.
13. No session begins in a bath after it was discarded, or ends after its bath expires.
14. Only a keeper can discard a bath or report on someone else's session.
15. A start that can't listen moves nobody's booking, and changes no stored setting.
16. No new quote is over a tenth longer than the whole seconds that its bath's charge gives.

## Other rules
- A bath's age decides only whether it has expired. Its quotes go by the film that it has developed.
- "Never decreases" means from each session to the next in a bath. If an earlier session is canceled, the later ones meet fresher developer, and their quotes drop to match.
- A quote is held only where the bath's charge would give a time that breaks rule 2. It's then one second longer than the quote before it, or the same if that session had no film.
- Where a held quote would break rule 16, or be too long for its session, that session gets a fresh bath, even though its film would fit. If a later report makes that bath needless before its mixing begins, it goes, and whoever it pushed stays put.
- A quote from before rule 16 stands until the next change to the ledger, and for good if its session begins first. A start isn't such a change, unless it changes the recipe.
- A session can be reported on until exactly 24 hours after it ends, and after that only while it's the latest to have begun. The next bath's mixing closes all of the old bath's sessions.
- A report has to fit beside every other session that has begun in its bath, earlier or later.
- A pushed booking stays put when its cause is canceled. The limit of 200 bookings and reports a day is what bounds such pushes. Discards don't count toward it, and are bounded by the time that each fresh bath takes to mix.
- A planned mixing period can't be booked over, even by a booking that would have moved it.
- The machine's clock decides what has begun. If it's set back by over a minute, or at all while the service is stopped, a session that had begun in that time can be moved, quoted or canceled again. It keeps its report. A discarded bath stays discarded, and the next change moves such a session out of it, unless the clock is now before that bath's mixing, which is then planned afresh.
- If the clock is set back to before a session that's too large for a capacity that has since been lowered, other bookings, cancellations, reports and discards get 503 until that session has begun again.
- A new ledger has an empty tank, so the first booking has a mixing period before it.
- A bath is mixed as late as it can be, just before the first session that needs it. If there's a long enough gap there, nobody moves.
- Sessions use the bath in the order of their times, and not the order that they were booked in. So a booking can change the quote, the bath and the start of those after it.
- A session isn't split between baths. What's left of the old one is thrown away.
- Until it's reported on, a session is charged for the film that was booked, whether or not its member comes. A session with no film still has the room.
- A report that repeats the last one is accepted, and counts toward the limit.
- A bath that has expired or been discarded stays on the board until the next one's mixing begins. Until then its sessions can be reported on like any others, and an expired one can be discarded.
- Someone who isn't a keeper gets 403 for a discard even if there's no such bath.
- A cancellation can put a replacement off to a point where there's no gap for it, and so can push other bookings.
- Two addresses that logging in takes for the same one share their 200 a day, even if their email goes to different domains.
- Old data has no count for an account that left before the upgrade, so its address starts from 0.
- A count is dropped once the clock says that it's a day old, and doesn't come back if the clock is then set back. What was made at a time that's now in the future isn't counted.
- A new booking that starts later than was asked counts as moved, so its member gets the email as well as the reply.
- If the relay takes an email and its answer is lost, the email is sent again, so there's a rare second copy.
- Emails about different changes can arrive out of order, so each says to go by the latest start.
- An email about a move is tried until the relay takes it, unless the member has left. If the relay refuses the address or the message, it's still tried until it's a week old, and then given up with a line in the log.
- The email with a development time is tried again within half a minute of each failure until its session ends, even if the relay refuses it. A member who has left doesn't get it.
- If the clock is set back and a session begins again, its member gets a second such email only if its start, bath or time has changed.
- A domain that the mailer can't put in ASCII, such as one with an emoji, matches an entry in `MEMBERS` or `KEEPERS` only if it's spelled the same, but for the case of ASCII letters.
- A stray comma in `MEMBERS` or `KEEPERS` is an entry that isn't an address, so the service won't start.
- A newer reset code doesn't end an older one, but using one ends all of that member's others.
- An account that isn't listed can still reset its password, since it needs that to cancel.
- A new recipe applies from the next bath to be mixed, and may push bookings. The service won't start with a capacity that's too small for a waiting booking.
