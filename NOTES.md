# Notes

## Open questions
None.

## What must always hold
1. A bath is charged exactly the film last reported, or else booked, for each of its sessions, and never more than it's rated for.
2. The first session in a bath is quoted the base time. Each later one is quoted longer than the one before it, or at least the same if the ledger had no film for that one when the quote was made. No new quote is over a tenth longer than the whole seconds that its bath's charge gives.
3. Nobody has the room while someone else does, or while a bath is being mixed.
4. If my bookings move, I get one email about that change. If they don't, I get none about it, even if my quote changed.
5. A replacement never loses my booking, changes its length, makes it earlier or lets a later one overtake it.
6. A session or a mixing period that has begun never changes, except that a report changes what a session is charged.
7. Only I can cancel my booking, and making or canceling one costs me none of my others.
8. No other member is told that a booking is mine, not even a keeper.
9. No address makes over 200 bookings and reports in 24 hours, however often it leaves and joins. That limits how often one member can move my bookings, or have me emailed.
10. The time in my "Your development time" email is the one that the ledger keeps for that session, and I get one for each session.
11. When the club lists its members, nobody else can make a booking.
12. On a ledger whose settings never changed, no new session is shorter than its development time.
13. No session begins in a bath after it was discarded, or ends after its bath expires.
14. Only a keeper can discard a bath or report on someone else's session.
15. A start that can't listen moves nobody's booking, and changes no stored setting.

## Other rules

### Baths and quotes
- Sessions use a bath in the order of their times, and not the order that they were booked in. So a booking can change the quote, the bath and the start of those after it. If it's canceled, their quotes drop to match, since "never decreases" means from each session to the next.
- A bath is mixed as late as it can be, just before the first session that needs it, and a new ledger's tank is empty. If there's a long enough gap there, nobody moves. A cancellation can put the mixing off to where there's none, and so can push other bookings.
- A planned mixing period can't be booked over, even by a booking that would have moved it.
- A session isn't split between baths. What's left of the old one is thrown away.
- A pushed booking stays put when the cause goes, as when a cancellation or a report makes a planned bath needless.
- A bath that has expired or been discarded stays on the board until the next one's mixing begins. Until then its sessions can be reported on, and an expired one can be discarded.
- A quote goes by the film that its bath has developed, and not by its age. It's held above that time only where rule 2 needs it, and by no more than that needs. If it would then be over the tenth, or too long for its session, the session gets a fresh bath, even though its film would fit.
- A new recipe applies from the next bath to be mixed, and may push bookings. The service won't start with a capacity that's too small for a waiting booking.

### Reports and the 200 a day
- Until it's reported on, a session is charged for the film that was booked, whether or not its member comes. A session with no film still has the room.
- A report that repeats the last one is accepted, and counts toward the 200. A discard neither counts nor is refused for it, since the time that a bath takes to mix bounds discards.
- Two addresses that logging in takes for the same one share their 200, even if their email goes to different domains.

### Emails
- A new booking that starts later than was asked counts as moved, so its member gets the email as well as the reply.
- Emails about different changes can arrive out of order, so each says to go by the latest start.
- An email about a move is tried until the relay takes it. If the relay refuses the address or the message, it's given up once it's a week old, with a line in the log. One with a development time is tried again within half a minute of each failure or refusal, until its session ends. A member who has left gets neither.

### Accounts and lists
- A stray comma in `MEMBERS` or `KEEPERS` is an entry that isn't an address, so the service won't start.
- A domain that the mailer can't put in ASCII, such as one with an emoji, matches an entry only if it's spelled the same, but for the case of ASCII letters.
- A newer reset code doesn't end an older one, but using one ends all of that member's others. An account that isn't listed can reset its password too, since it needs that to cancel.

### The clock
- The machine's clock decides what has begun and what's a day old. If it's set back by over a minute, or at all while the service is stopped:
  - A session that had begun in that time can be moved, quoted or canceled again. It keeps its report, and gets a second email with its development time only if its start, bath or time has changed.
  - If that session is too large for a capacity that has since been lowered, other bookings, cancellations, reports and discards get 503 until it has begun again.
  - A discarded bath stays discarded, and the next change moves such a session out of it, unless the clock is now before that bath's mixing, which is then planned afresh.
  - A count that was dropped as a day old doesn't come back, and what was made at a time that's now in the future isn't counted.

### Data from older builds
- A quote that's held by over a tenth stands until the next change to the ledger, and for good if its session begins first. A start is such a change only if it changes the recipe.
- An account that left before counts were kept by address has no count, so its address starts from 0.
