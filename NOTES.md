# Notes

## Open questions
None.

## What must always hold
1. A bath is charged exactly the film last reported, or else booked, for each of its sessions, and never more than it's rated for.
2. The first session in a bath is quoted the base time. Each later one is quoted longer than the one before it, or at least the same if the ledger had no film for that one when the quote was made. No new quote is over a tenth longer than the whole seconds that its bath's charge gives.
3. Nobody has the room while someone else does, or while a bath is being mixed.
4. If my bookings move, I get one email about that change. If they don't, I get none about it, even if my quote changed.
5. A replacement never loses my booking, changes its length, makes it earlier or lets a later one overtake it.
6. A session or a mixing period that has begun never changes, except that a report changes what a session is charged.
7. Only I can cancel my booking, and making or canceling one costs me none of my others.
8. No other member is told that a booking is mine, not even a keeper.
9. No address makes over 200 bookings and reports in 24 hours, however often it leaves and joins. That limits how often one member can move my bookings, or have me emailed.
10. The time in my "Your development time" email is the one that the ledger keeps for that session, and I get one for each session.
11. When the club lists its members, nobody else can make a booking.
12. On a ledger whose settings never changed, no new session is shorter than its development time.
13. No session begins in a bath after it was discarded, or ends after its bath expires.
14. Only a keeper can discard a bath or report on someone else's session.
15. A start that can't listen moves nobody's booking, and changes no stored setting.

## Other rules

### Baths and bookings
- "Never decreases" means from each session to the next in a bath. If an earlier session is canceled, the later quotes drop to match.
- A new ledger's tank is empty, so the first booking has a mixing period before it.
- A planned mixing period can't be booked over, even by a booking that would have moved it.
- A session isn't split between baths. What's left of the old one is thrown away.
- A cancellation can put a mixing off to where there's no gap for it, and so can push other bookings. A pushed booking stays put when the cause goes, as when a cancellation or a report makes a planned bath needless.
- No session is ever lengthened, or checked again for its length. So one can be too short if the recipe has changed, its film was reported, or an older build booked it.
- A bath's age decides only whether it has expired, and a session's end is compared with that after any push. A bath that has expired or been discarded stays on the board until the next one's mixing begins. Until then its sessions can be reported on, and an expired one can be discarded.
- A start applies its recipe once it has its port, and before it answers any request. It fails if the capacity is too small for a waiting booking.

### Reports and discards
- A session is charged whether or not its member comes, and one that's reported to have had no film still has the room.
- A report gets 404 if no session has that start, then 403 for anyone but its member or a keeper, 409 if it hasn't begun, is closed or has no room for the film, and 429 past the sender's 200. One that repeats the last is accepted, and counted.
- A discard gets 403 for anyone but a keeper, then 404 for an unknown bath, and 409 for a second discard or a bath that isn't in the tank or being mixed. It neither counts toward the 200 nor is refused for it, since the time that a bath takes to mix bounds discards.
- Every `area` shows what's charged, and a booking's `film` stays as it was booked. Its `reported_film`, and a bath's `expires_at` and `discarded_at`, are null where they don't apply.

### Emails
- A new booking that starts later than was asked counts as moved, so its member gets the email as well as the reply.
- Emails about different changes can arrive out of order, so each says to go by the latest start.
- An email about a move is tried until the relay takes it. If the relay refuses the address or the message, it's given up once it's a week old, with a line in the log. A member who has left isn't sent it.
- An email with a development time is sent late if the service was stopped, and is tried again within half a minute of each failure or refusal, until its session ends or its member leaves.

### Accounts and lists
- An address that isn't in `MEMBERS` is sent no code, and gets 403 for joining or for a new booking. If it has an account, it keeps its bookings and their emails, and can still log in, read, cancel, report, reset its password and leave.
- The service won't start if `MEMBERS` or `KEEPERS` is set but empty, or has an entry that isn't an address, as a stray comma makes.
- An address matches an entry if logging in takes them for the same one, and their email goes to the same domain. So spaces around it don't matter, and nor does case, unless that changes the domain: KAY@φως.COM matches kay@φως.com, but KAY@ΦΩΣ.COM, whose email goes to φωσ.com, doesn't. A domain that has no ASCII form, such as one with an emoji, has to be spelled the same, but for the case of ASCII letters.
- Two addresses that logging in takes for the same one, such as kay@φως.com and kay@φωσ.com, share their 200 a day, and can't both have accounts. The second to join gets 409 until the first has left. A reset for either is emailed to the one that has the account, which gets none of the other's rights.
- Joining again makes a new account, which inherits only the address's count. A code for joining works for its whole hour, even after its owner has left, and it and its address are stored only as hashes.
- `POST /resets` answers 202 whether or not the address has an account. An email that the relay refuses uses up the ten minutes. Like `POST /codes`, it takes 600 requests an hour from one IP address.
- A reset code works once, for an hour, and a newer one doesn't end it. Using one ends the account's other codes and its tokens. A wrong, used or expired code gets 403, with the same message as for joining.

### The clock
- The machine's clock decides what has begun and what's a day old. If it's set back by over a minute, or at all while the service is stopped:
  - A session that had begun in that time can be moved, quoted or canceled again. It keeps its report, and gets a second email with its development time only if its start, bath or time has changed.
  - If that session is too large for a capacity that has since been lowered, other bookings, cancellations, reports and discards get 503 until it has begun again.
  - A discarded bath stays discarded, and the next change moves such a session out of it, unless the clock is now before that bath's mixing, which is then planned afresh.
  - A count that was dropped as a day old doesn't come back, and what was made at a time that's now in the future isn't counted.

### Data from older builds
- A quote that's held by over a tenth stands until the next change to the ledger, and for good if its session begins first. A start is such a change only if it changes the recipe.
- An account that left before counts were kept by address has no count, so its address starts from 0.
