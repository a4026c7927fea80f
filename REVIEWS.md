# Reviews

## 2027-01-07, of ffc20b3
One bug, and one question for the owner. Settings are the defaults unless given, times are UTC, rolls are 35mm, and sessions last 60 minutes.

### Bug: leaving and joining again gets a member past the limit of 200 a day
**Input.** Run the built server with `SMTP=log` and `MEMBERS` set to "ann@example.com,eve@example.com,kay@example.com". Ann books 1 roll for 14 January 2027 at 10:00, a week ahead. Eve asks for one code, and then repeats these steps:
1. She joins with that code, and books 1 roll for 13 January at 10:00.
2. She books 23 rolls for the hour before Ann's session, which pushes it by an hour, and cancels that booking. She does so until she gets 429, which is after 199 pushes.
3. She leaves, by `DELETE /me`.

**Right answer.** Eve's 201st booking in 24 hours gets 429, so Ann is pushed 199 times, to 22 January at 17:00. That's what happens if Eve stays. Rule 9 in NOTES.md limits how often one member can move my bookings, or have me emailed, in a day, and NOTES.md says that the 200 is what bounds such pushes. Eve is the same member throughout, with one address and one entry in `MEMBERS`.

**What it did.** Each time she joined, she had another 200. In 30 seconds she made 8,669 bookings, Ann got 8,625 emails, and Ann's session went to 8 January 2028 at 19:00, where it stays. It ended only because Eve can't book over 366 days ahead. The one code worked for all 44 joins. With a new code for each join, she still made 1,000 bookings and had Ann sent 995 emails in 7 seconds, before the hourly limit on codes held her up.

### For the owner to decide
**Should a quote be held after a late report of less film?** This is the open question in NOTES.md, and it can hurt more than the example there. Ann books 10:00 with 23 rolls, Bob 11:00 with 1, and Cy 18:00 with 1, so Cy has a fresh bath and 480 seconds. Ann doesn't come, and at 11:30 Kay reports `{}` for her.
- Cy is put in bath 1, which has developed one roll, and is emailed 13 min 46 s. The recipe gives 8 min 15 s. So a true report turns Cy's right time into one that's two thirds too long, and the email doesn't say that it's held.
- Bob then asks for 11 minutes at 19:00 with 12 rolls. He's pushed to 20:00, and bath 1 is to be thrown away with 1,760 of its 1,920 square inches unused.

The ticket asks for quotes from the corrected charge, and SPEC.md says that they never decrease. A fresh bath wherever a quote would be held would meet both, at the cost of developer.

Two other named gaps can hurt too, but earlier tickets accepted them:
- After a restart with `BASE_SECONDS` 60 and `EXTRA_SECONDS_PER_ROLL` 4, a 3-minute booking was accepted into the old bath, which had developed 20 rolls, and was quoted 13 minutes.
- With the clock set back two hours, a begun session's quote went from 630 to 480 seconds, and one that had ended could be canceled.

### What else was tried, with nothing wrong
- **Reports, on the built server, with one-minute sessions:** misspelled, null, repeated and oversized film, starts with offsets and in far years, strangers, a replayed `Idempotency-Key` after a newer report, two at once for the last of a bath, a member who had left, and a kill and restart. The emails came on time, in a zone with a 45-minute offset.
- **Other routes, on the built server:** odd dates, bath numbers and addresses, 16 bookings at once for one hour, 8 retries at once, another member's booking, the live board, the ledger's pages, and a reset code used twice.
- **Its data:** a second server on the same folder won't start, nor will one whose journal is emptied. A journal that's cut short opens with what's left, and the log says so.
- **Size:** 5,000 bookings, 4,000 of them in one bath of 80,000 square inches. A booking ahead of them all took 0.03 s, and a restart 0.05 s.
- **On a simulated clock:** reports just before and after the 24 hours, in a bath that had expired and was then discarded.

No real mail relay was tried, and no data from an older build.

## 2027-01-07, of 94aa9e2
A second look at the same code, where the review above didn't go. Its bug and its question still stand. This one adds one bug, which few clubs could meet, and two small questions. Settings, times, rolls and lengths are as above.

### Bug: a stranger at a lookalike Greek domain can join as a listed member or keeper
It needs a listed address that has no account yet, and has a sigma in its domain. I found no way to do it to an ASCII address, or to an account that exists.

**Input.** Run the built server with `MEMBERS` set to "ann@example.com,kay@φως.com" and `KEEPERS` to "kay@φως.com". Ann books 1 roll for just over an hour from now. Before Kay has joined, Eve asks for a code for her own address, kay@φωσ.com, which has σ for ς, and joins with it. She books a session, and discards bath 1 once its mixing has begun.

**Right answer.** Eve is sent no code, and gets 403 for joining. The two are different domains, and the server itself mails Kay at xn--3xahj.com and Eve at xn--4xafj.com. Rules 11 and 14 in NOTES.md say that nobody unlisted can book, and that only a keeper can discard. README.md says that case doesn't matter, but both of these are in lower case.

**What it did.** It sent Eve a code, and gave her 201 for joining, 201 for the booking and 204 for the discard, which pushed Ann by an hour. Kay then got 409 `taken` for joining with her own code, and the reset code that she asked for was mailed to Eve. So Kay can't get in at that address.

### For the owner to decide
- **Should a start that fails still change the recipe?** Ann books 10:00 with 24 rolls, and Bob 12:00 with 1. A start with `MIXING_MINUTES` 90, on a port that's in use, exits with only "can't listen". After a start with 60 again, Bob is at 12:30 for good, and is emailed about a 90-minute mixing that's no longer planned.
- **Should a reset email that's refused use up the ten minutes?** NOTES.md says that the member has to ask again. Bob did so a second later, with the relay mended, and got 202 and no email.

### What else was tried, with nothing wrong
All but the last were on the built server, with a small relay on the same machine that speaks TLS. No hosted relay was tried.
- **Data from older builds** (1141ed5, e97a991, ac520cc and a4ef3d6), each killed with a session under way and emails owed. The board, tokens, passwords and an `Idempotency-Key` carried over, the move's email came once, and a late report on an old session worked. The old build then refused the data, and left it whole. From the two oldest, which had no email with a development time, a one-minute session that spanned the upgrade got none.
- **A troubled relay:** greylisting, two connections at most, 75 s to confirm, and a stop while it was busy each gave 30 members one email apiece. A kill gave 8 of them a second copy with the same Message-ID, as NOTES.md allows. With 20 to 100 emails for one member refused, put off or hanging, another member's came in 0.1 s.
- **The largest backlog:** 4,990 bookings pushed 199 times with the relay down, and then a kill. No push took over 0.2 s, and memory reached 300 MB. The restart took 1.4 s, and all 9,950 emails had come, once each, within 41 s.
- **Accounts:** 22 odd addresses and 11 odd passwords, through joining, resetting and logging in. An open board ended about 20 s after logging out, a reset or leaving. A key was replayed with a new token, with another body and by another member.
- **Emails** on the nights that the clocks change, in Berlin and on Lord Howe Island.
- **Its data:** a folder that's reached through a link works, and a dangling link stops the start. If the folder or its files are removed or swapped while in use, bookings get 503, though `/healthz` stays 200. If an older copy is written over the open files, bookings still get 201, and the next start refuses the journal as damaged.
- **On a simulated clock:** the clock up to 20 days ahead and then corrected, a power loss just after leaving, and two baths in a row discarded during their mixing with the relay down.
