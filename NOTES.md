# Notes

## Rules that must always hold
1. Nobody is charged past the last check-in before a power cut.
2. Ordinary hours never run down while a valid special covers the seat.
3. A group package gives out exactly the minutes bought, refills included, however many friends join
   or leave. It gives out none for a sale that's voided.
4. Nobody is charged for a minute that they couldn't use, or twice for the same minute.
5. The screen locks when the service said it would, unless something has changed since.
6. Every free extension and every interruption is in the owner's report once, under whoever made it.
7. No joining and leaving gets a whole unlocked minute out of a group without the group paying, while
   check-ins and replies arrive.
8. Until an attendant resumes them, nobody's time starts at a computer that they've waited ten minutes
   for, or through someone else's refill at a screen that's been locked for ten minutes.
9. A refill adds exactly the offer's minutes to that group and to no other package, or else it's
   refused and changes nothing.
10. A sale is voided at most once, taking back exactly the time that it gave. That's never time that's
    used or unconfirmed, or a group's minutes from another sale.
11. Every sale and void is in exactly one handover, or else in the report's `open`, to the centavo.
    Sales from before the till count as handed over.
12. No sale, void or handover is ever changed or removed, and each is in the owner's report once.
13. Nothing is sold or charged while the clock shows a date before 2027.

## Other rules

### Paying for minutes
- Time runs only once the computer has been told to unlock. Someone who runs out of time keeps their
  seat, and the screen unlocks again as soon as something can pay, unless a refill pauses them.
- Unless the owner sets another rate, a gaming minute takes 90 seconds of ordinary hours. Seconds that
  don't make a whole minute stay on the balance for the next top-up.
- A special or a group for standard seats pays nothing on a gaming machine. One for gaming seats is
  good on any seat, and so is free time.
- Of a customer's groups, those for standard seats pay first, and then the one that they joined first.
- A minute that starts at an unlocked screen with nothing to pay for it is unpaid. While it's under
  way the customer shows as `out_of_time`, and a check-in that doesn't count as lost is told to lock,
  even if the next minute can be paid for. The check-in after that may unlock the screen again.
- A purchase, an extension or a join that can pay for the customer's unpaid minutes has them drawn for
  then, oldest first and from the usual package. A refill does so for all of the group's friends. Such
  a minute stays free once its computer is told to lock, and after a pause, a move or a check-in that
  comes after its end.
- A refill or a void changes predicted locks at once, and screens hear at their next check-in.

### Power cuts, waits and the clock
- A computer that checks in during one minute is given up on as the third minute after it starts. A
  broken network is a power cut, so someone who pulls the cable gets up to three free minutes.
- It's also a power cut if the service's clock is set back by over a minute or jumps ahead far enough
  to look like a silence, or if a check-in's `sent_at` is a minute or more behind.
- After a power cut or a restart, the customer stays paused until the attendant resumes them, since
  they may have gone home. A paused customer who is moved stays paused.
- A check-in counts as lost if an unconfirmed minute ended while it was on its way. Its reply repeats
  the `unlocked_until` that it sent, even after a pause, and the next check-in confirms the minute.
- Someone who's seated, moved or resumed at a computer that's out of contact is paused as the tenth
  minute after that one starts, unless it has checked in by then. Repeating the same seat or resume
  doesn't restart the wait. Anyone who was waiting in data from before this rule is paused.
- While the clock shows a date before 2027, Philippine time, only logins, staff accounts and looking
  things up work. Every other request gets 409 `wrong_clock`, even a check-in or the retry of something
  that was done earlier. A bad caller or body is refused first, as is an attendant who hands over for
  someone else. Refusals that depend on the cafe's data, such as a 404 or a void's 403, come after it.

### Specials
- A special is for all of the window that's open at the sale, or else the next one. It isn't sold to
  someone who has a special for those seats and for all the hours that remain. Otherwise it's refused
  as `too_late` in the last ten minutes of an open window.
- Only specials expire. One ends on the clock, whatever blackouts or pauses fell in its hours. It's
  good again if the clock is put back into them, unless its place among the customer's 20 packages has
  been needed since.

### Groups and refills
- Any attendant may add a friend to a group, and no statement or report says who did.
- If a group has fewer minutes than friends playing, they go by the order of the computers' names.
  A friend who leaves partway through a minute keeps that minute.
- A group that's used up can be refilled, for the friends whom looking it up still shows, and others
  may then join. A friend drops out of a used-up group when they next get a new package.
- A refill pauses each of the group's friends, other than its buyer, who is `out_of_time` and has been
  locked for ten minutes or more. That counts from the start of the minute in which their screen locked,
  by its computer's check-ins, or in which they were last seated, moved or resumed, if that's later.
  Repeating a seat or a resume doesn't restart the count. Someone who was locked already in data from
  before this rule counts from that seating, move or resume.
- A refill's refusals come in this order: 404 for an unknown customer, offer or group, or another kind
  of package; `wrong_offer`; `voided`; `balance_too_large`; and `too_many_packages`.

### Voids and cash
- A void is the only refund, and is for a sale's whole price. The owner may void any sale. Attendants
  may void their own that aren't handed over, until the service's clock is ten minutes past the sale's
  time, even if that clock is set back. Refusals come in this order: 400 for a bad body, 404, 403,
  `already_voided`, `in_use`.
- A top-up is in use if its package has fewer seconds left than it added. A special, or any of a group's
  sales, is in use if one of its own minutes is charged or unconfirmed. Returned minutes don't count.
  A group's minutes are used in the order in which they were sold, whatever the clock did, leaving out
  voided sales. Refills in data from before that rule go by their times, after the group's first sale.
- Someone who joined a group by buying a refill stays in it if that's voided. The group itself is voided
  once all of its sales are. It can still be looked up, with no time and no friends, and joining it gets
  `voided`.
- A sale goes into its seller's cash. A void comes out of the seller's if the sale isn't handed over,
  even if they've been dismissed, and otherwise out of the voider's.
- A handover covers all that's in someone's cash since their last one, even nothing, whatever the clock
  did. Attendants aren't shown `expected` beforehand. One who names anyone else gets 403, even if
  there's no such person.

### Reports
- An interruption is a pause, a move or an unseating that cuts short unlocked time which the
  computer's last reply gave that customer. Each reply counts at most once, and the reply to a
  check-in that counts as lost gives no time of its own. A power cut never counts, but a pause does
  if the service hasn't noticed the cut yet.
- The extensions report's `totals` go most minutes first, and then by who gave first. Its
  `interruptions` go most first, and then by name, whatever its case. Both cover the whole period on
  every page, and leave out those who have none.
- In the sales report, everything counts on the day when it was done, under the attendant whose cash it
  is. `totals` and `open` go by name, whatever its case, and are on every page. `open` is as of now,
  and includes those whose sales and voids come to 0.

### Setting up
- No offer is priced at 0, so free time can only be given as an extension.
- A computer can't be repriced or removed while someone is at it.
- An owner who dismisses themselves or a later owner gets `is_owner`. Which is later doesn't depend on
  the clock, except among owners in data from before this rule, who go by the times when their accounts
  were made.
- Quotas: 250 computers, 500 offers, 20 unspent packages for a customer, 100,000 minutes in one sale
  or extension, and 1,000,000 in one balance. A computer's rate is 60 to 600 seconds a minute.
