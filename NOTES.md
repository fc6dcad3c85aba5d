# Notes

## Open questions for the owner
There are none.

## Rules that must always hold
1. Nobody is charged past the last check-in before a power cut.
2. Ordinary hours never run down while a valid special covers the seat.
3. A group package gives out exactly the minutes bought, refills included, however many friends join
   or leave. It gives out none for a sale that's voided.
4. Nobody is charged for a minute that they couldn't use, or twice for the same minute.
5. The screen locks when the service said it would, unless something has changed since.
6. Every free extension is in the owner's report, under the attendant who gave it.
7. No joining and leaving gets a whole unlocked minute out of a group without the group paying, while
   check-ins and replies arrive.
8. Nobody's time starts running at a computer that they've waited ten minutes for, until an attendant
   resumes them.
9. Every interruption is in the owner's report once, under whoever made it.
10. A sale is voided at most once, taking back exactly the time that it gave, and never time that's
    used or unconfirmed.
11. Every sale and void is in exactly one handover, or else in the report's `open`, to the centavo.
    Sales from before the till count as handed over.
12. No sale, void or handover is ever changed or removed, and each is in the owner's report once.
13. A refill adds exactly the offer's minutes to that group, and to no other package.
14. A refill that's refused changes nothing.
15. Nothing is sold or charged while the clock shows a date before 2027.
16. Voiding a group's sale never refunds minutes that were played, or takes those of another sale.
17. A refill never starts anyone's time but its buyer's at a screen that's been locked for ten minutes,
    until an attendant resumes them.

## Other rules
- Only whole clock minutes are charged, so the seconds after a screen unlocks, and before a pause, a
  move or a power cut, are free.
- The owner sets a rate for each computer. Unless they do, a gaming minute takes 90 seconds of
  ordinary hours. A special or a group for standard seats pays nothing on a gaming machine.
- A broken network is a power cut. Someone who pulls the cable gets up to three free minutes, and
  then needs the attendant to unlock the screen.
- A computer that checks in during one minute is given up on as the third minute after it starts.
- A check-in counts as lost if an unconfirmed minute ended while it was on its way. Its reply repeats
  the `unlocked_until` that it sent, even after a pause, and the next check-in confirms the minute.
- After a power cut or a restart, the customer stays paused until the attendant resumes them, since
  they may have gone home. A paused customer who is moved stays paused.
- Someone who's seated, moved or resumed at a computer that's out of contact is paused as the tenth
  minute after that one starts, unless it has checked in by then. Repeating the same seat or resume
  doesn't restart the wait. Anyone who was waiting in data from before this rule is paused.
- If the service's clock is set back by over a minute, or jumps ahead far enough to look like a
  silence, it's treated as a power cut. So is a check-in whose `sent_at` is a minute or more behind.
- While the clock shows a date before 2027, Philippine time, only logins, staff accounts and looking
  things up work. Every other request gets 409 `wrong_clock` and changes nothing, even a check-in or the
  retry of something that was done earlier. A bad caller or body is refused first, as is an attendant
  who hands over for someone else. Refusals that depend on the cafe's data, such as a 404 or a void's
  403, come after it.
- Time runs only once the computer has been told to unlock. Someone who runs out of time keeps their
  seat, and the screen unlocks again as soon as something can pay, unless a refill pauses them.
- Time for gaming seats is good on standard ones, and free time is good on any. Of a customer's
  groups, those for standard seats pay first, and then the one that they joined first.
- Any attendant may add a friend to a group, and no statement or report says who did.
- Any customer may refill a group, and one who isn't in it joins by buying. The group keeps its id, its
  friends and its turn to pay. Predicted locks change at once, screens hear at their next check-in,
  and nobody is resumed or interrupted.
- A refill pauses each of the group's friends, other than its buyer, who is `out_of_time` and has been
  locked for ten minutes or more. That counts from the start of the minute in which their screen locked,
  by its computer's check-ins, or in which they were last seated, moved or resumed, if that's later.
  Repeating a seat or a resume doesn't restart the count. Someone who was locked already in data from
  before this rule counts from that seating, move or resume.
- A group that's used up can be refilled, for the friends whom looking it up still shows, and others
  may then join. A friend drops out of a used-up group when they next get a new package.
- A refill's refusals come in this order: 404 for an unknown customer, offer or group, or another kind
  of package; `wrong_offer`, unless the offer gives a group of just the same tier; `voided`;
  `balance_too_large`; and `too_many_packages`, unless the buyer has the group already.
- If a group has fewer minutes than friends playing, they go by the order of the computers' names.
  A friend who leaves partway through a minute keeps that minute.
- If a minute starts at a customer's unlocked screen with nothing to pay for it, and they buy, are
  given or join a package that can pay before their computer is told to lock, the minute is drawn for
  then, in the usual order. It stays free after a pause, a move, or a check-in that comes after its end.
  A refill does this for all of the group's friends, oldest minute first.
- While such a minute is under way and still unpaid, the customer shows as `out_of_time`, and a check-in
  that doesn't count as lost is told to lock, even if the next minute can be paid for. From then on
  they're like anyone at a locked screen, so the check-in after that may unlock it.
- A special is for all of the window that's open at the sale, or else the next one, so it also pays
  for minutes in it that are still unconfirmed. It isn't sold to someone who has a special for those
  seats and for all the hours that remain. Otherwise it's refused as `too_late` in the last ten
  minutes of an open window.
- A special ends on the clock, whatever blackouts or pauses fell in its hours.
- A special that seemed to have ended is good again if the clock is put back into its hours, unless
  its place among the customer's 20 packages has been needed since.
- Seconds of ordinary hours that don't make a whole minute stay on the balance for the next top-up.
- An interruption is a pause, a move or an unseating that cuts short unlocked time which the
  computer's last reply gave that customer. Each reply counts at most once, and the reply to a
  check-in that counts as lost gives no time of its own. A power cut never counts, but a pause does
  if the service hasn't noticed the cut yet.
- The report's `interruptions` go most first, and then by name, whatever its case. They cover the
  whole period on every page, and leave out those who have none.
- A void is the only refund, and is for a sale's whole price. Only specials expire.
- Attendants may void their own sales that are under ten minutes old and not handed over, and the
  owner may void any. Refusals come in this order: 400 for a bad body, 404, 403, `already_voided`,
  `in_use`.
- A sale's age goes by the service's clock, even if that's set back. So its seller's ten minutes last
  until that clock is ten minutes past the sale's time.
- A top-up is in use if its package has fewer seconds left than it added. A special, or any of a group's
  sales, is in use if one of its own minutes is charged or unconfirmed. Returned minutes don't count.
- A group's minutes are used in the order in which they were sold, whatever the clock did, leaving out
  voided sales. Refills in data from before this rule go by their times, after the group's first sale.
- Voiding one of a group's sales takes just that sale's minutes. Someone who joined by buying it stays
  until they're taken out.
- A group is voided once all of its sales are. A voided group or special leaves every wallet. The group
  can still be looked up, with no time and no friends, and joining it gets `voided`.
- A void changes predicted locks at once, and screens hear at their next check-in. It isn't an
  interruption.
- A sale goes into its seller's cash. A void comes out of the seller's if the sale isn't handed over,
  even if they've been dismissed, and otherwise out of the voider's.
- A handover covers all that's in someone's cash since their last one, even nothing, whatever the clock
  did. Attendants aren't shown `expected` beforehand. One who names anyone else gets 403, even if
  there's no such person.
- In the sales report, everything counts on the day when it was done, under the attendant whose cash it
  is. `totals` and `open` go by name, whatever its case, and are on every page. `open` is as of now,
  and includes those whose sales and voids come to 0.
- No offer is priced at 0, so free time can only be given as an extension.
- A computer can't be repriced or removed while someone is at it.
- An owner may dismiss an owner whose account was made before their own, just as they would an
  attendant. Dismissing oneself or a later owner gets `is_owner`. Computers' keys keep working, whoever
  made them. The order of accounts doesn't depend on the clock, except among owners in data from before
  this rule, who go by the times when theirs were made.
- Quotas: 250 computers, 500 offers, 20 unspent packages for a customer, 100,000 minutes in one sale
  or extension, and 1,000,000 in one balance. A computer's rate is 60 to 600 seconds a minute.
