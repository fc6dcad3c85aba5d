# Reviews

## 2027-01-08, after refills (b64ff0a)
I found one small bug. I saw no wrong charge, no cash that didn't add up, and no panic.

In the cases below, times are Philippine, and seats and packages are standard. Whoever is playing was
seated at 17:00:00, at a computer that checks in at :05, :25 and :45 of every minute.

### Bug: leaving a group just before a special opens gives a whole free minute
- **Input.** At 17:00:00 Ana is sold a 60-minute group and a 17:05 to 20:00 special, and is playing.
  She's taken out of the group at 17:03:55. Every check-in and reply arrives.
- **Right answer.** Either the group pays for 17:04, or her screen isn't unlocked for all of it. Rule 7
  in NOTES.md says that no joining and leaving gets a whole unlocked minute without the group paying.
  README.md makes an exception only for a special that's sold after the unpaid minute has started.
- **What it did.** Her screen never locked, and nothing paid for 17:04. Her statement charges 17:01 to
  17:04, and then from 17:05. The built server does the same in real time, and putting her back in the
  group after the special opens changes nothing. If she stays in, the group pays for that minute. With
  no special, her screen locks at the next check-in.
- **Size.** One minute for each special. Anyone with that special would be unlocked from 17:04:05.

### For the owner to decide
README.md or NOTES.md allows each of these, but each could hurt someone. The worst come first.

1. **Voiding one friend's refill can take the minutes that another paid for.** Ben refills a used-up
   group with 60 minutes, and the friends play them all. Voiding his sale gets `in_use`. Cy then refills
   it with 60, and now that void gets 201. Ben is refunded for time that was played, and the group that
   Cy has just paid for has 0 seconds left. Top-ups work this way too, but there it's all one person's
   money. Should a refill stay in use once its own minutes have been played?
2. **A refill pays for the empty seat of a friend who went home.** Ana and Ben run out at 17:03, and
   Ben leaves without being unseated. At 18:00:10 Ana refills with 60 minutes. His screen unlocks, and
   takes 30 of them. Should someone who has been out of time for ten minutes be paused, as in rule 8?
3. **A friend can play for nothing, unseen.** Ana is taken out of a 3-minute group at :55 of each minute,
   and put back at :10. Her screen is unlocked for 40 seconds of each. After half an hour the group still
   has all three minutes, and the extensions report is empty. Should that count as an interruption?
4. **So can anyone at a computer that misreports.** One that always sends a null `unlocked_until` was
   told to unlock for half an hour on a 1-minute top-up. Nothing was charged, and neither the statement
   nor the extensions report showed it. This matters if customers can get at a computer's program or key.
5. **Someone whose refill is voided goes on draining the group.** Ana and Ben are playing on a 60-minute
   group. Cy, who's playing on his own hour, is sold a refill of it by mistake, and it's voided at once.
   He takes 20 of their minutes and keeps his hour, and they lock at 17:21 and not 17:31.
6. **A refill can still miss a friend.** While their group is used up, Ben is given two free minutes, or
   is sold a new group that's voided at once. Either drops him from the old one. Ana refills it, and
   plays on while he's locked out.
7. **A refill in the last seconds doesn't stop the lock.** A group that runs out at 17:03 is refilled at
   17:02:50, and `locks_at` becomes 17:33. The screen still locks from 17:03:00 to 17:03:05, and
   `locks_at` slips to 17:34.

### What I tried
- **The built server, for eight minutes:** 240 computers and about 5,800 random sales, refills, voids,
  joins, pauses and moves, with lost replies, power cuts and a `kill -9`. By a separate record, all 366
  charged minutes were at unlocked screens, none was charged twice, and every group and the cash added up.
- **Callers:** strangers, attendants and computers on each other's routes; refills, retries and voids
  that race; a retry after a restart; replaced keys; and computers' keys after the owner's new password.
- **Input:** odd and misspelt `group` fields, accented names, check-ins dated in the years 0 and 9999,
  the sales report a line at a time, and a cursor from another period.
- **Limits:** 250 players who all share 20 groups of 1,000,000 minutes. A round of check-ins took 1.3
  seconds. A customer with 20 specials is refused a refill, and may buy it once they've ended.
- **The data folder:** a second server on it is refused. With its journal cut in half by hand, the server
  logs a torn line and starts on the first half, which is the store's way after a crash.
- **README.md's other gaps** behave as it says: time that comes back to a group, lost check-ins, a slow
  reply, and a clock jump of under a minute. The owner has already accepted the last three.
