# Reviews

Five of the findings below have since been fixed: the second look's 1 and 2, and the first review's bug,
1 and 2. The owner has left the others as they are.

## 2027-01-08, a second look after refills (71a26c6)
I looked where the review below didn't, and found one small bug, which is about speed. I saw no wrong
answer that the notes rule out, no lost data and no panic. The code hasn't changed since that review,
so its bug and its questions still stand. Times are Philippine.

### Bug: reading a busy year's sales report takes minutes
- **Input.** 200,005 sales in one period, which is a year of just over two a day at each of 250
  computers. The owner asks for `GET /reports/sales?from=2027-01-01&through=2027-12-31&limit=200`,
  and follows `next` to the end.
- **Right answer.** All the lines in about ten seconds. A period with 9,871 sales takes half a second,
  and this one has twenty times as many.
- **What it did.** The built server took 134 seconds, though each line came just once. At the default
  page size, the first 200 of 4,001 pages took 27 seconds, so all of them would take nine minutes.
- **Size.** One page takes 0.14 seconds, so only someone who reads every line of a long period would
  notice.

### For the owner to decide
README.md or NOTES.md allows each of these, but each could hurt someone. The worst come first.

1. **Whoever learns the owner's password can keep the account for good.** They change the password.
   Restarting with a new `OWNER_PASSWORD` doesn't reset it. A new `OWNER_NAME` makes a second owner, but
   dismissing the first gets `is_owner`, and it can still log in and read the sales report. Should one
   owner be able to shut another out?
2. **A wrong date after a blackout costs customers their specials.** The server comes back with its
   clock ten years behind, as from a dead battery, and staff log in again. Ana has tonight's special,
   but is charged 30 minutes of ordinary hours. Ben pays 100 pesos for tonight's, and plays. When the
   clock is put right, his special is gone, and even the owner's void gets `in_use`. The sale is in Jun's
   cash, but not in that day's lines or totals. Should the service refuse to sell or charge while its
   clock is far behind its last sale?
3. **An attendant can give unlimited time that no report shows.** Ana has 5 minutes. She pulls the cable
   as her screen unlocks, and three minutes later plugs it in and is resumed. After ten rounds she has
   had 29 minutes of unlocked screen, with no network, and still has all 5. The extensions report is
   empty, and only her statement shows the returned time. Should the report count resumes after a
   silence, or returned minutes?
4. **A mistyped extension can't be taken back.** Jun gives 6000 minutes for 60. It's in the report, but
   the owner can't void it (404) or give a negative one (400), and Ana still has it two years later.
5. **Someone who's seated at a computer while it restarts is paused, unannounced.** A vacant computer
   checks in at 17:00:45 and restarts. Ana is seated at 17:01:00, and shows as `playing`, also after a
   resume. It's back at 17:01:30, and she's paused at a locked screen until she's resumed again. Had it
   been off for three minutes, it would have unlocked. A cafe that restarts its computers between
   customers would see this often.
6. **An attendant who forgets their password, or is rehired, needs a new name.** No route resets a
   password or undoes a dismissal, and hiring the old name gets `taken`. Reports then have them as two
   people.

### What I tried
- **Older data:** I built four earlier versions (bb5926d, 9c9742d, 71ff13e and ca6da25), killed each
  while customers were playing, and started today's on its data. Unconfirmed minutes, logins, keys and a
  retried sale carried over. Old groups could be refilled, and voids of old sales came out of the right
  cash. Each older build then refused the newer data, and left it whole.
- **A whole night, simulated:** ordinary hours, then a 22:00 to 06:00 special, with a 40-minute blackout
  of the server too at midnight, and a move to a gaming seat and back. Every charge was right, and the
  last one ended at the predicted lock.
- **Check-ins, simulated:** one that's delivered again after later ones, two computers with one key, a
  clock that's set back by 50 seconds, and a key that's 800 days old. In the built server: a key that's
  replaced 130 times, a retry of that, and the old key of a computer that's removed and set up again.
- **The disk:** when its file can't grow, sales get 507, and go on once there's room. When the folder is
  swapped under a running server, they get 503. No accepted sale was lost, and no refused one was kept.
  A folder that's reached through a link works.
- **Input:** prices and counts with fractions of a centavo, exponents or -0; hours such as 24:00; names
  with NULs, emoji or combining accents, searched one to a page; staff names that differ only in case;
  impossible dates; forged cursors; and ids of 54,000 characters.
- **Size:** 10,000 customers with those 200,005 sales, and 250 players in five groups of 2,000 friends.
  A round of check-ins took 2.9 seconds, and a start after `kill -9` took 0.7.

## 2027-01-08, after refills (b64ff0a)
I found one small bug. I saw no wrong charge, no cash that didn't add up, and no panic.

In the cases below, times are Philippine, and seats and packages are standard. Whoever is playing was
seated at 17:00:00, at a computer that checks in at :05, :25 and :45 of every minute.

### Bug: leaving a group just before a special opens gives a whole free minute
- **Input.** At 17:00:00 Ana is sold a 60-minute group and a 17:05 to 20:00 special, and is playing.
  She's taken out of the group at 17:03:55. Every check-in and reply arrives.
- **Right answer.** Either the group pays for 17:04, or her screen isn't unlocked for all of it. Rule 7
  in NOTES.md says that no joining and leaving gets a whole unlocked minute without the group paying.
  README.md makes an exception only for a special that's sold after the unpaid minute has started.
- **What it did.** Her screen never locked, and nothing paid for 17:04. Her statement charges 17:01 to
  17:04, and then from 17:05. The built server does the same in real time, and putting her back in the
  group after the special opens changes nothing. If she stays in, the group pays for that minute. With
  no special, her screen locks at the next check-in.
- **Size.** One minute for each special. Anyone with that special would be unlocked from 17:04:05.

### For the owner to decide
README.md or NOTES.md allows each of these, but each could hurt someone. The worst come first.

1. **Voiding one friend's refill can take the minutes that another paid for.** Ben refills a used-up
   group with 60 minutes, and the friends play them all. Voiding his sale gets `in_use`. Cy then refills
   it with 60, and now that void gets 201. Ben is refunded for time that was played, and the group that
   Cy has just paid for has 0 seconds left. Top-ups work this way too, but there it's all one person's
   money. Should a refill stay in use once its own minutes have been played?
2. **A refill pays for the empty seat of a friend who went home.** Ana and Ben run out at 17:03, and
   Ben leaves without being unseated. At 18:00:10 Ana refills with 60 minutes. His screen unlocks, and
   takes 30 of them. Should someone who has been out of time for ten minutes be paused, as in rule 8?
3. **A friend can play for nothing, unseen.** Ana is taken out of a 3-minute group at :55 of each minute,
   and put back at :10. Her screen is unlocked for 40 seconds of each. After half an hour the group still
   has all three minutes, and the extensions report is empty. Should that count as an interruption?
4. **So can anyone at a computer that misreports.** One that always sends a null `unlocked_until` was
   told to unlock for half an hour on a 1-minute top-up. Nothing was charged, and neither the statement
   nor the extensions report showed it. This matters if customers can get at a computer's program or key.
5. **Someone whose refill is voided goes on draining the group.** Ana and Ben are playing on a 60-minute
   group. Cy, who's playing on his own hour, is sold a refill of it by mistake, and it's voided at once.
   He takes 20 of their minutes and keeps his hour, and they lock at 17:21 and not 17:31.
6. **A refill can still miss a friend.** While their group is used up, Ben is given two free minutes, or
   is sold a new group that's voided at once. Either drops him from the old one. Ana refills it, and
   plays on while he's locked out.
7. **A refill in the last seconds doesn't stop the lock.** A group that runs out at 17:03 is refilled at
   17:02:50, and `locks_at` becomes 17:33. The screen still locks from 17:03:00 to 17:03:05, and
   `locks_at` slips to 17:34.

### What I tried
- **The built server, for eight minutes:** 240 computers and about 5,800 random sales, refills, voids,
  joins, pauses and moves, with lost replies, power cuts and a `kill -9`. By a separate record, all 366
  charged minutes were at unlocked screens, none was charged twice, and every group and the cash added up.
- **Callers:** strangers, attendants and computers on each other's routes; refills, retries and voids
  that race; a retry after a restart; replaced keys; and computers' keys after the owner's new password.
- **Input:** odd and misspelt `group` fields, accented names, check-ins dated in the years 0 and 9999,
  the sales report a line at a time, and a cursor from another period.
- **Limits:** 250 players who all share 20 groups of 1,000,000 minutes. A round of check-ins took 1.3
  seconds. A customer with 20 specials is refused a refill, and may buy it once they've ended.
- **The data folder:** a second server on it is refused. With its journal cut in half by hand, the server
  logs a torn line and starts on the first half, which is the store's way after a crash.
- **README.md's other gaps** behave as it says: time that comes back to a group, lost check-ins, a slow
  reply, and a clock jump of under a minute. The owner has already accepted the last three.
