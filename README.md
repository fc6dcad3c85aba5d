# Internet Cafe Time

This HTTP service runs down the prepaid computer time of an internet cafe's customers, and charges
only for minutes that they could use. It decides which package pays for each minute, predicts when
each screen should lock, and returns unconfirmed time after a blackout. It also keeps count of each
attendant's cash, and reports sales, free extensions and interruptions to the owner.

A customer's **wallet** holds their packages of time. As a clock minute starts, it's drawn for each
unlocked screen from the first of these that can pay:

1. A **special** covers fixed hours, such as overnight.
2. A **group** package is shared by friends, and buying more minutes for one is a **refill**.
3. **Free time** is what an attendant gives as an **extension**.
4. **Ordinary hours** are bought as **top-ups**.

The minute is **unconfirmed** until the computer checks in after its end, and only then is it charged.
If the computer restarts or falls silent instead, the minute is returned and the customer is paused.
Only whole minutes are charged, so the seconds after a screen unlocks are free, as are those before a
pause, a move or a power cut. NOTES.md has the finer rules.

## Running it
Build the service, and start it:

    stet build
    OWNER_NAME=owner OWNER_PASSWORD='a long password' tmp/main

It listens on 127.0.0.1:8080 and keeps its data in data/, unless you set `HOST`, `PORT` or `DATA`. The
first start creates the owner's account. In another terminal, this sells Ana an hour, seats her, and
checks in as her computer. It needs bash, curl and Python.

```sh
URL=http://127.0.0.1:8080
call() { curl -s -X "$2" "$URL$3" -H "Authorization: Bearer $1" ${4:+--json "$4"}; echo; }
field() { python3 -c "import json, sys; print(json.load(sys.stdin)['$1'])"; }

OWNER=$(curl -s $URL/login --json '{"name":"owner","password":"a long password"}' | field token)
HOUR=$(call $OWNER POST /offers '{"name":"1 hour","price":20,"gives":{"type":"ordinary","minutes":60}}' | field id)
call $OWNER PUT /computers/pc-1 '{"tier":"standard"}'
PC=$(call $OWNER POST /computers/pc-1/key | field key)

ANA=$(call $OWNER POST /customers '{"name":"Ana"}' | field id)
call $OWNER POST /customers/$ANA/purchases '{"offer":"'$HOUR'"}'
call $OWNER PUT /customers/$ANA/seat '{"computer":"pc-1"}'
call $PC POST /check-in '{"boot_id":"b1","unlocked_until":null}'
```

The last reply has `"status":"playing"`. Its `unlocked_until` is up to three minutes away, and its
`locks_at` is an hour after the next minute starts.

### If the owner's password is lost or stolen
1. Start the service again with a new `OWNER_PASSWORD`, and an `OWNER_NAME` that no account has. That
   makes a second owner. An old name won't do, since a start never resets or restores an account.
2. Log in as the new owner, find the old one's id in `GET /staff`, and send `DELETE /staff/:id`. Its
   password and tokens stop working. An owner can only be dismissed by a later one.
3. Computers' keys and attendants' accounts keep working. So dismiss anyone whom you didn't hire, and
   replace any key that the thief may have made. The old account's sales stay in the report, and you
   can hand over its cash.

## Routes
Staff send the token from `POST /login`, and a computer sends its key, as `Authorization: Bearer`.
Give a sale, a void, a handover or an extension an `Idempotency-Key` header, so that a retry doesn't
count twice. Replies have times in UTC, while offers' hours and reports' dates are Philippine time. A
list that has `next` goes on at `?cursor=NEXT`.

| Attendants and the owner | Body or query |
|-|-|
| `POST /login`, `POST /logout`, `PUT /password` | `name`, `password`; `old_password`, `new_password` |
| `GET /offers` | The price list |
| `GET /computers` | Every seat, with its `status` and `locks_at` |
| `POST /customers`, `GET /customers` | `name`; `?name=` finds the names that start so |
| `GET /customers/:id` | Their packages and their computer |
| `GET /customers/:id/statement` | What was bought, voided, extended, charged and returned |
| `POST /customers/:id/purchases` | `offer`, and optionally the id of a `group` to refill with its minutes. The reply is the package, whose id a group is joined by, and the `sale`'s id |
| `POST /sales/:id/void` | `reason`. Takes back the sale's time and refunds its price. The reply is its line in the sales report |
| `POST /handovers` | `counted`, in pesos. Ends the caller's shift, or that of the `attendant` whose id the owner gives. The reply is its line in the sales report |
| `POST /customers/:id/extensions` | `minutes`, `reason` |
| `PUT`, `DELETE /customers/:id/seat` | `computer`, to seat or move them |
| `POST /customers/:id/pause`, `POST /customers/:id/resume` | |
| `GET /groups/:id`; `PUT`, `DELETE /groups/:id/friends/:customer` | |

| The owner alone | Body or query |
|-|-|
| `GET`, `POST /staff`; `DELETE /staff/:id` | `name`, `password` |
| `POST /offers`, `DELETE /offers/:id` | `name`, `price` in pesos, `gives` |
| `PUT`, `DELETE /computers/:name` | `tier`, which is `standard` or `gaming`, and optionally `rate`, the seconds of ordinary hours that a minute takes. A name has lower-case letters, digits and dashes |
| `POST /computers/:name/key` | Replaces the computer's key, and shows it once |
| `GET /reports/extensions` | `?from=2027-03-01&through=2027-03-31`. It has `totals`, a page of `extensions`, and `interruptions`, each with its `attendant` and `count` |
| `GET /reports/sales` | The same dates. It has a page of `lines`, oldest first, each `attendant`'s `totals` (`sold`, `voided`, `counted`, `difference`), and `open`, the cash that's `expected` of each and isn't handed over |

A line of the sales report has `at`, `what`, `attendant` (whose cash it is) and `by` (who did it). A
`sale` or a `void` also has `sale`, `customer`, `offer` and `price`, and a `void` has its `reason`. A
`handover` has `expected`, `counted` and `difference`.

An offer `gives` one of these:

    {"type":"ordinary","minutes":60}
    {"type":"special","tier":"standard","opens":"22:00","closes":"06:00"}
    {"type":"group","tier":"gaming","minutes":600}

### What a computer does
It starts locked, makes up a new `boot_id` at each start, and sends `POST /check-in` about every 20
seconds, even when nobody is there. It keeps the screen unlocked until the latest reply's
`unlocked_until`, and locks at once if that's null. It sends that same value back in its next
check-in, or null if it has had no reply yet. `locks_at` is the predicted end, for a countdown, and
`now` is the service's clock, to measure both against.

Once it has had a reply, it also sends `sent_at`: that reply's `now`, plus the time that it has counted
since. A check-in without it gets 400 and changes nothing, unless its `unlocked_until` is null.

## What's proved
The numbers are those of the rules in NOTES.md. All of the proofs have these limits:
- They cover calls that return, and trust the store to keep what it's given.
- They start from a new cafe, and show that each change keeps its data in order (src/specs.stet). Data
  that an older version saved isn't checked.
- They leave out reading a request, writing its reply, and all else under "What's only tested".

### The three promises
- **Nobody is charged past the last check-in before a power cut (1, 4).** On every route, nothing is
  charged unless a computer has just checked in, and then only for minutes since its last check-in, with
  no restart or silence between. When a computer restarts or is given up on, all that it hadn't confirmed
  goes back.
- **Ordinary hours never run down while a valid special covers the seat (2).** After every change, no
  unconfirmed minute is drawn from a balance if one of the customer's specials covers it, even one that
  was just sold. A customer loses a special only once it has ended or been voided.
- **A group gives out exactly the minutes bought (3).** It starts with the minutes on the price list.
  Only a refill or a void changes its size, by just that sale's minutes, and nothing does once the group
  is voided. It pays minute for minute, never gives out more than was bought, and strands no part of a
  minute. The first request in a minute draws it for every screen that was told to stay unlocked, down
  to the group's last minute.

### Running time down
- **Check-ins (1, 4).** None charges for a minute that hadn't ended by its `sent_at`. One that's
  handled in the minute when it was sent charges for just the unconfirmed minutes that are over, if the
  computer says that its screen was unlocked to their end. Unless the check-in counts as lost, the rest
  go back, except for the minute under way. That one is only ever drawn for the customer who is there
  and isn't paused. A pause or an unseating that's accepted takes effect.
- **Prices.** A minute is drawn from the customer's own wallet, at its package's price for that seat.
  On every route, each balance moves by just as much as its lines on statements and its unconfirmed
  minutes. The function that chooses a package puts groups before free time, and free time before
  ordinary hours.
- **Predictions (5).** From the sitters and packages that it's given, a forecast finds the same
  locks as playing them out minute by minute (src/forecast_model.stet). A check-in that doesn't count
  as lost unlocks a screen until its predicted lock or for three minutes, whichever is sooner, and
  never for someone who's paused.
- **Unpaid minutes (7).** These are unconfirmed minutes that nothing has paid for, at a screen that's on
  record as unlocked since they started. A package that the customer buys, is given or joins leaves none
  unpaid that it could pay for. A refill does that for all of the group's friends. None of these draws
  for any other new minute, and leaving a group changes only that friend's wallet.
- **Waits (8).** Before a route sees the data, everyone whose wait for a computer began ten minutes
  ago is paused, and no route leaves one waiting longer.

### Selling time
- **Top-ups.** A top-up adds just the minutes on the price list to ordinary hours in the buyer's
  wallet. No route takes ordinary hours or free time out of a wallet until they're used up or voided.
- **Specials.** A special is sold for the seats and all of the hours on the price list, and only with
  ten whole minutes to come, or all of its hours.
- **Joining.** Anyone with a free place in their wallet may join a group, unless it's used up or voided.
  A wallet has 20 places, and specials that have ended can fill it, though replies don't show them.
- **Refills (8, 9).** A refill adds just the offer's minutes to its group and none to any other
  package, and one that's refused changes nothing. It needs an offer for a group of the same tier, and
  a group that isn't voided and has room for the minutes. Then any friend may buy it, and so may anyone
  with a free place, who joins. The group keeps its id, its friends and its turn to pay, and nobody is
  resumed or interrupted. Nobody is paused but the buyer's friends whose screens are on record as locked
  for ten minutes.
- **Voids (10).** A void succeeds just if the caller may make it, and the sale is neither voided nor
  in use. It takes just the sale's seconds from what's left in its package. Voiding a refill leaves
  all of the later refills' seconds, and a group's first sale is voided only if the group is unused. A
  void changes no used or unconfirmed time, and interrupts nobody. A voided special leaves every wallet,
  and so does a group with no other sale's minutes. No other void changes a wallet.
- **A wrong date (13).** No change that's dated before 2027 touches anything but logins, accounts and
  keys, on any route.

### The owner's records
- **Extensions (6).** On every route, free-time packages grow only by extensions. An extension names
  who made it and when, and is never changed. The report's totals count just the extensions between its
  two moments, each under its attendant.
- **Interruptions (6).** A pause, a move or an unseating records one just if the customer had unlocked
  time left, and leaves them none. On every route, an interruption names who made it and when, and is
  never changed or removed.
- **Cash (11, 12).** A sale is for the price on the price list. On every route, each new sale and void
  goes into the right person's open shift, and a shift's `expected` moves by just those prices. A
  handover closes all that its attendant had open, and nobody else's. A sale, a void or a handover names
  who made it and when, and is never changed or removed, and nor is a shift that's handed over.

## What's checked on every change
The service refuses a change that would break one of the sixteen rules in src/invariants.stet, which
guard much of the above a second time. It also refuses one that would give a customer two seats or a
minute held at two, a sale two voids, or a member of staff two open shifts.

## What's only tested
These are the places where the proofs stop.

- **Requests and replies.** Only tests check which customer, group, sale or computer a request names,
  what a computer says and is told, and what replies show. The same goes for who may call each route,
  quotas, crashes and retries, and that an owner can dismiss just the earlier owners, whatever the
  clock did.
- **Power cuts.** Only tests show that no computer is given up on too soon, and which check-ins count
  as lost.
- **Specials.** Only tests show that one isn't refused before its last ten minutes.
- **Groups.** Only tests show that a friend's screen is told to stay unlocked, and that a minute in
  which the service got no request is drawn for. They also cover clearing a place in a full wallet, and
  refusing someone with 20 unspent packages.
- **Prices.** Only tests show that the meter follows the choice of package, and whose statement gets a
  charge.
- **Predictions.** Only tests show that a screen really locks when predicted. They also cover picking
  out each screen's lock, and finding whom to forecast for, which counts friends' friends and leaves out
  those whose computers are off.
- **Unpaid minutes.** Rule 7 as a whole isn't proved. Only tests show that check-ins keep a screen's
  record right, that the oldest unpaid minute is drawn first, and that a screen is told to lock in a
  minute that stays unpaid.
- **Waits.** Only tests show when a wait begins, and that nothing but a resume ends its pause.
- **Refills.** Only tests show that a refill pauses just those long-locked friends who are out of time,
  that the record of how long they've been locked is right, and which refusal is given.
- **Voids.** Only tests show that refills are numbered in the order of their sale, that all of a
  special's charged minutes are found, and that nobody joins a voided group.
- **A wrong date.** Only tests show what's answered, that computers' keys don't change, and that a clock
  which steps back into 2026 by under a minute is noticed.
- **The extensions report.** Only tests cover turning dates into moments, the pages, and counting
  interruptions. They also show that no extension is counted twice, that nothing else records an
  interruption, and that no reply counts as two.
- **Cash.** Only tests cover who may hand over for whom, and all of the sales report.

Much of that is tested on generated cases, against records that the tests keep for themselves.

- Generated evenings hold every charge against a separate record of the room, through power cuts,
  lost replies, check-ins that are held up, moves, refills, voids, repriced and removed computers, and
  a clock that's set back or ahead. Nobody pays for a minute at a locked screen, or twice for one. Every
  whole minute that's played and confirmed is paid for, if the screen had been unlocked for that
  customer and they had time to spare. Screens lock when predicted, and a group can be used to its very
  last minute. A wait for a computer ends after just ten minutes. A refill pauses just the friends whom
  it should, and a group's sale can be voided just until its own minutes are reached.
- Friends who come and go pay for every whole minute at an unlocked screen. The report's interruptions
  agree with a separate record of the computers' replies.
- The sales report's pages, totals and open cash agree with a plain list of generated sales, voids and
  handovers, through restarts and a clock that jumps. A sale from before the till is in it too.

## What the service doesn't prevent

### Free time
- Nothing limits how many part-minutes a customer gets. The report counts those that come from pauses,
  moves and unseatings. It doesn't count those of a friend who's out of a group for long enough that
  their screen locks in every minute. Those that come from voiding and reselling show only as voids in
  the sales report.
- The service believes what a computer says about its own screen. No report shows the time that's given
  by a computer that misreports, or by resuming someone who pulled the cable.
- A screen stays unlocked until it hears otherwise. So if friends drain a group while one's check-ins
  are lost, that friend gets up to two whole minutes more than the group had.

### Charges for time that nobody used
- A friend who ran out of time and went home is still seated until an attendant says otherwise. A
  refill pauses them once their screen has been locked for ten minutes. An earlier refill still unlocks
  the empty seat, and the group pays for it. A screen that's told to unlock counts as unlocked until its
  next check-in, even if that reply was lost.
- A minute that starts while the reply that unlocks a screen is on its way is charged.
- If the service's clock jumps ahead by under a minute, the seconds that it skipped are charged.
- Any date from 2027 on is believed, however wrong it is. Specials are sold and used by that date.

### Unexpected locks
- A predicted lock supposes that a computer which is yet to be told to unlock checks in before the
  next minute starts. If it unlocks later, that minute is free and the prediction slips.
- A refill after the last check-in before a lock doesn't stop that lock.
- Someone who's seated at a computer while it restarts is paused.

### Mistakes and large reports
- An extension can't be taken back, a forgotten password reset, or a dismissal undone.
- Reading every page of a report with 200,000 sales takes minutes.
