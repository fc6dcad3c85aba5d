# Internet Cafe Time

An HTTP service that runs down the prepaid computer time of an internet cafe's customers. It decides
which package pays for each minute, predicts when each screen should lock, returns unconfirmed time
after a blackout, and reports attendants' free extensions to the owner.

As a clock minute starts, it's drawn for each unlocked screen from the first of these that can pay:
a special, a group package, free time, ordinary hours. It's **unconfirmed** until the computer
checks in after its end, and only then charged. If the computer restarts or falls silent instead,
the minute is returned and the customer is paused. NOTES.md has the finer rules, and some questions
for the owner.

## Running it

    stet build
    OWNER_NAME=owner OWNER_PASSWORD='a long password' tmp/main

It listens on 127.0.0.1:8080 (`HOST`, `PORT`) and keeps its data in data/ (`DATA`). The first start
creates the owner's account. This sells an hour and unlocks a screen:

```sh
URL=http://127.0.0.1:8080
call() { curl -s -X "$2" "$URL$3" -H "Authorization: Bearer $1" ${4:+--json "$4"}; echo; }
field() { python3 -c "import json, sys; print(json.load(sys.stdin)['$1'])"; }

OWNER=$(curl -s $URL/login --json '{"name":"owner","password":"a long password"}' | field token)
HOUR=$(call $OWNER POST /offers '{"name":"1 hour","price":20,"gives":{"type":"ordinary","minutes":60}}' | field id)
call $OWNER PUT /computers/pc-1 '{"tier":"standard"}'
PC=$(call $OWNER POST /computers/pc-1/key | field key)

ANA=$(call $OWNER POST /customers '{"name":"Ana"}' | field id)
call $OWNER POST /customers/$ANA/purchases '{"offer":"'$HOUR'"}'
call $OWNER PUT /customers/$ANA/seat '{"computer":"pc-1"}'
call $PC POST /check-in '{"boot_id":"b1","unlocked_until":null}'
```

## Routes
Staff send the token from `POST /login`, and a computer sends its key, as `Authorization: Bearer`.
Give a sale or an extension an `Idempotency-Key` header, so that a retry doesn't count twice. Replies
have times in UTC, while offers' hours and reports' dates are Philippine time. A list that has `next`
goes on at `?cursor=NEXT`.

| Attendants and the owner | Body or query |
|-|-|
| `POST /login`, `POST /logout`, `PUT /password` | `name`, `password`; `old_password`, `new_password` |
| `GET /offers` | The price list |
| `GET /computers` | Every seat, with its `status` and `locks_at` |
| `POST /customers`, `GET /customers` | `name`; `?name=` finds the names that start so |
| `GET /customers/:id` | Their packages and their computer |
| `GET /customers/:id/statement` | What was bought, extended, charged and returned |
| `POST /customers/:id/purchases` | `offer`. The reply is the package, whose id a group is joined by |
| `POST /customers/:id/extensions` | `minutes`, `reason` |
| `PUT`, `DELETE /customers/:id/seat` | `computer`, to seat or move them |
| `POST /customers/:id/pause`, `POST /customers/:id/resume` | |
| `GET /groups/:id`; `PUT`, `DELETE /groups/:id/friends/:customer` | |

| The owner alone | Body or query |
|-|-|
| `GET`, `POST /staff`; `DELETE /staff/:id` | `name`, `password` |
| `POST /offers`, `DELETE /offers/:id` | `name`, `price` in pesos, `gives` |
| `PUT`, `DELETE /computers/:name` | `tier`, which is `standard` or `gaming`, and optionally `rate`, the seconds of ordinary hours that a minute takes. A name has lower-case letters, digits and dashes |
| `POST /computers/:name/key` | Replaces the computer's key, and shows it once |
| `GET /reports/extensions` | `?from=2027-03-01&through=2027-03-31` |

An offer `gives` one of these:

    {"type":"ordinary","minutes":60}
    {"type":"special","tier":"standard","opens":"22:00","closes":"06:00"}
    {"type":"group","tier":"gaming","minutes":600}

### What a computer does
It starts locked, makes up a new `boot_id` at each start, and sends `POST /check-in` about every 20
seconds, even when nobody is there. It keeps the screen unlocked until the latest reply's
`unlocked_until`, and locks at once if that's null. It sends that same value back in its next
check-in, or null if it has had no reply yet. `locks_at` is the predicted end, for a countdown, and
`now` is the service's clock, to measure both against.

## How sure the rules are
**Proved**
- However long the computers are silent, the passing of time charges nobody. Nor does a computer's
  first check-in after a restart, if the service hadn't yet given up on it.
- The decision at a check-in is to charge a minute just if it's over, and the computer says that the
  screen was unlocked to its end. Acting on that decision is only tested.
- Drawing for a minute changes no balance if a special in the customer's wallet covers the seat.
  Ordinary hours are chosen only when nothing else can pay, and something is chosen whenever it can.
- No package ever has more time used and unconfirmed than was bought.

**Checked on every change,** which is refused if it would break one (src/invariants.stet)
- A charged minute lies between two check-ins of its computer, with no restart or silence between.
- No customer has a minute drawn twice, or drawn from a balance while their special covers it.
- A group keeps its size and pays minute for minute, and every balance adds up to the statements.
- A sale or an extension names who made it and when, and is never changed.

**Only tested**
- That screens lock when predicted, that a group can be used to its very last minute, and that
  nobody pays for a minute at a locked screen or past the last check-in before a cut. Generated
  evenings hold the statements against a separate record of the room.
- The report's totals, a special's hours, who may call each route, and crashes and retries.

**Not prevented**
- Only whole minutes are charged, and nothing limits how many part-minutes a customer gets. An
  attendant who pauses and resumes someone in every minute keeps the screen unlocked for as long as
  they like. Nothing is charged, and nothing shows on the statement or in the owner's report.
- If the service's clock jumps ahead by too little to look like a silence, up to two minutes that it
  skipped are charged.
- The service believes what a computer says about its own screen.
