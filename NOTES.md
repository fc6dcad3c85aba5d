# Notes

## Open questions for the owner
SPEC.md is a short brief. Each question has the answer that the service gives today.

- **How much pricier is a gaming machine?** The owner sets a rate for each computer. Unless they do,
  a gaming minute takes 90 seconds of ordinary hours. A special or a group package is sold for
  standard seats or for gaming seats, and one for standard seats pays nothing on a gaming machine.
- **Does a blackout or a pause make a special last longer?** No. A special is a stretch of the
  night, and it ends on the clock. The attendant can make up for it with a free extension.
- **Who pays for part of a minute?** The cafe. Only whole clock minutes are charged, so the seconds
  after a screen unlocks, and before a pause, a move or a power cut, are free.
- **Is a broken network a power cut?** Yes, since the service can't tell them apart. Someone who
  pulls the cable gets up to three free minutes, and then needs the attendant to unlock the screen.
- **Can a sale be undone?** No. There are no refunds, and only specials expire.

## Rules that must always hold
1. Nobody is charged past the last check-in before a power cut.
2. Ordinary hours never run down while a valid special covers the seat.
3. A group package gives out exactly the minutes bought, however many friends join or leave.
4. Nobody is charged for a minute that they couldn't use, or twice for the same minute.
5. The screen locks when the service said it would, unless something has changed since.
6. Every free extension is in the owner's report, under the attendant who gave it.
