// Plays generated shifts through the real server, and holds each reply and the report against a
// plain list of what was done. The list knows nothing of shifts, and is written from NOTES.md.
import server/scenarios { Reply, TestClient, move_clock, power_loss, start }
import ./scenes {
  Cafe, field, hand_over_for, hired, open_in, ordinary, parts, skip_to, totals_in, void, with_cafe,
}
import ./state { Money }

with scenarios

const names = ["jun", "Mia", "owner"]
const owner = 2
const prices: [Money; 3] = [0.01, 12.50, 1_000_000]

type Which = Int where 0 <= it <= 2
type Jump = minutes_on | day_on | minutes_back | day_back

type Step =
  | sell(Which, Which)              // by, and the price
  | void(Which, Which)              // by, and how many sales back
  | hand_over(Which, Which, Which)  // by, for, and which price is counted
  | jump(Jump)
  | restart

type Steps = List<Step> where it.size <= 25

// `amount` is the price, or what was counted.
data Deed {
  what: Text,
  minute: Int,
  cash_of: Int,
  by: Int,
  amount: Money,
  sale: Text = "",
  expected: Money = 0,
  is_open: Bool = true,
}

fn Deed.line(self) -> Text {
  who = "{@what} {names[@cash_of]} {names[@by]}"
  if @what != "handover" { return "{who} {@sale} {@amount}" }
  "{who} {@expected} {@amount} {@amount - @expected}"
}

fn line_in(reply: Reply, under: Str = "") -> Text {
  who = parts(reply, ["what", "attendant.name", "by.name"], under)
  if not who.starts_with("handover") { return "{who} {parts(reply, ["sale", "price"], under)}" }
  "{who} {parts(reply, ["expected", "counted", "difference"], under)}"
}

fn total(deeds: [Deed], what: Str) -> Money {
  deeds.filter(it => it.what == what).sum(it => it.amount)
}

// `minute` counts from 17:00 on March 1, so this begins five minutes before midnight.
data Till {
  cafe: Cafe,
  staff: List<TestClient>,
  customers: List<Text>,
  offers: List<Text>,
  minute: Int = 7 * 60 - 5,
  deeds: List<Deed> = [],
}

fn Till.open_deeds(self, cash_of: Int) -> List<Deed> {
  @deeds.filter(it => it.is_open and it.cash_of == cash_of)
}

fn Till.expected(self, cash_of: Int) -> Money {
  total(@open_deeds(cash_of), "sale") - total(@open_deeds(cash_of), "void")
}

fn Till.sell(edit self, by: Which, price: Which) {
  buyer = @customers[@deeds.size % 2]
  sale =
    @staff[by].post("/customers/{buyer}/purchases", field("offer", @offers[price])).text_at("sale")
  @deeds.push(Deed { what: "sale", minute: @minute, cash_of: by, by, amount: prices[price], sale })
}

fn Till.try_void(edit self, by: Which, back: Which) {
  sold = copy @deeds.filter(it => it.what == "sale").reversed()[back]
  reply = void(@staff[by], sold.sale)
  if by != owner and not (sold.by == by and sold.is_open and @minute < sold.minute + 10) {
    expect reply.status() == 403
  } else if @deeds.count(it => it.sale == sold.sale) > 1 {
    expect reply.text_at("error") == "already_voided"
  } else {
    cash_of = if sold.is_open { sold.by } else { by }
    deed = Deed { ..sold, what: "void", minute: @minute, cash_of, by, is_open: true }
    expect line_in(reply) == deed.line()
    @deeds.push(deed)
  }
}

fn Till.try_handover(edit self, by: Which, cash_of: Which, amount: Money) {
  reply = hand_over_for(@staff[by], @cafe.staff_id(names[cash_of]), "{amount}")
  if by != owner and by != cash_of {
    expect reply.status() == 403
    return
  }

  deed = Deed {
    what: "handover",
    minute: @minute,
    cash_of,
    by,
    amount,
    expected: @expected(cash_of),
  }

  expect line_in(reply) == deed.line()
  @deeds.push(deed)
  for edit covered in @deeds {
    if covered.cash_of == cash_of { covered.is_open = false }
  }
}

table minutes_of(jump: Jump) -> Int {
  :minutes_on   => 5
  :day_on       => 1440
  :minutes_back => -5
  :day_back     => -1440
}

fn Till.take_step(edit self, step: Step) {
  match step {
    :sell(by, price) => @sell(by, price)
    :void(by, back) => @try_void(by, back)
    :hand_over(by, cash_of, price) => @try_handover(by, cash_of, prices[price])
    :jump(jump) => {
      @minute += minutes_of(jump)
      move_clock(1m * minutes_of(jump))
    }
    :restart => {
      power_loss()
      start([])
    }
  }
}

fn Till.expect_report(self, dates: Str, deeds: [Deed], limit: Int) {
  var totals = List<Text>(), open = List<Text>()
  for who, name in names {
    if not @open_deeds(who).is_empty() { open.push("{name} {@expected(who)}") }
    own = deeds.filter(it => it.cash_of == who)
    if own.is_empty() { continue }
    counted = total(own, "handover")
    difference = counted - own.sum(it => it.expected)
    totals.push("{name} {total(own, "sale")} {total(own, "void")} {counted} {difference}")
  }

  var lines = List<Text>(), times = List<Text>(), cursor = ""
  loop {
    page = @cafe.owner.get("/reports/sales?{dates}&limit={limit}&cursor={cursor}")
    expect totals_in(page) == totals and open_in(page) == open
    for at in 0..page.int_at("lines.size") {
      lines.push(line_in(page, "lines.{at}."))
      times.push(page.text_at("lines.{at}.at"))
    }

    if not page.contains(`"next"`) { break }
    expect page.int_at("lines.size") == limit and lines.size < deeds.size
    cursor = page.text_at("next")
  }

  expect times.is_sorted() and lines.sorted() == deeds.map(it => it.line()).sorted()
}

test "the till agrees with a plain list, whatever the staff and the clock do" (
  steps: Steps,
  limit: Which,
) {
  set_time_limit(120s)
  with_cafe(cafe => {
    var till = Till {
      cafe,
      staff: [cafe.jun, hired(cafe.owner, "Mia"), cafe.owner],
      customers: ["Ana", "Ben"].map(name => cafe.customer(name)),
      offers: prices.map(price => cafe.offer(ordinary(60), "{price}")),
    }

    skip_to(till.minute)
    for step in [Step.sell(0, 0), :sell(1, 1), :sell(0, 2)] + steps { till.take_step(step) }
    till.expect_report("from=0000-01-01&through=9999-12-31", till.deeds, limit + 1)
    for day in [1, 2] {
      on_day = till.deeds.filter(it => (it.minute + 17 * 60).floor_div(1440) + 1 == day)
      till.expect_report("from=2027-03-0{day}&through=2027-03-0{day}", on_day, limit + 1)
    }
  })
}
