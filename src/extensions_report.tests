import server/scenarios { move_clock }
import ./scenes { Cafe, field, give_minutes, hired, ordinary, play_to, rows, skip_to, with_cafe }

with scenarios

test "the owner's report adds up each attendant's extensions by Philippine date" {
  with_cafe(cafe => {
    (ana, mia) = (cafe.customer("Ana"), hired(cafe.owner, "mia"))
    _ = cafe.sell(ana, ordinary(60))
    _ = give_minutes(cafe.jun, ana, 5)
    move_clock(6h + 59m)
    for minutes in [10, 15] { _ = give_minutes(mia, ana, minutes) }
    move_clock(1m)
    _ = give_minutes(cafe.jun, ana, 60)

    expect Cafe { ..cafe, owner: cafe.jun }.extensions_on(1).status() == 403
    first = cafe.extensions_on(1, "&limit=2")
    expect rows(first, "totals", ["attendant.name", "extensions", "minutes"])
      == ["mia 2 25", "jun 1 5"]
    expect first.text_at("extensions.0.reason") == "The mouse broke"

    // Being dismissed doesn't take anyone out of it.
    expect cafe.owner.delete("/staff/{first.text_at("totals.0.attendant.id")}").status() == 204
    second = cafe.extensions_on(1, "&cursor={first.text_at("next")}")
    expect second.int_at("extensions.size") == 1 and second.int_at("extensions.0.minutes") == 15
    expect second.text_at("extensions.0.attendant.name") == "mia"

    ever = cafe.owner.get("/reports/extensions?from=0000-01-01&through=9999-12-31")
    expect ever.int_at("totals.0.minutes") == 65
    expect cafe.owner.get("/reports/extensions?from=2027-03-02&through=2027-03-01").status() == 400
  })
}

test "totals go most minutes first, and a tie goes by who gave first" {
  with_cafe(cafe => {
    ana = cafe.customer("Ana")
    (abe, mia, zed) = (hired(cafe.owner, "abe"), hired(cafe.owner, "Mia"), hired(cafe.owner, "Zed"))
    for at, (attendant, minutes) in [(zed, 5), (abe, 5), (mia, 10)] {
      skip_to(at + 1)
      _ = give_minutes(attendant, ana, minutes)
    }

    expect rows(cafe.extensions_on(1), "totals", ["attendant.name"]) == ["Mia", "Zed", "abe"]
  })
}

type Hours = Int where 0 <= it <= 9
type Day = Int where 1 <= it <= 3
type Few = Int where 1 <= it <= 3

// It's given on the hour or a second before, to come close to midnight from both sides.
data Gift { hours_later: Hours, is_early: Bool, is_by_mia: Bool, is_to_ben: Bool }
type Gifts = List<Gift> where it.size <= 10

test "the report's pages and totals agree with a plain list" (
  gifts: Gifts,
  days: [Day; 2],
  limit: Few,
) {
  with_cafe(cafe => {
    (mia, ana, ben) = (hired(cafe.owner, "mia"), cafe.customer("Ana"), cafe.customer("Ben"))
    (from, through) = (min(days[0], days[1]), max(days[0], days[1]))

    // Each gift has its own number of minutes. `second` counts from local midnight on March 1.
    var wanted = List<(Int, Text, Text)>(), second = 17 * 3600
    for at, gift in gifts {
      then =
        max(second, (second / 3600 + gift.hours_later) * 3600 - if gift.is_early { 1 } else { 0 })
      if then > second { move_clock(1s * (then - second)) }

      second = then
      reply = give_minutes(
        if gift.is_by_mia { mia } else { cafe.jun },
        if gift.is_to_ben { ben } else { ana },
        at + 1,
      )
      expect reply.status() == 201
      if from <= second / 86_400 + 1 <= through {
        wanted.push(
          (
            at + 1,
            if gift.is_by_mia { "mia" } else { "jun" },
            if gift.is_to_ben { "Ben" } else { "Ana" },
          )
        )
      }
    }

    var listed = List<(Int, Text, Text)>(), cursor = ""
    loop {
      page = cafe.owner.get(
        "/reports/extensions?from=2027-03-0{from}&through=2027-03-0{through}&limit={limit}&cursor={cursor}"
      )
      for at in 0..page.int_at("extensions.size") {
        line = "extensions.{at}"
        listed.push(
          (
            page.int_at("{line}.minutes"),
            page.text_at("{line}.attendant.name"),
            page.text_at("{line}.customer.name"),
          )
        )
      }

      expect page.int_at("totals.size") == Set.of(wanted.map(gift => gift.1)).size
      for at in 0..page.int_at("totals.size") {
        own = wanted.filter(gift => gift.1 == page.text_at("totals.{at}.attendant.name"))
        expect page.int_at("totals.{at}.extensions") == own.size
        expect page.int_at("totals.{at}.minutes") == own.sum(gift => gift.0)
      }

      if not page.body.contains(`"next"`) { break }
      cursor = page.text_at("next")
    }

    expect listed.sorted() == wanted
  })
}

const tally = ["attendant.name", "count"]

test "pauses and resumes keep a screen unlocked for free, and the report says who made them" {
  with_cafe(cafe => {
    var pcs = [cafe.pc("pc-1")]
    ana = cafe.seated("Ana", "pc-1", ordinary(60))
    for minute in 0..30 {
      for second in [55, 57] {
        play_to(edit pcs, minute, second)
        expect pcs[0].is_unlocked()
        _ = cafe.pause(ana)
        _ = cafe.resume(ana)
      }
    }

    play_to(edit pcs, 30, 10)
    expect cafe.owner.post("/customers/{ana}/pause", "").status() == 200
    play_to(edit pcs, 30, 30)
    expect cafe.owner.delete("/customers/{ana}/seat").status() == 204

    expect cafe.balance(ana) == [0, 0, 3600]
    expect cafe.jun.get("/customers/{ana}/statement").int_at("lines.size") == 1
    report = cafe.extensions_on(1)
    expect report.int_at("totals.size") == 0 and report.int_at("extensions.size") == 0
    expect rows(report, "interruptions", tally) == ["jun 30", "owner 1"]

    expect cafe.extensions_on(2).json_at("interruptions") == "[]"
  })
}

type Which = Int where 0 <= it <= 2
type Action = pause | resume | seat(Which) | unseat | wait(Few) | restart(Which)

// `checks_in` says which computers are heard from afterwards.
data Turn { attendant: Which, is_ben: Bool, action: Action, checks_in: [Bool; 3] }
type Turns = List<Turn> where it.size <= 30

// The unlocked time that a computer's last reply gave, until something cuts it short.
data Grant { customer: Text, until: Moment }

test "whatever the staff do, each reply that they cut short is in the report once" (turns: Turns) {
  set_time_limit(120s)
  with_cafe(cafe => {
    names = ["jun", "mia", "owner"]
    staff = [cafe.jun, hired(cafe.owner, "mia"), cafe.owner]
    var pcs = List.filled_by(3, at => cafe.pc("pc-{at}"))
    both = [cafe.seated("Ana", "pc-0", ordinary(60)), cafe.seated("Ben", "pc-1", ordinary(1))]
    var grants: List<Grant?> = List.filled(3, none), counts = Map<Text, Int>()

    // It's three minutes to midnight, so some of this may belong to the next day.
    var second = (6 * 60 + 57) * 60
    skip_to(0, second)
    for customer in both { _ = cafe.resume(customer) }

    start = Turn { attendant: 0, is_ben: false, action: :resume, checks_in: [true; 3] }
    for turn in [start] + turns {
      (attendant, customer) = (staff[turn.attendant], both[if turn.is_ben { 1 } else { 0 }])
      path = "/customers/{customer}"
      var stopped: List<Int> = []  // the computers that the customer can no longer be playing at
      match turn.action {
        :pause => if attendant.post("{path}/pause", "").status() == 200 { stopped = [0, 1, 2] }
        :resume => _ = attendant.post("{path}/resume", "")
        :seat(at) => if attendant.put("{path}/seat", field("computer", "pc-{at}")).status() == 200 {
          stopped = [(at + 1) % 3, (at + 2) % 3]
        }
        :unseat => if attendant.delete("{path}/seat").status() == 204 { stopped = [0, 1, 2] }
        :wait(n) => {
          second += n * 50
          skip_to(0, second)
        }
        :restart(at) => pcs[at].reboot()
      }

      for at in stopped {
        if grants[at] is some(grant) and grant.customer == customer {
          if Clock.now() < grant.until and second < 7 * 3600 {
            counts.increment(names[turn.attendant])
          }

          grants[at] = none
        }
      }

      for at, edit pc in pcs {
        if not turn.checks_in[at] { continue }
        reply = pc.check_in()
        grants[at] = json.try_decode<Moment>(pc.unlocked_until)
          .map(until => Grant { customer: reply.text_at("customer.id"), until })
      }
    }

    wanted = counts.map((name, count) => (name, count)).sorted_by(((name, count)) => (-count, name))
    expect rows(cafe.extensions_on(1), "interruptions", tally)
      == wanted.map(((name, count)) => "{name} {count}")
  })
}

test "every page has the whole period's interruptions, with ties in the order of names" {
  with_cafe(cafe => {
    var pc = cafe.pc("pc-1")
    ana = cafe.seated("Ana", "pc-1", ordinary(60))
    for attendant in [hired(cafe.owner, "Zed"), cafe.jun, hired(cafe.owner, "abe"), cafe.jun] {
      _ = pc.check_in()
      _ = attendant.post("/customers/{ana}/pause", "")
      _ = cafe.resume(ana)
      _ = give_minutes(attendant, ana, 1)
    }

    first = cafe.extensions_on(1, "&limit=2")
    for page in [first, cafe.extensions_on(1, "&limit=2&cursor={first.text_at("next")}")] {
      expect rows(page, "interruptions", tally) == ["jun 2", "abe 1", "Zed 1"]
      expect page.json_at("interruptions.0.attendant") == page.json_at("totals.0.attendant")
    }
  })
}
