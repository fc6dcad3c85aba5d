import server/scenarios { move_clock }
import ./scenes { give_minutes, hired, ordinary, play, time_at, with_cafe }

with scenarios

test "free minutes are used before ordinary hours, and are whole minutes on any seat" {
  with_cafe(cafe => {
    var pcs = [cafe.pc("rig-1", "gaming")]
    ana = cafe.seated("Ana", "rig-1", ordinary(3))
    expect give_minutes(cafe.jun, ana, 5).int_at("minutes_left") == 5
    expect pcs[0].check_in().text_at("locks_at") == time_at(8)
    play(edit pcs, 5)
    expect cafe.balance(ana) == [0, 0, 180]

    expect give_minutes(cafe.jun, ana, 0).status() == 400
    expect give_minutes(cafe.jun, "nobody", 5).status() == 404
  })
}

test "the owner's report adds up each attendant's extensions by Philippine date" {
  with_cafe(cafe => {
    (ana, mia) = (cafe.customer("Ana"), hired(cafe.owner, "mia"))
    _ = cafe.sell(ana, ordinary(60))
    _ = give_minutes(cafe.jun, ana, 5)
    move_clock(6h + 59m)
    for minutes in [10, 15] { _ = give_minutes(mia, ana, minutes) }
    move_clock(1m)
    _ = give_minutes(cafe.jun, ana, 60)

    monday = "/reports/extensions?from=2027-03-01&through=2027-03-01"
    expect cafe.jun.get(monday).status() == 403
    first = cafe.owner.get("{monday}&limit=2")
    totals = [0, 1].map(
      at => ["attendant.name", "extensions", "minutes"]
        .map(part => first.json_at("totals.{at}.{part}"))
        .join(" ")
    )
    expect totals == [`"mia" 2 25`, `"jun" 1 5`]
    expect first.text_at("extensions.0.reason") == "The mouse broke"

    // Being dismissed doesn't take anyone out of it.
    expect cafe.owner.delete("/staff/{first.text_at("totals.0.attendant.id")}").status() == 204
    second = cafe.owner.get("{monday}&cursor={first.text_at("next")}")
    expect second.int_at("extensions.size") == 1 and second.int_at("extensions.0.minutes") == 15
    expect second.text_at("extensions.0.attendant.name") == "mia"

    ever = cafe.owner.get("/reports/extensions?from=0000-01-01&through=9999-12-31")
    expect ever.int_at("totals.0.minutes") == 65
    expect cafe.owner.get("/reports/extensions?from=2027-03-02&through=2027-03-01").status() == 400
  })
}
