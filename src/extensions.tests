import server/scenarios
import ./scenes { give_minutes, group, ordinary, play, refusal, rows, time_at, with_cafe }

with scenarios

test "free minutes are used before ordinary hours, and are whole minutes on any seat" {
  with_cafe(cafe => {
    var pcs = [cafe.pc("rig-1", "gaming")]
    ana = cafe.seated("Ana", "rig-1", ordinary(3))
    expect give_minutes(cafe.jun, ana, 5).int_at("minutes_left") == 5
    expect pcs[0].check_in().text_at("locks_at") == time_at(8)
    play(edit pcs, 5)
    expect cafe.balance(ana) == [0, 0, 180]

    expect give_minutes(cafe.jun, ana, 0).status() == 400
    expect give_minutes(cafe.jun, "nobody", 5).status() == 404
  })
}

test "an extension past a quota is refused, and isn't in the report" {
  with_cafe(cafe => {
    (ana, ben) = (cafe.customer("Ana"), cafe.customer("Ben"))
    for _ in 0..10 { _ = give_minutes(cafe.jun, ana, 100_000) }
    expect refusal(give_minutes(cafe.jun, ana, 1)) == "409 balance_too_large"
    for _ in 0..20 { _ = cafe.sell(ben, group(5)) }
    expect refusal(give_minutes(cafe.jun, ben, 1)) == "409 too_many_packages"
    expect rows(cafe.extensions_on(1), "totals", ["extensions", "minutes"]) == ["10 1000000"]
  })
}
