import server/scenarios
import ./scenes { group, ordinary, special, with_cafe }

with scenarios

test "friends join and leave, and the minutes stay with the package" {
  with_cafe(cafe => {
    (ana, ben) = (cafe.customer("Ana"), cafe.customer("Ben"))
    barkada = cafe.sell(ana, group(300))
    for _ in 0..2 { expect cafe.join(barkada, ben).int_at("friends.size") == 2 }
    expect cafe.show(ben).int_at("packages.size") == 1

    expect cafe.leave(barkada, ana).text_at("friends.0.name") == "Ben"
    expect cafe.show(ana).int_at("packages.size") == 0
    expect cafe.leave(barkada, ben).int_at("friends.size") == 0
    expect cafe.join(barkada, ana).int_at("minutes_left") == 300
    expect cafe.join(barkada, "nobody").status() == 404
  })
}

test "nobody can join someone's ordinary hours or special" {
  with_cafe(cafe => {
    (ana, ben) = (cafe.customer("Ana"), cafe.customer("Ben"))
    package = cafe.sell(ana, each(ordinary(60), special("22:00", "06:00")))
    expect cafe.join(package, ben).status() == 404
    expect cafe.leave(package, ana).status() == 404
    expect cafe.jun.get("/groups/{package}").status() == 404
  })
}
