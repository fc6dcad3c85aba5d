import server/scenarios { move_clock }
import ./scenes { hand_over, hand_over_for, hired, ordinary, parts, with_cafe }

with scenarios

const handover = ["what", "attendant.name", "by.name", "expected", "counted", "difference"]

test "a handover covers the caller's own sales since their last one, whatever the clock did" {
  with_cafe(cafe => {
    ana = cafe.customer("Ana")
    _ = cafe.sell(ana, ordinary(60))
    move_clock(each(1h, -1h))
    _ = cafe.sell(ana, ordinary(60))
    expect parts(hand_over(cafe.owner, "1"), handover) == "handover owner owner 0.00 1.00 1.00"

    first = hand_over(cafe.jun, "39.99")
    expect first.status() == 201 and parts(first, handover) == "handover jun jun 40.00 39.99 -0.01"
    expect parts(hand_over(cafe.jun, "0"), handover) == "handover jun jun 0.00 0.00 0.00"

    move_clock(-5m)
    _ = cafe.sell(ana, ordinary(60))
    expect parts(hand_over(cafe.jun, "10000000"), handover)
      == "handover jun jun 20.00 10000000.00 9999980.00"
  })
}

test "only the owner hands over for someone else, even if they've been dismissed" {
  with_cafe(cafe => {
    (mia, jun) = (hired(cafe.owner, "mia"), cafe.staff_id("jun"))
    _ = cafe.sell(cafe.customer("Ana"), ordinary(60))
    for other in [jun[..], "nobody"] { expect hand_over_for(mia, other, "20").status() == 403 }
    expect hand_over_for(mia, cafe.staff_id("mia"), "0").status() == 201
    for unknown in ["", "jun"] {
      expect hand_over_for(cafe.owner, unknown, "20").status() == 404
    }

    for counted in ["-1", "0.001", "10000000.01", "null"] {
      expect hand_over_for(cafe.owner, jun, counted).status() == 400
    }

    expect cafe.owner.delete("/staff/{jun}").status() == 204
    expect parts(hand_over_for(cafe.owner, jun, "20"), handover)
      == "handover jun owner 20.00 20.00 0.00"
  })
}
