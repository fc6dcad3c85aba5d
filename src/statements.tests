import server/scenarios { move_clock }
import ./scenes { give_minutes, ordinary, play, rows, special, time_at, with_cafe }

with scenarios

const line = ["what", "kind", "seconds"]

test "a statement shows who paid for each minute, and what a blackout returned" {
  with_cafe(cafe => {
    var pcs = [cafe.pc("pc-1")]
    ana = cafe.seated("Ana", "pc-1", ordinary(30))
    _ = cafe.sell(ana, special("17:05", "17:10"))
    _ = give_minutes(cafe.jun, ana, 1)
    _ = pcs[0].check_in()
    play(edit pcs, 12)
    move_clock(1h)

    newest = cafe.jun.get("/customers/{ana}/statement?limit=5")
    expect rows(newest, "lines", line) == [
      "returned ordinary 180",
      "charged ordinary 120",
      "charged special 0",
      "charged ordinary 180",
      "charged free 60",
    ]
    expect newest.text_at("lines.1.until") == time_at(12)
    expect newest.text_at("lines.2.at") == time_at(5)
      and newest.text_at("lines.2.until") == time_at(10)

    oldest = cafe.jun.get("/customers/{ana}/statement?cursor={newest.text_at("next")}")
    expect rows(oldest, "lines", line)
      == ["extended free 60", "bought special 0", "bought ordinary 1800"]
    expect oldest.json_at("lines.2.price") == "20.00" and oldest.int_at("lines.2.seconds") == 1800
    expect cafe.jun.get("/customers/nobody/statement").status() == 404
  })
}
