const standard = Seat { tier: :standard, rate: 60 }
const gaming = Seat { tier: :gaming, rate: 90 }
const night = Window { opens: 100, closes: 200 }

fn package(kind: Kind, bought: Seconds) -> Package { Package { kind, bought } }

test "a special pays inside its window, for the seats that it covers" {
  wallet = [package(:ordinary, 600), Package(:special(:standard, night))]
  expect [99, 100, 199, 200].map(minute => payer(wallet, standard, minute) else -1) == [0, 1, 1, 0]
  expect payer(wallet, gaming, 150) == 0
  expect payer([Package(:special(:gaming, night))], each(standard, gaming), 150) == 0
}

test "packages pay in order: standard groups, gaming groups, free time, ordinary hours" {
  kinds: List<Kind> = [:ordinary, :free, :group(:gaming), :group(:standard), :group(:standard)]
  var wallet = kinds.map(kind => package(kind, 60)), order = List<Int>()
  while payer(wallet, standard, 0) is some(at) {
    wallet[at].hold(60)
    order.push(at)
  }

  expect order == [3, 4, 2, 1, 0]
}

test "a gaming minute takes more of ordinary hours, and a standard group can't pay for it" {
  expect payer([package(:ordinary, 89), package(:group(:standard), 600)], gaming, 0) is none
  expect payer([package(:ordinary, 90)], gaming, 0) == 0
  expect payer([], standard, 0) is none
}

test "a package isn't spent while some of it may come back" {
  var group = package(:group(:standard), 60)
  group.hold(60)
  expect group.left() == 0 and not group.is_spent(0)
  group.give_back(60)
  group.hold(60)
  group.confirm(60)
  expect group.is_spent(0)
}
