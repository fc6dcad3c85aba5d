// Prepaid time, and the choice of which package pays for a minute.
import server/store
import ./clock { Minute, Window }

pub type Tier = standard | gaming

// Time that was bought for gaming seats is good on standard ones too.
pub table Tier.covers(self, seat: Tier) -> Bool {
  :standard | :gaming => false
  _         | _       => true
}

// Balances are in seconds, because a gaming minute may take a minute and a half of ordinary hours.
pub type Seconds = Size

// The seconds of ordinary hours that one minute at a seat takes.
pub type Rate = Int where 60 <= it <= 600

pub data Seat { tier: Tier, rate: Rate }

// A special has no balance: it pays for every minute of its window.
pub type Kind = special(Tier, Window) | group(Tier) | free | ordinary

// A minute is `held` from its start, and `used` once its computer confirms it.
pub type Package {
  pub readonly kind: Kind,
  pub readonly bought: Seconds = 0,
  pub readonly held: Seconds = 0,
  pub readonly used: Seconds = 0,
}
  claim @held + @used <= @bought

pub Package is store.Row

pub fn Package.new(kind: Kind) -> Package { Package { kind } }

pub fn Package.left(self) -> Seconds { @bought - @held - @used }

pub fn Package.add(edit self, seconds: Seconds) { @bought += seconds }

pub fn Package.take_back(edit self, seconds: Seconds) {
  require seconds <= @left()

  @bought -= seconds
}

pub fn Package.hold(edit self, seconds: Seconds) {
  require seconds <= @left()

  @held += seconds
}

pub fn Package.confirm(edit self, seconds: Seconds) {
  require seconds <= @held

  @held -= seconds
  @used += seconds
}

pub fn Package.give_back(edit self, seconds: Seconds) {
  require seconds <= @held

  @held -= seconds
}

// Whether it can never pay for anything again. Held time may still come back.
pub fn Package.is_spent(self, now: Minute) -> Bool {
  if @kind is :special(_, window) { window.closes <= now } else { @is_used_up() }
}

pub fn Package.is_used_up(self) -> Bool { @kind is not :special(_, _) and @used == @bought }

// Each of a group's sales gives at least a minute, so it has none only once all of them are voided.
pub fn Package.is_voided_group(self) -> Bool { @kind is :group(_) and @bought == 0 }

// What one minute at this seat takes from the balance.
pub fn Package.cost(self, seat: Seat) -> Seconds {
  match @kind {
    :special(_, _) => 0
    :group(_) | :free => 60
    :ordinary => seat.rate
  }
}

pub fn Package.can_pay(self, seat: Seat, minute: Minute) -> Bool {
  claim result == match @kind {
    :special(_, _) => is_valid_special(self, seat, minute)
    :group(tier) => (tier is :gaming or seat.tier is :standard) and @held + @used + 60 <= @bought
    :free => @held + @used + 60 <= @bought
    :ordinary => @held + @used + seat.rate <= @bought
  }

  applies = match @kind {
    :special(tier, window) => tier.covers(seat.tier) and window.has(minute)
    :group(tier) => tier.covers(seat.tier)
    :free | :ordinary => true
  }

  applies and @cost(seat) <= @left()
}

// The package with the lowest rank pays, so that the time which is good for the most lasts longest.
table rank(kind: Kind) -> Int {
  :special(_, _)    => 0
  :group(:standard) => 1
  :group(:gaming)   => 2
  :free             => 3
  :ordinary         => 4
}

// Returns the position of the package that pays for this minute. The first one wins a tie.
pub fn payer(wallet: [Package], seat: Seat, minute: Minute) -> Size? {
  // Nobody is locked out while they have time for this seat.
  claim (result is none) == every package in wallet { not package.can_pay(seat, minute) }
  claim if result is some(at) { at < wallet.size and wallet[at].can_pay(seat, minute) }

  // No balance runs down while a special covers the seat.
  claim if any package in wallet { is_valid_special(package, seat, minute) } {
    result is some(at) and wallet[at].cost(seat) == 0
  }

  // Ordinary hours pay only when nothing else can.
  claim if result is some(at) and wallet[at].kind is :ordinary {
    every package in wallet {
      package.kind is :ordinary or not package.can_pay(seat, minute)
    }
  }

  // The others go in README.md's order too.
  claim if result is some(at) {
    every other, package in wallet {
      if package.can_pay(seat, minute) {
        place_in_line(wallet[at]) < place_in_line(package)
          or (place_in_line(wallet[at]) == place_in_line(package) and at <= other)
      }
    }
  }

  var best: Size? = none
  for at, package in wallet {
    if not package.can_pay(seat, minute) { continue }
    if best is some(other) and rank(wallet[other].kind) <= rank(package.kind) { continue }
    best = at
  }

  best
}

pub spec fn is_valid_special(package: Package, seat: Seat, minute: Minute) -> Bool {
  package.kind is :special(tier, window)
    and (tier is :gaming or seat.tier is :standard)
    and window.opens <= minute < window.closes
}

pub spec fn place_in_line(package: Package) -> Int {
  match package.kind {
    :special(_, _) => 1
    :group(tier) => if tier is :standard { 2 } else { 3 }
    :free => 4
    :ordinary => 5
  }
}
