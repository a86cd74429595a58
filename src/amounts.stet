// Exact shares of a product. A percentage of a percentage has twice the places, and blends nest to
// any depth, so these have as many digits as they need and are rounded only to be shown.
import big { Nat }
import ./percents { Percent, Points }

// A Percent's units, as a fraction of the whole, have this many decimal places.
pub const percent_places = 11

// The fraction `units` / 10^`places` of the whole.
pub type Amount { pub readonly units: Nat, pub readonly places: Size }

// The amount in units of 10^-places. Claims use it with at least the amount's own places.
pub spec fn Amount.scaled(self, places: Int) -> Int {
  @units.value() * big.power(10, max(places - @places, 0))
}

pub fn Amount.zero() -> Amount { Amount { units: Nat.zero(), places: 0 } }

pub fn Amount.whole() -> Amount { Amount { units: Nat.from_u64(1), places: 0 } }

pub fn Amount.of(percent: Percent) -> Amount { Amount.whole().times(percent) }

pub fn Amount.is_zero(self) -> Bool { @units.is_zero() }

fn Amount.units_at(self, places: Size) -> Nat {
  require places >= @places
  claim result.value() == @scaled(places)

  @units.mul(Nat.from_u64(10).pow(places - @places))
}

pub fn Amount.times(self, percent: Percent) -> Amount {
  Amount { units: @units.mul(Nat.from_u64(u64(percent.units))), places: @places + percent_places }
}

pub fn Amount.share_of(self, other: Amount) -> Amount {
  Amount { units: @units.mul(other.units), places: @places + other.places }
}

pub fn Amount.plus(self, other: Amount) -> Amount {
  places = max(@places, other.places)
  Amount { units: @units_at(places).add(other.units_at(places)), places }
}

// Returns -1, 0 or 1, as this amount is less than, equal to or greater than the other.
pub fn Amount.compare(self, other: Amount) -> Int {
  places = max(@places, other.places)
  @units_at(places).compare(other.units_at(places))
}

// Returns how far this amount is above the limit, or none if it isn't above it.
pub fn Amount.excess_over(self, limit: Percent) -> Amount? {
  allowed = Amount.of(limit)
  places = max(@places, allowed.places)
  units = try @units_at(places).checked_sub(allowed.units_at(places))
  if units.is_zero() { none } else { Amount { units, places } }
}

pub type Direction = down | up

// Writes the amount as a percentage, with the places that a limit can have. The top of a range is
// rounded up, so it's shown as over a limit exactly when it is.
pub fn Amount.show(self, rounding: Direction) -> Text {
  places = max(@places, percent_places)
  division = @units_at(places).div_rem(Nat.from_u64(10).pow(places - percent_places))
    else panic("a power of ten isn't zero")
  carry: u64 = if rounding is :up and not division.remainder.is_zero() { 1 } else { 0 }
  digits = division.quotient.add(Nat.from_u64(carry)).decimal().pad_start(Points.places + 1, '0')
  point = digits.size - Points.places
  "{digits[..point]}.{digits[point..]}".without_trailing_zeros()
}
