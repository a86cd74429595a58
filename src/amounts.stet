// Exact shares of a product. A percentage of a percentage has twice the places, and blends nest to
// any depth, so these have as many digits as they need and are rounded only to be shown.
import big { Nat }
import ./percents { Percent, Points }

// A Percent's units, as a fraction of the whole, have this many decimal places.
pub const percent_places = 11

// The fraction `units` / 10^`places` of the whole.
pub type Amount { pub readonly units: Nat, pub readonly places: Size }

// The amount in units of 10^-places. Claims use it with at least the amount's own places.
pub spec fn Amount.scaled(self, places: Int) -> Int { @units.value() * pow10(places - @places) }

pub fn Amount.zero() -> Amount { Amount { units: Nat.zero(), places: 0 } }

pub fn Amount.whole() -> Amount { Amount { units: Nat.from_u64(1), places: 0 } }

pub fn Amount.of(percent: Percent) -> Amount { Amount.whole().times(percent) }

pub fn Amount.is_zero(self) -> Bool {
  claim result == (@units.value() == 0)

  @units.is_zero()
}

fn power_of_ten(exponent: Size) -> Nat {
  claim result.value() == pow10(exponent)

  proof powers_agree(exponent)
  Nat.from_u64(10).pow(exponent)
}

proof fn powers_agree(exponent: Int) { claim big.power(10, exponent) == pow10(exponent) }

// Counting in finer units multiplies every amount by the same factor.
pub proof fn rescaled(amount: Amount, coarse: Int, fine: Int) {
  require amount.places <= coarse <= fine
  claim amount.scaled(fine) == amount.scaled(coarse) * pow10(fine - coarse)
}

pub fn Amount.units_at(self, places: Size) -> Nat {
  require places >= @places
  claim result.value() == @scaled(places)

  @units.mul(power_of_ten(places - @places))
}

pub fn Amount.times(self, percent: Percent) -> Amount {
  claim result.places == @places + percent_places
  claim every fine: Int {
    result.scaled(fine) == percent.units * @scaled(fine - percent_places)
  }

  Amount { units: @units.mul(Nat.from_u64(u64(percent.units))), places: @places + percent_places }
}

pub fn Amount.share_of(self, other: Amount) -> Amount {
  Amount { units: @units.mul(other.units), places: @places + other.places }
}

pub fn Amount.plus(self, other: Amount) -> Amount {
  claim result.places == max(@places, other.places)
  claim every fine: Int {
    if fine >= result.places { result.scaled(fine) == @scaled(fine) + other.scaled(fine) }
  }

  places = max(@places, other.places)
  sum = Amount { units: @units_at(places).add(other.units_at(places)), places }
  prove every fine: Int {
    if fine >= places { sum.scaled(fine) == @scaled(fine) + other.scaled(fine) }
  } by {
    rescaled(self, places, fine)
    rescaled(other, places, fine)
  }

  sum
}

// Whether the amount, as a percentage, is more than the limit.
pub spec fn Amount.is_above(self, limit: Percent) -> Bool {
  @units.value() * pow10(percent_places) > limit.units * pow10(@places)
}

pub proof fn is_above_at(amount: Amount, places: Int) {
  require places >= max(amount.places, percent_places)
  claim every limit: Percent {
    amount.is_above(limit) == (amount.scaled(places) > limit.units * pow10(places - percent_places))
  }

  pow10_of_sum(amount.places, places - amount.places)
  pow10_of_sum(percent_places, places - percent_places)
}

// Returns -1, 0 or 1, as this amount is less than, equal to or greater than the other.
pub fn Amount.compare(self, other: Amount) -> Int {
  claim every fine: Int {
    if fine >= max(@places, other.places) { result == (@scaled(fine) - other.scaled(fine)).sign() }
  }

  places = max(@places, other.places)
  prove every fine: Int {
    if fine >= places {
      (@scaled(fine) - other.scaled(fine)).sign() == (@scaled(places) - other.scaled(places)).sign()
    }
  } by {
    rescaled(self, places, fine)
    rescaled(other, places, fine)
  }

  @units_at(places).compare(other.units_at(places))
}

// Returns how far this amount is above the limit, or none if it isn't above it.
pub fn Amount.excess_over(self, limit: Percent) -> Amount? {
  claim (result is not none) == @is_above(limit)

  allowed = Nat.from_u64(u64(limit.units)).mul(power_of_ten(@places))
  units = try @units.mul(power_of_ten(percent_places)).checked_sub(allowed)
  if units.is_zero() { none } else { Amount { units, places: @places + percent_places } }
}

pub type Direction = down | up

// Returns the amount as a whole number of a Percent's units.
fn Amount.rounded(self, rounding: Direction) -> Nat {
  spec exact = @units.value() * pow10(percent_places)
  spec unit = pow10(@places)
  claim match rounding {
    :down => exact - unit < result.value() * unit <= exact
    :up => exact <= result.value() * unit < exact + unit
  }

  // Rounding up never hides an excess, and never makes one up.
  claim every limit: Percent {
    if rounding is :up { (result.value() > limit.units) == @is_above(limit) }
  }

  division = @units.mul(power_of_ten(percent_places)).div_rem(power_of_ten(@places))
    else panic("a power of ten isn't zero")
  carry: u64 = if rounding is :up and not division.remainder.is_zero() { 1 } else { 0 }
  division.quotient.add(Nat.from_u64(carry))
}

// Writes the amount as a percentage, with the places that a limit can have. The top of a range is
// rounded up, so it's shown as over a limit exactly when it is.
pub fn Amount.show(self, rounding: Direction) -> Text {
  digits = @rounded(rounding).decimal().pad_start(Points.places + 1, '0')
  point = digits.size - Points.places
  "{digits[..point]}.{digits[point..]}".without_trailing_zeros()
}
