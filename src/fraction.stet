// Exact fractions. Each generation doubles a denominator, so they soon outgrow an Int.
import big { Nat }

pub data Fraction { numerator: Nat, denominator: Nat } where not denominator.is_zero()

pub type FourPlaces = Decimal(4)

pub fn Fraction.new(numerator: Size, denominator: Size) -> Fraction {
  Fraction { numerator: whole(numerator), denominator: whole(denominator) }
}

pub fn whole(number: Size) -> Nat { Nat.from_u64(u64(number)) }

pub fn Fraction.exceeds(self, other: Fraction) -> Bool {
  claim result
    == (@numerator.value() * other.denominator.value()
      > other.numerator.value() * @denominator.value())

  @numerator.mul(other.denominator).compare(other.numerator.mul(@denominator)) > 0
}

pub fn Fraction.of_rounded_down(self, number: Nat) -> Nat {
  divided(@numerator.mul(number), @denominator)
}

// In lowest terms, as in "3/16" or "2".
pub fn Fraction.exact_text(self) -> Text {
  common = @numerator.gcd(@denominator)
  (top, bottom) = (divided(@numerator, common), divided(@denominator, common))
  if bottom == whole(1) { "{top}" } else { "{top}/{bottom}" }
}

fn divided(number: Nat, by: Nat) -> Nat {
  number.div_rem(by)?.quotient else panic("a denominator's factor isn't zero")
}

// This is rounded, so it's only for people to read.
pub fn Fraction.percent(self) -> FourPlaces {
  millionths =
    @numerator.to_integer().mul_int(1_000_000).div_rounded(@denominator.to_integer(), :half_up)
  FourPlaces.units(millionths?.to_int() else panic("a share is a small number"))
}

expect Fraction(6, 32).exact_text() == "3/16" and Fraction(6, 32).percent() == 18.75
expect Fraction(0, 32).exact_text() == "0" and Fraction(8, 4).exact_text() == "2"
expect Fraction(2, 3).percent() == 66.6667
