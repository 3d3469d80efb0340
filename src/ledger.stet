// Where issued feed went, for one feeding or for a whole crop. The fields can only be written here.
import json { Json }
import server/store

pub type Ledger {
  pub readonly issued_g: Size,
  pub readonly given_g: Size,
  pub readonly returned_g: Size,
  pub readonly spilled_g: Size,
}
  claim @issued_g == @given_g + @returned_g + @spilled_g

pub Ledger is Json, store.Row

// A ration counts as given until the hand says otherwise.
pub fn Ledger.new(issued_g: Size) -> Ledger {
  claim result.issued_g == issued_g and result.given_g == issued_g

  Ledger { issued_g, given_g: issued_g, returned_g: 0, spilled_g: 0 }
}

// Replaces what's recorded as returned and spilled. Returns none if that's more than was issued.
pub fn Ledger.with_unused(self, returned_g: Size, spilled_g: Size) -> Ledger? {
  claim (result is none) == (returned_g + spilled_g > @issued_g)
  claim if result is some(after) {
    after.issued_g == @issued_g and after.returned_g == returned_g and after.spilled_g == spilled_g
  }

  given_g = try Size.of(@issued_g - returned_g - spilled_g)
  Ledger { issued_g: @issued_g, given_g, returned_g, spilled_g }
}

// Scales `whole` by the share of the issued feed that went in, rounding down.
pub fn Ledger.given_share_of(self, whole: Size) -> Size {
  claim result <= whole

  if @given_g == @issued_g { return whole }
  whole.mul_div(@given_g, @issued_g, :floor) else never
}

pub fn Ledger.plus(self, other: Ledger) -> Ledger {
  claim result.issued_g == @issued_g + other.issued_g
  claim result.returned_g == @returned_g + other.returned_g
  claim result.spilled_g == @spilled_g + other.spilled_g

  Ledger {
    issued_g: @issued_g + other.issued_g,
    given_g: @given_g + other.given_g,
    returned_g: @returned_g + other.returned_g,
    spilled_g: @spilled_g + other.spilled_g,
  }
}
