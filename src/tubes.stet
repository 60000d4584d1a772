// One tube, and how much it has warmed. Other modules can't write its fields.
import server/store

pub type Barcode = Text where is_barcode(it)

// Warmth is in degree-seconds: the degrees above the vault's temperature, times the seconds spent
// there.
pub type Warmth = Int where it >= 0

fn is_barcode(text: Str) -> Bool {
  1 <= text.size <= 16 and text.bytes.all(c => c is 'A'..='Z' | '0'..='9')
}

pub type Tube {
  pub readonly barcode: Barcode,
  pub readonly allowance: Warmth,
  pub readonly exposure: Warmth,
}
  // **Allowance.** No tube is ever over its allowance, wherever it has been.
  claim @exposure <= @allowance

pub Tube is store.Row, Equal

pub fn Tube.new(barcode: Barcode, allowance: Warmth, exposure: Warmth = 0) -> Tube {
  require exposure <= allowance

  Tube { barcode, allowance, exposure }
}

pub fn Tube.allowance_left(self) -> Warmth { @allowance - @exposure }

pub fn Tube.can_take(self, warmth: Int) -> Bool {
  claim result == (@exposure + warmth <= @allowance)

  warmth <= @allowance - @exposure
}

pub fn Tube.warm(edit self, warmth: Warmth) {
  proved require @can_take(warmth)

  @exposure += warmth
}
