// Why a system couldn't be made, or couldn't give what it was asked for.

pub type Refusal = | needs_rounding

Refusal is Shown {
  fn text(self) -> Text {
    match self {
      :needs_rounding => "a rate or a frequency isn't a fraction, and rounding wasn't allowed"
    }
  }
}
