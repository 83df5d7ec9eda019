// Why a system couldn't be made, or why a system or a signal couldn't give what it was asked for.

pub type Refusal =
  | left_side_is_zero
  | right_order_is_higher
  | digits_out_of_range
  | needs_rounding
  | no_impulse_response
  | wrong_number_of_values

Refusal is Shown {
  fn text(self) -> Text {
    match self {
      :left_side_is_zero => "the left side is all zero"
      :right_order_is_higher => "the right side has a higher order than the left"
      :digits_out_of_range => "rounding takes between 1 and 100 significant digits"
      :needs_rounding => "a rate or a frequency isn't a fraction, and rounding wasn't allowed"
      :no_impulse_response => "both sides have the same order, and no signal holds an impulse"
      :wrong_number_of_values => "there must be as many starting values as the system's order"
    }
  }
}
