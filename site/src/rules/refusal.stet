// The reasons for which the book turns down a change.
pub type Refusal =
  | too_few_in_bin(there: Int)
  | too_few_free(free: Int, reserved: Int)
  | too_little_wine(free_ml: Int)
  | too_little_in_bottle(left: Int)
  | missing

pub fn Refusal.message(self) -> Text {
  match self {
    :too_few_in_bin(there) => "That bin has only {there.with_noun("bottle", "bottles")} of it."
    :too_few_free(free, 0) => "The cellar has only {free.with_noun("bottle", "bottles")} of it."
    :too_few_free(free, reserved) => "Parties have reserved {reserved}, which leaves {free} free."
    :too_little_wine(free_ml) => "Only {free_ml.with_commas()} ml of it can be served."
    :too_little_in_bottle(left) => "That bottle has only {left} ml left."
    :missing => "That is no longer in the book."
  }
}
