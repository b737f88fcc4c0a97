// The reasons for which the book turns down a change.
pub type Refusal =
  | too_few_in_bin(there: Int)
  | too_few_free(free: Int, reserved: Int)
  | too_little_wine(free_ml: Int)
  | too_little_in_bottle(left: Int)
  | kept
  | tired(good_ml: Int)
  | more_than_reserved(reserved: Int)
  | no_room(room: Int)
  | bin_has_bottles(bottles: Int)
  | same_bin
  | bin_exists
  | no_name
  | wine_exists
  | vintage_exists
  | ready_before_harvest
  | bottle_size_is_fixed
  | vintage_was_served
  | wine_was_served
  | missing
  | changed_elsewhere
  | stale_form

pub fn Refusal.message(self) -> Text {
  match self {
    :too_few_in_bin(there) => "That bin has only {there.with_noun("bottle", "bottles")} of it."
    :too_few_free(0, 0) => "There are no sealed bottles of it."
    :too_few_free(free, 0) => "The cellar has only {free.with_noun("bottle", "bottles")} of it."
    :too_few_free(free, reserved) => "Parties have reserved {reserved}, which leaves {free} free."
    :too_little_wine(free_ml) => "Only {free_ml.with_commas()} ml of it can be served."
    :too_little_in_bottle(left) => "That bottle has only {left} ml left."
    :kept => "This vintage is kept for the kitchen, so it can't be sold, poured or reserved."
    :tired(0) => "That wine has been open too long to pour, and is the kitchen's."
    :tired(good_ml) => "Only {good_ml.with_commas()} ml of it can be poured. The rest has been open too long, and is the kitchen's."
    :more_than_reserved(reserved) =>
      "The party reserved only {reserved}. Record any more as a sale."
    :no_room(0) => "That bin is full."
    :no_room(room) => "That bin has room for only {room} more."
    :bin_has_bottles(bottles) =>
      "That bin still has {bottles.with_noun("bottle", "bottles")} in it."
    :same_bin => "Choose another bin to move them to."
    :bin_exists => "Another bin has that name."
    :no_name => "Give it a name."
    :wine_exists => "That wine is in the book already. Add a vintage to it instead."
    :vintage_exists => "This wine has that vintage already."
    :ready_before_harvest => "A vintage can't be ready before its harvest."
    :bottle_size_is_fixed => "The bottle size can't change once a wine has vintages."
    :vintage_was_served => "This vintage can't be removed, since a bottle of it has been sold, drunk at a party or opened."
    :wine_was_served =>
      "This wine can't be removed, since a bottle of it has been sold, drunk at a party or opened."
    :missing => "That is no longer in the book."
    :changed_elsewhere => "Another tab has just changed the book, so this wasn't saved."
    :stale_form => "This has changed since the form was opened. Cancel, and open it again."
  }
}
