// What can be wrong with the contract form or with May it run?, and what the page says of it.
import ../rules/catalog { Axis }

pub type Flaw =
  | unpicked(Axis, Text)
  | mistyped_first_day
  | mistyped_last_day
  | no_seller
  | no_buyer
  | buyer_is_seller
  | no_element
  | nothing_picked(Axis)
  | no_first_day
  | days_out_of_order

// Only the flaws of the lowest rank are named. The slips share theirs, since a field that looks
// filled in and doesn't count is easy to miss. Anything else is asked for one thing at a time.
table rank(flaw: Flaw) -> Int {
  :unpicked(_, _)             => 0
  :mistyped_first_day         => 0
  :mistyped_last_day          => 0
  :no_seller                  => 1
  :no_buyer                   => 2
  :buyer_is_seller            => 3
  :no_element                 => 4
  :nothing_picked(:territory) => 5
  :nothing_picked(:language)  => 6
  :nothing_picked(:format)    => 7
  :no_first_day               => 8
  :days_out_of_order          => 9
}

pub fn advice(flaws: [Flaw]) -> Text {
  lowest = flaws.map(rank).min()
  flaws.filter(it => rank(it) == lowest).map(it => it.sentence()).join(" ")
}

pub fn Flaw.sentence(self) -> Text {
  match self {
    :unpicked(axis, text) => "“{text}” in {axis.label} isn't picked. Pick it, or clear it."
    :mistyped_first_day => "The first day isn't a date. Correct it."
    :mistyped_last_day => "The last day isn't a date. Correct it, or clear it."
    :no_seller => "Choose a seller."
    :no_buyer => "Choose a buyer."
    :buyer_is_seller => "The buyer has to be someone other than the seller."
    :no_element => "Choose at least one element."
    :nothing_picked(axis) => "Choose at least one {axis.name}."
    :no_first_day => "Enter the first day."
    :days_out_of_order => "The last day can't be before the first."
  }
}
