// Why an inventory can be refused, and the words for each reason.
part of inventory

// Why an inventory was refused. No message gives a valuation or a limit, since those are private.
pub type Problem =
  | repeated_heir(heir: Text)
  | repeated_item(item: Text)
  | shares_not_whole(parts: Int, out_of: Int)
  | shares_too_fine
  | unknown_legatee(item: Text, heir: Text)
  | outside_its_set(item: Text)
  | set_of_one(set: Text)
  | no_sale_price(item: Text)
  | no_valuation(heir: Text, item: Text)
  | repeated_valuation(heir: Text, item: Text)
  | unknown_item(heir: Text, item: Text)
  | too_valuable
  | no_terms(heir: Text, field: Text)
  | marked_without_price(item: Text)
  | marked_bequest(item: Text)
  | set_partly_marked(set: Text, unmarked: Text)
  | marked_for_nothing(item: Text)

pub Problem is Shown {
  fn text(self) -> Text {
    match self {
      :repeated_heir(heir) => "two heirs are named \"{heir}\""
      :repeated_item(item) => "two items are named \"{item}\""
      :shares_not_whole(parts, out_of) =>
        "the shares add up to {parts}/{out_of}, and not to the whole"
      :shares_too_fine => "the shares have no common denominator up to {max_parts.with_commas()}"
      :unknown_legatee(item, heir) => "\"{item}\" is left to \"{heir}\", who isn't among the heirs"
      :outside_its_set(item) => "\"{item}\" has the name of a set that it isn't in; put it in the set, or rename one of them"
      :set_of_one(set) => "only one item is in the set \"{set}\"; check how the others spell it"
      :no_sale_price(item) => "\"{item}\" needs a sale_price, in case nobody can afford it"
      :no_valuation(heir, item) =>
        "\"{heir}\" hasn't valued \"{item}\"; if they don't want it, write what it would sell for"
      :repeated_valuation(heir, item) => "\"{heir}\" has valued \"{item}\" twice"
      :unknown_item(heir, item) => "\"{heir}\" has valued \"{item}\", which isn't among the items"
      :too_valuable => "the estate could come to more than {(max_cents / 100).with_commas()}"
      :no_terms(heir, field) => "\"{heir}\" has a {field}, but the inventory has no terms"
      :marked_without_price(item) => "\"{item}\" needs a sale_price, since it's marked to be sold"
      :marked_bequest(item) => "\"{item}\" is bequeathed, so it can't be marked to be sold"
      :set_partly_marked(set, unmarked) => "only part of the set \"{set}\" is marked to be sold; mark \"{unmarked}\" too, or take what's marked out of the set"
      :marked_for_nothing(item) => "\"{item}\" is marked to be sold for nothing, but an heir wants it; unmark it, or check its sale_price"
    }
  }
}
