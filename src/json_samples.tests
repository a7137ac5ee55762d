// Inventories for the tests, as the JSON that an executor would write. Amounts are in whole units,
// and a field that isn't given is left out.
import ./inventory { Money }

fn object(fields: [Text?]) -> Text { "\{" + fields.filter_map(field => field).join(", ") + "}" }

fn raw_field(key: Str, json: Str?) -> Text? { "\"{key}\": {try json}" }

fn text_field(key: Str, text: Str?) -> Text? { raw_field(key, "\"{try text}\"") }

fn amount_field(key: Str, amount: Money?) -> Text? {
  raw_field(key, (try amount).text().without_trailing_zeros())
}

// `sell` is JSON, so that it can be something other than true or false.
pub fn item_json(
  name: Str,
  sale_price: Money? = none,
  set: Str? = none,
  left_to: Str? = none,
  sell: Str? = none,
) -> Text {
  object([
    text_field("name", name),
    amount_field("sale_price", sale_price),
    text_field("set", set),
    text_field("left_to", left_to),
    raw_field("sell", sell),
  ])
}

pub fn heir_json(
  name: Str,
  valuations: [(Str, Int)],
  share: Str = "1/2",
  cash_limit: Money = 0,
  yearly_limit: Money? = none,
  wait_limit: Money? = none,
) -> Text {
  object([
    text_field("name", name),
    text_field("share", share),
    amount_field("cash_limit", cash_limit),
    amount_field("yearly_limit", yearly_limit),
    amount_field("wait_limit", wait_limit),
    raw_field("valuations", object(valuations.map(((item, value)) => raw_field(item, "{value}")))),
  ])
}

// `terms` is the JSON between that field's braces.
pub fn inventory_json(items: [Text], heirs: [Text], cash: Money = 0, terms: Str? = none) -> Text {
  object([
    terms.map(fields => "\"terms\": \{{fields}}"),
    amount_field("cash", cash),
    raw_field("items", "[{items.join(", ")}]"),
    raw_field("heirs", "[{heirs.join(", ")}]"),
  ])
}
