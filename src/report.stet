// The executor's summary and an heir's statement, as text. `format_table` and `line` replace any
// control characters in a name, so that it can't forge a row.
import decimal
import printf
import unicode
import ./division { Division }
import ./estate { Cents, Estate, Fate, Parts }
import ./instalments { Instalment }
import ./knaster
import ./settlement
import ./shares { Share }
import ./statement {
  Account, Deferral, Entry, Statement, look_alike, statement_for, would_gain_by_sale,
}
import ./terms { Terms }

type Row = List<Text>

const free_remark = "free of charge"

fn money(cents: Int) -> Text { decimal.text(cents, 2).with_commas() }

fn line(text: Str) -> Text { printf.replace_control_chars(text) + "\n" }

fn share(parts: Parts, total_parts: Parts) -> Share {
  Share.of(parts, total_parts) else panic("an heir's parts are among the total")
}

// A lot's own row, with these cells after its name, and then a row for each item if it's a set.
fn rows_for_lot(name: Str, contents: [Text], take cells: Row) -> List<Row> {
  cells.insert(0, "  {name}")
  var rows: List<Row> = [cells]
  for item in contents { rows.push(["    - {item}"]) }
  rows
}

fn sale_cells(price: Int, reason: Str) -> Row { ["sold", "for {money(price)}, {reason}"] }

fn outcome(estate: Estate, fate: Fate, first_choice: Fate, sale_price: Int) -> Row {
  match fate {
    :to_heir(heir) => [
      estate.heirs[heir].name,
      if fate == first_choice { "" } else { "reassigned" },
    ]
    :kept_free(heir) => [estate.heirs[heir].name, free_remark]
    :sold => {
      reason = if fate == first_choice { "nobody wanted it" } else { "to meet the cash limits" }
      sale_cells(sale_price, reason)
    }
  }
}

fn belongings_table(division: Division) -> Text {
  estate = division.estate
  var rows: List<Row> = [["Belongings", "Go to"]]
  for bequest in estate.bequests {
    rows.push(["  {bequest.item}", estate.heirs[bequest.heir].name, "bequest"])
  }

  first = knaster.first_choices(estate)
  for at, lot in estate.lots {
    cells = outcome(estate, division.fates[at], first[at], lot.sale_price)
    rows.append(rows_for_lot(lot.name, lot.contents, cells))
  }

  marked = estate.marked.flat_map(lot => {
    rows_for_lot(lot.name, lot.contents, sale_cells(lot.sale_price, "by the executor's choice"))
  })

  unicode.format_table(rows + marked, [])
}

fn has_debt(division: Division) -> Bool { division.schedules.any(own => own.later < 0) }

// What moves now, which is everything unless there's a debt.
fn cash_table(division: Division) -> Text {
  estate = division.estate
  now = division.schedules.map(own => own.now)
  heading = if has_debt(division) { "Cash now" } else { "Cash" }
  var rows: List<Row> = [[heading, "Share", "Paid in", "Paid out"]]
  for at, heir in estate.heirs {
    cash = now[at]
    rows.push([
      "  {heir.name}",
      "{share(heir.parts, estate.total_parts())}",
      if cash < 0 { money(-cash) } else { "" },
      if cash < 0 { "" } else { money(cash) },
    ])
  }

  var proceeds: Int = estate.marked_proceeds()
  for at, lot in estate.lots {
    if division.fates[at] is :sold { proceeds += lot.sale_price }
  }

  paid_in = estate.cash + proceeds + now.sum(cash => max(-cash, 0))
  rows.push(["  The estate's cash", "", money(estate.cash)])
  rows.push(["  Sale proceeds", "", money(proceeds)])
  rows.push(["  Total", "", money(paid_in), money(now.sum(cash => max(cash, 0)))])
  unicode.format_table(rows, [:left, :right, :right, :right])
}

fn terms_text(terms: Terms) -> Text {
  "over {terms.years.with_noun("year", "years")} at {terms.interest}"
}

fn debts_table(division: Division, terms: Terms) -> Text {
  var rows: List<Row> = [["Instalments {terms_text(terms)}", "Owes", "Waits for"]]
  for at, own in division.schedules {
    name = "  {division.estate.heirs[at].name}"
    if own.later < 0 { rows.push([name, money(-own.later)]) }
    if own.later > 0 { rows.push([name, "", money(own.later)]) }
  }

  owed = division.schedules.sum(own => max(-own.later, 0))
  awaited = division.schedules.sum(own => max(own.later, 0))
  rows.push(["  Total", money(owed), money(awaited)])
  unicode.format_table(rows, [:left, :right, :right])
}

// What some instalments come to, and the interest in that. They're all paid, or all received.
fn amount_cells(instalments: [Instalment]) -> Row {
  amount = instalments.sum(each => each.amount())
  [money(amount.abs()), money(instalments.sum(each => each.interest).abs())]
}

fn year_table(division: Division, year: Size) -> Text {
  var rows: List<Row> = [
    ["Year {year + 1}", "Paid in", "Interest in it", "Paid out", "Interest in it"],
  ]
  var paid_in = List<Instalment>(), paid_out = List<Instalment>()
  for at, own in division.schedules {
    name: Row = ["  {division.estate.heirs[at].name}"]
    instalment = own.years[year]
    if own.later < 0 {
      rows.push(name + amount_cells([instalment]))
      paid_in.push(instalment)
    } else if own.later > 0 {
      rows.push(name + ["", ""] + amount_cells([instalment]))
      paid_out.push(instalment)
    }
  }

  total: Row = ["  Total"]
  rows.push(total + amount_cells(paid_in) + amount_cells(paid_out))
  unicode.format_table(rows, [:left, :right, :right, :right, :right])
}

// What the executor may want to look into before she acts.
fn cautions(division: Division) -> List<Text> {
  var notes = List<Text>()
  if division.lacked_room() {
    more = money(division.missing_room)
    notes.push("Instalments weren't used. The heirs would have to wait for {more} more.")
  }

  for bequest in division.estate.bequests {
    set = bequest.taken_from else continue
    notes.push("\"{bequest.item}\" is bequeathed, so it was taken out of the set \"{set}\".")
  }

  for at, lot in division.estate.lots {
    if settlement.price(lot, division.fates[at]) < lot.sale_price {
      notes.push("\"{lot.name}\" would sell for more than any heir valued it.")
    }
  }

  for at, heir in division.estate.heirs {
    if would_gain_by_sale(division, at) {
      notes.push(
        "\"{heir.name}\" would get more if everything were sold. Check their low valuations."
      )
    }
  }

  if not division.is_best {
    notes.push("There were too many plans to try them all. Another might give up less value.")
  }

  if division.may_have_missed_a_sparing_plan() {
    notes.push("No plan was found that avoids selling the lots of heirs who aren't short.")
  }

  notes
}

// Who gets what and who pays what. It has nobody's valuations, but an heir who owes pays just their
// cash limit now.
pub fn summary(division: Division) -> Text {
  var sections: List<Text> = [belongings_table(division), cash_table(division)]
  if has_debt(division) and division.estate.terms is some(terms) {
    sections.push(debts_table(division, terms))
    for year in 0..terms.years { sections.push(year_table(division, year)) }
  }

  notes = cautions(division)
  if not notes.is_empty() {
    sections.push("Notes\n" + notes.map(note => line("  {note}")).join(""))
  }

  sections.join("\n")
}

fn remark(entry: Entry) -> Text {
  match entry.fate {
    :to_heir(_) => ""
    :kept_free(_) => free_remark
    :sold => "for {money(entry.sale_price)}"
  }
}

fn entry_rows(entries: [Entry]) -> List<Row> {
  entries.flat_map(entry => {
    rows_for_lot(entry.name, entry.contents, [money(entry.valuation), remark(entry)])
  })
}

// A heading and its rows, or nothing if there are none.
fn under_heading(heading: Str, rows: [Row]) -> List<Row> {
  if rows.is_empty() { return [] }
  top: List<Row> = [[], [heading, "Your valuation"]]
  top + rows
}

// Names the difference between an heir's share and what's due to them. A lot that they valued and
// that's kept free is part of it, though it yields no surplus and wasn't reassigned or sold.
table difference_label(is_gain: Bool, valued_a_free_lot: Bool) -> Str {
  true  | false => "Plus your part of the surplus"
  false | false => "Less the shortfall from lots reassigned or sold"
  true  | true  => "Plus your net gain, counting lots kept free"
  false | true  => "Less the shortfall, counting lots kept free"
}

fn account_rows(own: Statement) -> List<Row> {
  account = own.account
  own_share = share(own.parts, own.total_parts)
  valued_a_free_lot = own.entries.any(entry => entry.fate is :kept_free(_) and entry.valuation > 0)
  difference = difference_label(account.surplus >= 0, valued_a_free_lot)
  var rows: List<Row> = [
    [],
    ["Your account, in your own valuations"],
    ["  All the belongings, apart from bequests", money(account.lots_value)],
    ["  The estate's cash", money(account.estate_cash)],
  ]

  if not own.marked.is_empty() {
    rows.push(["  Sold by the executor's choice", money(account.marked_proceeds)])
  }

  rows + [
    ["  Your share of those ({own_share})", money(account.fair_share)],
    ["  {difference}", money(account.surplus.abs())],
    ["  Due to you", money(account.fair_share + account.surplus)],
    ["  Less the belongings that you receive", money(account.value_received)],
    ["  Balance", money(account.cash)],
  ]
}

// Every lot, under the heir who gets it, and then those that are sold.
fn lot_rows(own: Statement) -> List<Row> {
  received = own.entries.filter(entry => entry.fate.recipient() == own.heir)
  var rows = under_heading("You receive", entry_rows(received))
  for other, name in own.names {
    if other == own.heir { continue }
    theirs = own.entries.filter(entry => entry.fate.recipient() == other)
    rows.append(under_heading("{name} receives", entry_rows(theirs)))
  }

  sold = own.entries.filter(entry => entry.fate is :sold)
  marked = own.marked.flat_map(lot => {
    rows_for_lot(lot.name, lot.contents, ["", "for {money(lot.sale_price)}"])
  })

  rows + under_heading("Sold", entry_rows(sold) + marked)
}

fn schedule_table(deferral: Deferral) -> Text {
  schedule = deferral.schedule
  direction = if schedule.later < 0 { "You pay" } else { "You receive" }
  var rows: List<Row> = [
    ["Your instalments, {terms_text(deferral.terms)}", direction, "Interest in it"],
    ["  Now", money(schedule.now.abs())],
  ]

  for year, instalment in schedule.years {
    name: Row = ["  Year {year + 1}"]
    rows.push(name + amount_cells([instalment]))
  }

  rows.push(["  Total interest", "", money(schedule.total_interest().abs())])
  unicode.format_table(rows, [:left, :right, :right])
}

fn deferred_closing_lines(deferral: Deferral, cash_limit: Cents) -> Text {
  schedule = deferral.schedule
  now = money(schedule.now.abs())
  interest = money(schedule.total_interest().abs())
  later = "{money(schedule.later.abs())} later, plus {interest} in interest"
  if schedule.later < 0 {
    return line("You pay {now} now, and {later}.")
      + line("Your limits are {money(cash_limit)} now and {money(deferral.yearly_limit)} a year.")
  }

  line("You receive {now} in cash now, and {later}.")
    + line("You agreed to wait for up to {money(deferral.wait_limit)}.")
}

fn closing_line(own: Statement) -> Text {
  cash = own.account.cash
  if cash < 0 {
    return "You pay {money(-cash)}. Your limit is {money(own.cash_limit)}."
  }

  if own.parts == 0 {
    return "You have no share in the rest of the estate, and nothing to pay."
  }

  "You receive {money(cash)} in cash."
}

// This is given the Statement and not the Division, so it can't show anyone else's figures.
pub fn statement_text(own: Statement) -> Text {
  var rows = List<Row>()
  if not own.bequests.is_empty() {
    rows = [[], ["Left to you in the will"]]
    for item in own.bequests { rows.push(["  {item}"]) }
  }

  // Someone who only has a bequest valued nothing, and has no account.
  if own.parts > 0 {
    rows.append(lot_rows(own))
    rows.append(account_rows(own))
  }

  table = unicode.format_table(rows, [:left, :right])
  ending = if own.deferral is some(deferral) {
    schedule_table(deferral) + "\n" + deferred_closing_lines(deferral, own.cash_limit)
  } else {
    line(closing_line(own))
  }

  line("Statement for {own.names[own.heir]}") + table + "\n" + ending
}

// An heir reads the same words whatever the others' valuations and limits were, as long as each lot
// has the same fate and this heir has the same payments.
pub proof fn statement_text_is_private(a: Division, b: Division, heir: Size) {
  require look_alike(a, b, heir)
  claim statement_text(statement_for(a, heir)) == statement_text(statement_for(b, heir))

  statement.statement_is_private(a, b, heir)
}
