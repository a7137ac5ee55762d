// One heir's list and account, in their own valuations. Amounts are in cents.
import ./division { Division }
import ./estate { Cents, Estate, Fate, Lot, MarkedLot, Parts }
import ./instalments { Schedule }
import ./move_rules
import ./settlement { value_received }
import ./terms { Terms }

// A lot, as one heir may see it.
pub data Entry { name: Text, contents: List<Text>, valuation: Cents, sale_price: Cents, fate: Fate }

pub data Statement {
  heir: Size,
  names: List<Text>,  // every heir's, to say who gets each lot
  parts: Parts,
  total_parts: Parts,
  cash_limit: Cents,
  bequests: List<Text>,
  entries: List<Entry>,  // every lot that isn't marked, so that they can check the totals
  account: Account,
  deferral: Deferral? = none,    // none unless they owe or wait
  marked: List<MarkedLot> = [],  // what's sold by the executor's choice
}

// When an heir's balance moves, with the terms and their own limits.
pub data Deferral { schedule: Schedule, terms: Terms, yearly_limit: Cents, wait_limit: Cents }

// How an heir's balance comes about, in cents.
pub data Account {
  lots_value: Int,  // all the lots that aren't marked, whoever gets them
  estate_cash: Cents,
  marked_proceeds: Cents = 0,
  fair_share: Int,      // their share of those three, rounded down
  surplus: Int,         // what they get beyond that, which is negative for a shortfall
  value_received: Int,  // the lots that they get, including any that they keep free
  cash: Int,            // their whole balance, which they pay if it's negative
}

// What the lots that an heir keeps free of charge are worth to them.
spec fn value_kept_free(lots: [Lot], fates: [Fate], heir: Size) -> Int {
  require lots.size <= fates.size, every lot in lots { heir < lot.valuations.size }

  range_list(0, lots.size).sum(at => {
    if fates[at] == :kept_free(heir) { lots[at].valuations[heir] } else { 0 }
  })
}

fn account_for(division: Division, heir: Size) -> Account {
  proved require heir < division.estate.heirs.size
  spec estate = division.estate
  claim result.cash == division.cash[heir] and result.estate_cash == estate.cash
  claim result.marked_proceeds == estate.marked.sum(lot => lot.sale_price)
  claim result.lots_value == estate.lots.sum(lot => lot.valuations[heir])
  claim result.value_received
    == value_received(estate.lots, division.fates, heir)
      + value_kept_free(estate.lots, division.fates, heir)
  claim result.fair_share
    == (result.lots_value + estate.cash + result.marked_proceeds) * estate.heirs[heir].parts
      / estate.whole()
  claim result.fair_share + result.surplus == result.value_received + result.cash

  var lots_value = 0, received = 0
  for at, lot in division.estate.lots {
    invariant received
      == value_received(estate.lots[..at], division.fates, heir)
        + value_kept_free(estate.lots[..at], division.fates, heir)

    lots_value += lot.valuations[heir]
    if division.fates[at].recipient() == heir { received += lot.valuations[heir] }
  }

  worth = lots_value + division.estate.cash_to_split()
  parts = division.estate.heirs[heir].parts
  fair_share = Int(i128(worth) * parts / division.estate.total_parts())
  cash = division.cash[heir]
  surplus = received + cash - fair_share
  Account {
    lots_value,
    estate_cash: division.estate.cash,
    marked_proceeds: division.estate.marked_proceeds(),
    fair_share,
    surplus,
    value_received: received,
    cash,
  }
}

// An heir's share of what selling everything but the bequests would bring, rounded down.
spec fn share_of_sale(estate: Estate, heir: Size) -> Int {
  require heir < estate.heirs.size

  (estate.funds() + estate.lots.sum(lot => lot.sale_price)) * estate.heirs[heir].parts
    / estate.whole()
}

// Whether an heir is due less than they'd get if everything were sold.
pub fn would_gain_by_sale(division: Division, heir: Size) -> Bool {
  require heir < division.estate.heirs.size

  spec own = account_for(division, heir)
  claim result == (own.value_received + own.cash < share_of_sale(division.estate, heir))

  estate = division.estate
  account = account_for(division, heir)
  proceeds = estate.cash_to_split() + estate.lots.sum(lot => lot.sale_price)
  account.fair_share + account.surplus
    < i128(proceeds) * estate.heirs[heir].parts / estate.total_parts()
}

// An heir who values nothing below its sale price is due at least their share of a sale.
pub proof fn writing_sale_prices_is_safe(division: Division, heir: Size) {
  spec estate = division.estate

  require heir < estate.heirs.size
  require every lot in estate.lots { lot.valuations[heir] >= lot.sale_price }

  spec account = statement_for(division, heir).account
  claim account.fair_share + account.surplus >= share_of_sale(estate, heir)

  if estate.heirs[heir].parts > 0 {
    move_rules.sale_prices_are_realized(estate, division.fates, heir)
  }

  due = value_received(estate.lots, division.fates, heir) + division.cash[heir]
  prove due >= share_of_sale(estate, heir)
  prove value_kept_free(estate.lots, division.fates, heir) >= 0
}

fn entry_for(lot: Lot, fate: Fate, heir: Size) -> Entry {
  Entry {
    name: lot.name,
    contents: lot.contents,
    valuation: lot.valuations[heir],
    sale_price: lot.sale_price,
    fate,
  }
}

fn deferral_for(division: Division, heir: Size) -> Deferral? {
  proved require heir < division.estate.heirs.size

  schedule = division.schedules[heir]
  if schedule.later == 0 { return none }
  own = division.estate.heirs[heir]
  Deferral {
    schedule,
    terms: try division.estate.terms,
    yearly_limit: own.yearly_limit,
    wait_limit: own.wait_limit,
  }
}

pub fn statement_for(division: Division, heir: Size) -> Statement {
  require heir < division.estate.heirs.size

  // It shows the division's own payment and fates, with this heir's valuations.
  claim result.heir == heir and result.names == division.estate.heirs.map(each => each.name)
  claim result.parts == division.estate.heirs[heir].parts
    and result.total_parts == division.estate.whole()
  claim result.cash_limit == division.estate.heirs[heir].cash_limit
  claim result.account == account_for(division, heir) and result.account.cash == division.cash[heir]
  claim result.entries.size == division.estate.lots.size
  claim every at, lot in division.estate.lots {
    result.entries[at].name == lot.name
      and result.entries[at].contents == lot.contents
      and result.entries[at].sale_price == lot.sale_price
      and result.entries[at].fate == division.fates[at]
      and result.entries[at].valuation == lot.valuations[heir]
  }

  claim result.marked == division.estate.marked

  // It has everything that was left to them, and nothing that was left to another.
  claim result.bequests
    == division.estate.bequests.filter(bequest => bequest.heir == heir).map(bequest => bequest.item)

  // It has their own schedule and limits if they owe or wait, and otherwise nothing on instalments.
  claim (result.deferral is none) == (division.schedules[heir].later == 0)
  claim if result.deferral is some(deferral) {
    deferral.schedule == division.schedules[heir]
      and deferral.terms == division.estate.terms
      and deferral.yearly_limit == division.estate.heirs[heir].yearly_limit
      and deferral.wait_limit == division.estate.heirs[heir].wait_limit
  }

  estate = division.estate
  Statement {
    heir,
    names: estate.heirs.map(each => each.name),
    parts: estate.heirs[heir].parts,
    total_parts: estate.total_parts(),
    cash_limit: estate.heirs[heir].cash_limit,
    bequests: estate.bequests.filter(bequest => bequest.heir == heir).map(bequest => bequest.item),
    entries: List.filled_by(
      estate.lots.size,
      at => entry_for(estate.lots[at], division.fates[at], heir),
    ),
    account: account_for(division, heir),
    deferral: deferral_for(division, heir),
    marked: estate.marked,
  }
}

// Whether two divisions differ at most in the other heirs' valuations, limits and payments. If this
// heir neither owes nor waits, the terms may differ too.
pub spec fn look_alike(a: Division, b: Division, heir: Size) -> Bool {
  heir < a.estate.heirs.size
    and a.estate.heirs.map(each => each.parts) == b.estate.heirs.map(each => each.parts)
    and a.estate.heirs.map(each => each.name) == b.estate.heirs.map(each => each.name)
    and a.estate.heirs[heir] == b.estate.heirs[heir]
    and a.estate.cash == b.estate.cash
    and a.estate.bequests == b.estate.bequests
    and a.estate.marked == b.estate.marked
    and a.fates == b.fates
    and a.cash[heir] == b.cash[heir]
    and a.schedules[heir].later == b.schedules[heir].later
    and (a.schedules[heir].later == 0
      or (a.schedules[heir] == b.schedules[heir] and a.estate.terms == b.estate.terms))
    and every at, lot in a.estate.lots {
      lot.name == b.estate.lots[at].name
        and lot.contents == b.estate.lots[at].contents
        and lot.sale_price == b.estate.lots[at].sale_price
        and lot.valuations[heir] == b.estate.lots[at].valuations[heir]
    }
}

// A statement tells an heir nothing about the others' figures, beyond each lot's fate and what
// this heir's own payments are.
pub proof fn statement_is_private(a: Division, b: Division, heir: Size) {
  require look_alike(a, b, heir)
  claim statement_for(a, heir) == statement_for(b, heir)

  prove a.estate.lots.map(lot => lot.valuations[heir])
    == b.estate.lots.map(lot => lot.valuations[heir])
  prove value_received(a.estate.lots, a.fates, heir) == value_received(b.estate.lots, b.fates, heir)
  prove value_kept_free(a.estate.lots, a.fates, heir)
    == value_kept_free(b.estate.lots, b.fates, heir)
}
