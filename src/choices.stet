// What may be done with each lot when someone is short of cash, and what each choice costs.
import ./estate { Estate, Fate, Lot }
import ./settlement { exact_cash_from, price }

// One possible fate of a lot, compared with its first choice.
pub data Choice {
  fate: Fate,
  cost: i128,        // See `cost_of_moving`. It's 0 only for the first choice.
  cash: List<i128>,  // the exact change in each heir's cash
}

// A lot's first choice, and then its others from the cheapest.
pub type Choices = List<Choice>

// Costs add up so that a cent of value outweighs any number of sales, and a sale outweighs any
// number of reassignments. A sale above the highest valuation is no gain, or it would be made when
// nobody needed it.
fn cost_of_moving(lot: Lot, first: Fate, fate: Fate, lot_count: Size) -> i128 {
  value_lost = max(price(lot, first) - price(lot, fate), 0)
  sales = if fate is :sold { 1 } else { 0 }
  base = i128(lot_count) + 1
  (value_lost * base + sales) * base + 1
}

// Nobody gets a lot for less than a sale would bring, unless its winner would have too.
fn may_pass_to(estate: Estate, lot: Lot, winner: Size, heir: Size) -> Bool {
  heir != winner
    and estate.heirs[heir].parts > 0
    and lot.valuations[heir] >= min(lot.sale_price, lot.valuations[winner])
}

pub fn choices_for(estate: Estate, lot: Lot, first: Fate, may_sell: Bool) -> Choices {
  var fates: List<Fate> = [first]
  if first is :to_heir(winner) {
    for heir in 0..estate.heirs.size {
      if may_pass_to(estate, lot, winner, heir) { fates.push(:to_heir(heir)) }
    }

    if may_sell { fates.push(:sold) }
  }

  before = exact_cash_from(estate, lot, first)
  var choices = fates.map(fate => {
    after = exact_cash_from(estate, lot, fate)
    Choice {
      fate,
      cost: if fate == first { 0 } else { cost_of_moving(lot, first, fate, estate.lots.size) },
      cash: List.filled_by(after.size, heir => after[heir] - before[heir]),
    }
  })

  choices.sort_by(choice => choice.cost)
  choices
}

// A choice for each lot, with running totals.
pub type Plan {
  pub readonly picks: List<Size>,  // a position in each lot's choices
  pub readonly cost: i128,
  pub readonly headroom: List<i128>,  // how much more each heir could pay, exactly
}

// The plan of first choices, which leaves the heirs this headroom.
pub fn Plan.new(lot_count: Size, take headroom: List<i128>) -> Plan {
  Plan { picks: List.filled(lot_count, Size(0)), cost: 0, headroom }
}

pub fn Plan.pick(edit self, lots: [Choices], lot: Size, pick: Size) {
  before = lots[lot][@picks[lot]]
  after = lots[lot][pick]
  @picks[lot] = pick
  @cost += after.cost - before.cost
  for heir, edit room in @headroom { room += after.cash[heir] - before.cash[heir] }
}

pub fn Plan.is_affordable(self) -> Bool { @headroom.all(room => room >= 0) }

// How far the heirs are over their limits in all, exactly.
pub fn Plan.shortfall(self) -> i128 { @headroom.sum(room => max(-room, 0)) }
