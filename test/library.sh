#!/bin/sh
# Adds the library to a new project, as a user would, and calls what README.md's programs don't.
# test/readme.py runs those. This runs in an empty folder.
set -eu
project=$(cd "$(dirname "$0")/.." && pwd)

stet new user tool empty
cd user
stet add "$project" family/heirlooms
cp "$project/examples/family.json" src/
cat > src/main.stet <<'STET'
import family/heirlooms { Estate, Heir, Lot, MarkedLot, Rate, Terms, divide, statement_for }

const entered: [u8] = embed "family.json"

fn main() {
  estate = Estate {
    cash: 0,
    heirs: [
      Heir { name: "Ann", parts: 2, cash_limit: 5_000_00 },
      Heir { name: "Ben", parts: 1, cash_limit: 0 },
    ],
    lots: [Lot { name: "Letters", sale_price: 0, valuations: [0, 500_00] }],
  }

  [fate] = divide(estate).fates else panic("one lot")
  if fate is :kept_free(winner) { Console.print("kept free by {winner}") }
  if fate.recipient() is some(heir) { Console.print("goes to {heir}") }

  Console.print("{divide(heirlooms.read_estate(entered)).cash}")
  _ = heirlooms.read_estate(`{"cash": 0, "items": [], "heirs": []}`) catch heirlooms.Problem(e) {
    Console.print("{e}")
  }

  piano = Lot { name: "Piano", sale_price: 4_000_00, valuations: [9_000_00, 6_300_00] }
  on_credit = divide(Estate {
    cash: 0,
    lots: [piano],
    terms: Terms { years: 2, interest: Rate { basis_points: 350 } },
    heirs: [
      Heir { name: "Ann", parts: 2, cash_limit: 400_00, yearly_limit: 1_100_00 },
      Heir { name: "Ben", parts: 1, cash_limit: 0, wait_limit: 2_000_00 },
    ],
  })

  ann = on_credit.schedules[0]
  Console.print("{ann.now} {ann.years.map(year => year.amount())}")
  if statement_for(on_credit, 1).deferral is some(deferral) {
    Console.print("{deferral.schedule.later} {deferral.schedule.total_interest()}")
  }

  car = MarkedLot { name: "Car", sale_price: 12_000_00 }
  with_car = divide(Estate { ..estate, lots: [piano], marked: [car] })
  Console.print("{with_car.cash} {statement_for(with_car, 1).account.marked_proceeds}")
  Console.print("{heirlooms.Money.units(4_000_00)}")
}
STET

stet run src/main.stet > printed
diff - printed <<'TEXT'
kept free by 1
goes to 1
[-2367500, 2642500, 2425000]
the shares add up to 0/1, and not to the whole
-40000 [-107000, -103500]
200000 10500
[560000, 640000] 1200000
4000.00
TEXT
