# Heirlooms

A library, with a small command, that divides an estate's belongings among heirs with unequal shares, by their sealed valuations.

Specific bequests come out first. Each remaining *lot* (an item, or a set that must stay together) goes to the heir who values it most, and cash payments balance the shares, by Knaster's method. If someone can't afford their payment, lots are reassigned or sold, giving up as little value as it can. Each heir gets a list and an account in their own valuations. [NOTES.md](NOTES.md) has the open questions and the finer rules.

## Running it

    stet build
    tmp/main divide examples/family.json           # for the executor
    tmp/main statement examples/family.json Cleo   # for one heir

In that example Ann values the cabin, the piano and the sailboat most, but can find only 25,000:

    Belongings        Go to
      Wedding ring    Cleo   bequest
      Cabin           Ann
      Piano           Ben    reassigned
      Dining set      Cleo
        - Table
        - Six chairs
      Sailboat        sold   for 9,000.00, to meet the cash limits
      Quilt           Cleo

    Cash                 Share    Paid in   Paid out
      Ann                  1/2  23,675.00
      Ben                  1/4             26,425.00
      Cleo                 1/4             24,250.00
      The estate's cash         18,000.00
      Sale proceeds              9,000.00
      Total                     50,675.00  50,675.00

It exits with 1 for a mistake in the inventory or an unknown heir, with 2 for a wrong command line or a file that it can't read, and with 3 if output was lost.

## The inventory
Start from [examples/family.json](examples/family.json). The file holds everyone's valuations, so only the executor should see it.

| Field | Meaning |
|-|-|
| `cash` | The estate's cash. |
| an item's `sale_price` | What a sale would bring in, after costs. It's needed unless the item is bequeathed. |
| an item's `set` | Optional. Items that name the same set stay together, and their figures are added up. |
| an item's `left_to` | Optional. The heir to whom the will leaves it. |
| an heir's `share` | Text such as `"1/3"` or `"12.5%"`. The shares have to add up to exactly 1. |
| an heir's `cash_limit` | The most that they can pay. |
| an heir's `valuations` | What each item that isn't bequeathed is worth to them. Write 0 for one that they don't want. |

If a sale brings in a different amount, take that item out, add what it fetched to `cash`, and divide again before anything else changes hands.

## The library
The modules in src/, apart from main.stet, read and print nothing. Amounts are in cents.

```stet
import ./src/division { divide }
import ./src/estate { Estate, Heir, Lot }
import ./src/statement { statement_for }

fn main() {
  division = divide(Estate {
    cash: 0,
    heirs: [
      Heir { name: "Ann", parts: 2, cash_limit: 5_000_00 },
      Heir { name: "Ben", parts: 1, cash_limit: 0 },
    ],
    lots: [Lot { name: "Piano", sale_price: 4_000_00, valuations: [9_000_00, 6_300_00] }],
  })

  Console.print("{division.fates} {division.cash}")  // [to_heir(0)] [-240000, 240000]
  Console.print("{statement_for(division, 1).account.fair_share}")  // 210000
}
```

Building an Estate that breaks its type's conditions panics. For figures that people enter, use `inventory.read_estate` or `Inventory.to_estate`, which say what's wrong. `report` turns a Division into the command's text.

## How sure it is
**Proved,** of every Division and Statement that the library returns:
- Each lot goes to one heir or is sold.
- What the heirs receive in cash, less what they pay, is the estate's cash plus the sale proceeds, to the cent.
- Nobody pays more than what they receive is worth to them.
- Each heir gets at least their share, to within a cent, counting a sold lot at its price and any other at their own valuation or its recipient's, whichever is lower.
- If everyone can afford it, each lot goes to its highest valuer, or is sold because nobody wants it. Each heir then gets their full share by their own valuations, to within a cent.
- A Statement has the division's payment and fates, and all of that heir's bequests and no others.
- A Statement depends on the other heirs' valuations and limits only through who gets each lot and that heir's own payment. Those can still give something away: with two heirs, each can work out a total of the other's valuations.

**Checked on every call:** nobody is asked to pay more than their limit. It's proved that no Division is returned without passing that check.

**Only tested:**
- That a plan is always found, and that it gives up the least value. Small estates are compared with a model that tries every plan.
- That the surplus is split by shares, as in the textbook method, and how ties are broken.
- Reading the inventory, which includes putting each item in exactly one bequest or lot, and keeping sets together.
- The printed text.

The search does a fixed amount of work, so an estate is always divided the same way. For a cabin, a piano and forty smaller things it usually finishes, in well under a second. If it can't rule out a better plan, the summary says so, and what's proved or checked above still holds. 10,000 items among ten heirs take about ten seconds.
