# Heirlooms

Heirlooms helps an executor to divide a family's belongings among heirs with unequal shares. It's a library, with a small command.

Each heir says in private what each thing is worth to them, and how much cash they could find. Whatever the will leaves to someone goes to them first. Everything else goes to the heir who values it most, and cash payments even out the shares, by Knaster's method. If someone can't afford their payment, things pass to another heir or are sold, giving up as little value as the program can. The executor gets a summary, and each heir gets a statement in their own valuations.

## Dividing an estate
First write an inventory, such as [examples/family.json](examples/family.json). It holds everyone's valuations, so only the executor should see it.

```json
{
  "cash": 18000,
  "items": [
    {"name": "Cabin", "sale_price": 70000},
    {"name": "Piano", "sale_price": 4000},
    {"name": "Table", "sale_price": 500, "set": "Dining set"},
    {"name": "Six chairs", "sale_price": 300, "set": "Dining set"},
    {"name": "Sailboat", "sale_price": 9000},
    {"name": "Quilt", "sale_price": 40},
    {"name": "Wedding ring", "left_to": "Cleo"}
  ],
  "heirs": [
    {
      "name": "Ann", "share": "1/2", "cash_limit": 25000,
      "valuations": {"Cabin": 96000, "Piano": 6000, "Table": 900, "Six chairs": 600, "Sailboat": 12000, "Quilt": 300}
    },
    {
      "name": "Ben", "share": "1/4", "cash_limit": 5000,
      "valuations": {"Cabin": 80000, "Piano": 5500, "Table": 400, "Six chairs": 400, "Sailboat": 2000, "Quilt": 50}
    },
    {
      "name": "Cleo", "share": "25%", "cash_limit": 0,
      "valuations": {"Cabin": 60000, "Piano": 3000, "Table": 1200, "Six chairs": 800, "Sailboat": 0, "Quilt": 450}
    }
  ]
}
```

Run `stet build` once, and then ask for the summary:

```console
$ tmp/main divide examples/family.json
Belongings        Go to
  Wedding ring    Cleo   bequest
  Cabin           Ann
  Piano           Ben    reassigned
  Dining set      Cleo
    - Table
    - Six chairs
  Sailboat        sold   for 9,000.00, to meet the cash limits
  Quilt           Cleo

Cash                 Share    Paid in   Paid out
  Ann                  1/2  23,675.00
  Ben                  1/4             26,425.00
  Cleo                 1/4             24,250.00
  The estate's cash         18,000.00
  Sale proceeds              9,000.00
  Total                     50,675.00  50,675.00
```

Ann values the cabin, the piano and the sailboat most, but can find only 25,000. So the piano passes to Ben, and the sailboat is sold. Each heir gets a statement like this one:

```console
$ tmp/main statement examples/family.json Cleo
Statement for Cleo

Left to you in the will
  Wedding ring

You receive                                Your valuation
  Dining set                                     2,000.00
    - Table
    - Six chairs
  Quilt                                            450.00

Ann receives                               Your valuation
  Cabin                                         60,000.00

Ben receives                               Your valuation
  Piano                                          3,000.00

Sold                                       Your valuation
  Sailboat                                           0.00  for 9,000.00

Your account, in your own valuations
  All the belongings, apart from bequests       65,450.00
  The estate's cash                             18,000.00
  Your share of those (1/4)                     20,862.50
  Plus your part of the surplus                  5,837.50
  Due to you                                    26,700.00
  Less the belongings that you receive           2,450.00
  Balance                                       24,250.00

You receive 24,250.00 in cash.
```

The command exits with 1 for a mistake in the inventory or an unknown heir, with 2 for a wrong command line or a file that it can't read, and with 3 if output was lost.

## Writing the inventory
| Field | Meaning |
|-|-|
| `cash` | This is the estate's cash. |
| `terms` | These let heirs [pay over the years](#paying-over-the-years), and can be left out. |
| an item's `sale_price` | This is what a sale would bring in, after costs. Only a bequest can do without it. |
| an item's `set` | Items that name the same set stay together as one *lot*, and their figures are added up. Any other item is a lot by itself. A set needs at least two items, and an item that has a set's name has to be in it. |
| an item's `left_to` | This names the heir to whom the will leaves it. |
| an item's `sell` | If this is `true`, the item is [marked to be sold](#marking-an-item-to-be-sold). |
| an heir's `share` | This is text such as `"1/3"` or `"12.5%"`. The shares have to add up to exactly 1. |
| an heir's `cash_limit` | This is the most that they can pay now. |
| an heir's `valuations` | These say what each item is worth to them. An heir with a share has to value every item that isn't bequeathed or marked. |

Two names are the same if they differ only in case, in invisible characters, in the spaces around them, or in the kind or number of spaces between words. That holds on the command line and in the library too.

### Marking an item to be sold
A marked item, like the car in [examples/marked.json](examples/marked.json), is sold at its sale price, and the rest is divided as if that price were part of the cash. A mark is refused if the item has no sale price, is bequeathed, or would be sold for nothing though an heir with a share wants it. To sell a set, mark all of it that isn't bequeathed. To sell just one of its items, take that item out of the set.

### Paying over the years
Give the inventory terms, such as `{"years": 10, "interest": "4%"}`, as [examples/instalments.json](examples/instalments.json) does. An heir can then have a `yearly_limit`, which is the most that they can pay each year with interest, and a `wait_limit`, which is the most of their cash that they'll wait for. Both are 0 if left out, and need terms to be more.

An heir's *credit* is the largest debt whose every payment is within their yearly limit, and it counts toward what they can afford. They pay now up to their cash limit, and owe the rest in equal yearly parts, with interest. The heirs who are due cash share the wait in proportion to their *room*, which is the lesser of their wait limit and that cash. If there isn't room for the whole debt, the estate is divided as if it had no terms, and the summary says how much more they'd have to wait for.

## Warnings for the executor
- **A low valuation can cost an heir most of their share.** For an item that they don't want, they should write what it would sell for. Say that four heirs have a quarter each of a cabin that would sell for 70,000, and three value it at 100,000. If one of those takes it, the fourth gets 19,375.00 for writing 70,000, and only 6,250.00 for writing 0. The summary names any heir who would get more if everything were sold.
- **An heir may still get an item that they don't want,** and it then counts against their share at the figure that they wrote. So mark whatever nobody wants.
- **An heir can get less than their share by their own valuations,** once lots are reassigned or sold. Their account shows the shortfall.
- **A keepsake can be had free by overstating it.** If it would sell for nothing and nobody who wants it can pay, it stays with its highest valuer, free of charge, and the others get nothing for it.
- **A keepsake can be taken by a token valuation.** If Ann values some letters at 10,000 and can't pay, Ben can get them by writing 1 and paying her 0.50.
- **Dividing again after a sale can move other lots,** or sell them, even if the sale fetched more. If a sale brings in a different amount, mark that item, put what it fetched as its `sale_price`, and divide again before anything else changes hands.
- **`100.000` is read as 100.00,** with no warning. Write a hundred thousand as `100000`.
- **A misspelling can split a set.** "Teaset" isn't "Tea set", and that's only caught if it leaves a set of one item, so check each set's contents in the summary.
- **The summary is for the executor alone,** since it shows the exact cash limit of an heir who owes.
- **An heir's own payments can give away the others' figures.** With two heirs, each can work out a total of the other's valuations. With one lot, a balance can reveal its recipient's exact valuation, even among more heirs.
- **Instalments give away more.** Of two heirs, the one who waits learns the other's exact cash limit and a minimum for their yearly limit, and the one who owes learns a minimum for the other's wait limit. Among more heirs, one who waits can tell how the total debt compares with the total room. If they know that nobody else waits, or the heirs compare statements, they can see what those who owe pay in all.

## Limits
The search for the best plan stops after a fixed number of steps, so an estate is always divided the same way. It usually finishes if the heirs' tastes differ, but often not if they go by one appraisal, or if one heir puts higher figures on everything. The summary then says that a better plan may exist, and what's proved below still holds. **A search that gives up can sell something that the family could have kept,** even the lot of an heir who could pay for what they won.

A cabin, a piano and forty smaller things take at most a few seconds. 10,000 items among ten heirs take up to about ten seconds. That can double if a second search is needed, and double again if instalments lack room. The time and memory grow with at least the square of the number of heirs, so **a hundred heirs can take minutes,** and each statement divides the estate again.

Terms run for 1 to 30 whole years, at 0% to 20% with at most two decimals. The cash, the marked lots' prices and each other lot's highest figure can add up to 1,000,000,000,000,000. The shares' common denominator can be up to 1,000,000,000, and there can be 10,000,000,000 lots. [NOTES.md](NOTES.md) has the finer rules.

## The library
Add it to your project with `stet add DIR family/heirlooms`. [heirlooms.stet](heirlooms.stet) lists what you can call. It reads and prints nothing.

**Amounts come in two units.** An Inventory's are whole units with up to two decimals, as in its JSON, so 4,000.00 is `4000`. An Estate's, and every answer's, are cents, so there it's `4_000_00`. `Money.units(4_000_00)` turns cents into an Inventory's amount.

```stet
import family/heirlooms { Estate, Heir, Lot, divide, statement_for }

fn main() {
  division = divide(Estate {
    cash: 0,
    heirs: [
      Heir { name: "Ann", parts: 2, cash_limit: 5_000_00 },
      Heir { name: "Ben", parts: 1, cash_limit: 0 },
    ],
    lots: [Lot { name: "Piano", sale_price: 4_000_00, valuations: [9_000_00, 6_300_00] }],
  })

  Console.print("{division.fates} {division.cash}")  // [to_heir(0)] [-240000, 240000]
  Console.print("{statement_for(division, 1).account.fair_share}")  // 210000
}
```

Here is the same family as an Inventory:

```stet
import family/heirlooms { HeirEntry, Inventory, Item, Share, divide, statement_for, statement_text }

fn thirds(count: Int) -> Share { Share.of(count, 3) else panic("that isn't a share") }

fn main() {
  // These are whole units, and not cents.
  piano = Item { name: "Piano", sale_price: 4000, set: none, left_to: none }
  var ann = HeirEntry { name: "Ann", share: thirds(2), cash_limit: 5000 }
  var ben = HeirEntry { name: "Ben", share: thirds(1), cash_limit: 0 }
  ann.valuations["Piano"] = 9000
  ben.valuations["Piano"] = 6300

  // The answers are in cents.
  division = divide(Inventory { cash: 0, items: [piano], heirs: [ann, ben] }.to_estate())
  Console.print("{division.cash}")  // [-240000, 240000]

  text = statement_text(statement_for(division, 0))
  Console.print(text.lines().last() else "")  // You pay 2,400.00. Your limit is 5,000.00.
}
```

**Building an Estate that breaks its type's conditions panics,** as when an item or an heir is listed twice. For figures that people enter, use `read_estate` or `Inventory.to_estate`, which say what's wrong.

A lot's Fate is `to_heir(heir)`, `kept_free(heir)` or `sold`. An Estate lists its `marked` lots apart from its `lots`, and they have no Fate. `division.cash[heir]` is an heir's whole balance, which is negative if they pay, and `division.schedules[heir]` says when it moves. `division.is_best` is false if a search gave up, and `division.missing_room` is above 0 if instalments lacked room.

## What is proved
These hold for the library's figures, for every inventory that's accepted. What an heir can afford includes their credit, unless instalments lacked room.
- `divide` returns an answer, unless memory or the stack runs out. It's worked out from exactly the cash, shares, limits, prices and valuations in the Inventory.
- Every item goes to one heir or is sold. A bequest goes to the heir that it names, and the rest of a set stays together.
- What the heirs receive in cash now, less what they pay now, is the estate's cash plus the sale proceeds, to the cent. Each year pays out exactly what it takes in.
- Nobody pays more than their cash limit now or their yearly limit in any year, or waits for more than their wait limit. Interest aside, nobody pays more than what they receive is worth to them.
- If everyone can afford it, each unmarked lot goes to its highest valuer among the heirs with a share, or is sold because none of them wants it. Each heir then gets at least their share by their own valuations, with marked lots at their prices, to within a cent.
- The marked lots' prices are split by shares, and so is any surplus, to within a cent. Like the estate's cash, those prices can change who can afford the other lots.
- An heir who values no lot below its sale price is due at least their share of what selling everything would bring, rounded down to a cent.
- A lot is only reassigned or sold to meet the limits if giving just that lot back would cost someone more than they can afford, if only by a fraction of a cent. If selling the lots of the heirs who can't pay would be enough, nobody else's is sold for that.
- No lot that an heir with a share wanted is sold for nothing, or given to someone who valued it at nothing.
- An heir's statement tells them nothing about the others' valuations and limits, beyond what follows from each lot's fate and their own payments.

`stet prove --list-claims` lists these claims and the finer ones. The proofs take Stet's own libraries on trust, including its sorting and its Unicode tables.

## What is only tested
- The plan is the best one, and spares the lots of heirs who can pay whenever any plan does. Small estates are compared with a model that tries every plan.
- A cabin that the family could keep isn't sold when the search gives up. That's tried on families of up to 30,000 items, and isn't guaranteed.
- The odd cents, and each year's instalments among those who wait, go to the right heirs.
- Marking an item gives the same plan as adding its price to the cash, and an estate that lacks room gets the same plan as it would without terms.
- The JSON is read correctly, names are matched as described, a valid inventory is accepted, and a missing valuation or sale price is refused.
- The summary, its notes, the statements and the refusals print the right words and figures.
- The command has the right exit codes, heirlooms.stet passes each call on unchanged, and the examples on this page run as shown. Large estates are timed.
