# Heirlooms

A library, with a small command, that divides an estate's belongings among heirs with unequal shares, by their sealed valuations.

Specific bequests come out first, and then anything that the executor has marked to be sold. Each remaining *lot* (an item, or a set that must stay together) goes to the heir who values it most, and cash payments balance the shares, by Knaster's method. If someone can't afford their payment, lots are reassigned or sold, giving up as little value as it can. An heir is *short* if they can't pay with every lot at its first choice, and the other heirs' lots are only sold if no plan is found that avoids it. A keepsake that would be given up for nothing stays with its winner, free of charge. If the inventory has terms, an heir can pay part of their balance over the years. Each heir gets a list and an account in their own valuations. [NOTES.md](NOTES.md) has the finer rules.

## Running it

    stet build
    tmp/main divide examples/family.json           # for the executor
    tmp/main statement examples/family.json Cleo   # for one heir

In that example Ann values the cabin, the piano and the sailboat most, but can find only 25,000:

    Belongings        Go to
      Wedding ring    Cleo   bequest
      Cabin           Ann
      Piano           Ben    reassigned
      Dining set      Cleo
        - Table
        - Six chairs
      Sailboat        sold   for 9,000.00, to meet the cash limits
      Quilt           Cleo

    Cash                 Share    Paid in   Paid out
      Ann                  1/2  23,675.00
      Ben                  1/4             26,425.00
      Cleo                 1/4             24,250.00
      The estate's cash         18,000.00
      Sale proceeds              9,000.00
      Total                     50,675.00  50,675.00

It exits with 1 for a mistake in the inventory or an unknown heir, with 2 for a wrong command line or a file that it can't read, and with 3 if output was lost.

## The inventory
Start from [examples/family.json](examples/family.json). The file holds everyone's valuations, so only the executor should see it.

| Field | Meaning |
|-|-|
| `cash` | The estate's cash. |
| `terms` | Optional, such as `{"years": 10, "interest": "4%"}`. Both fields are needed: 1 to 30 whole years, and 0% to 20% with at most two decimals. |
| an item's `sale_price` | What a sale would bring in, after costs. It's needed unless the item is bequeathed. |
| an item's `set` | Optional. Items that name the same set stay together, and their figures are added up. An item that has a set's name has to be in that set. |
| an item's `left_to` | Optional. The heir to whom the will leaves it. |
| an item's `sell` | Optional. `true` [marks it to be sold](#marking-an-item-to-be-sold), and `false` is the same as leaving it out. |
| an heir's `share` | Text such as `"1/3"` or `"12.5%"`. The shares have to add up to exactly 1. |
| an heir's `cash_limit` | The most that they can pay now. |
| an heir's `yearly_limit` | The most that they can pay each year, with interest. It's 0 if left out, and needs `terms` to be more. |
| an heir's `wait_limit` | The most of their cash that they'll wait for. It's 0 if left out, and needs `terms` to be more. |
| an heir's `valuations` | What each item that isn't bequeathed or marked is worth to them. For [one that they don't want](#an-item-that-an-heir-doesnt-want), write what it would sell for. |

If a sale brings in a different amount, mark that item, put what it fetched as its `sale_price`, and divide again before anything else changes hands.

### Names
Two names are the same if they differ only in case, in the spaces around them, in the kind or number of spaces between words, or in invisible characters, which are those that Unicode calls default ignorable. That holds wherever names are compared, including the command line and the library. Names print as typed, apart from control characters and marks that change the direction of text. A name with nothing visible in it is refused as blank.

**Any other misspelling makes a different name, and so can split a set.** "Teaset" isn't "Tea set", and that's only caught if it leaves a set of one item, so check each set's contents in the summary.

### An item that an heir doesn't want
They should write what it would sell for. An heir who values nothing below its sale price is due at least their share of what selling everything would bring, rounded down to a cent.

**A lower figure can cost them most of their share,** since that share is worked out from their own valuations. Say that four heirs have a quarter each of a cabin that would sell for 70,000, and three of them value it at 100,000. A sale would bring Dan, the fourth, 17,500.00. If one of the others takes it, he gets 19,375.00 for writing 70,000, and only 6,250.00 for writing 0. Whenever an heir is due less than selling everything would bring them, the summary says so:

    "Dan" would get more if everything were sold. Check their low valuations.

**They may still win the item,** or be given it when its winner can't pay, and it then counts against their share at the figure that they wrote. So the executor should [mark](#marking-an-item-to-be-sold) whatever nobody wants.

## Marking an item to be sold
Add `"sell": true` to it, as in [examples/marked.json](examples/marked.json):

    {"name": "Car", "sale_price": 12000, "sell": true}

It's sold at its sale price, and the rest is divided as if that price were part of the cash. Heirs needn't value it, and no valuation of it changes a balance. The summary counts it under "Sale proceeds":

    Belongings  Go to
      Piano     Ann
      Car       sold   for 12,000.00, by the executor's choice

The statement of each heir with a share lists it under "Sold", and their account has a row for the marked items' total.

A mark is refused if the item has no sale price, is bequeathed, or would be sold for nothing though an heir with a share wants it. A set stays together, so mark all of it that isn't bequeathed, and it's sold as one lot. To sell just one of its items, take that item out of the set.

## Paying over the years
An heir's *credit* is the largest debt whose every payment is within their yearly limit, and it's added to their cash limit when the lots are decided. They pay now up to their cash limit, and owe the rest in equal yearly parts, with interest on what's left. The heirs who are due cash share the wait in proportion to their *room*, which is the lesser of their wait limit and that cash. If there isn't room for the whole debt, the estate is divided as if it had no terms, and the summary says how much more they'd have to wait for.

In [examples/instalments.json](examples/instalments.json), Ann's balance for the cabin is 48,500, and she can find 10,000 now and 20,000 a year:

    tmp/main divide examples/instalments.json

    Cash now             Share    Paid in   Paid out
      Ann                  1/2  10,000.00
      Ben                  1/4              4,872.96
      Cleo                 1/4             13,127.04
      The estate's cash          8,000.00
      Sale proceeds                  0.00
      Total                     18,000.00  18,000.00

    Instalments over 3 years at 4%       Owes  Waits for
      Ann                           38,500.00
      Ben                                      25,877.04
      Cleo                                     12,622.96
      Total                         38,500.00  38,500.00

    Year 1     Paid in  Interest in it   Paid out  Interest in it
      Ann    14,373.34        1,540.00
      Ben                                9,660.76        1,035.08
      Cleo                               4,712.58          504.92
      Total  14,373.34        1,540.00  14,373.34        1,540.00

Years 2 and 3 follow. Payments pass through the executor, so each statement has only its own heir's schedule.

### What the amounts can still give away
- An heir who owes pays exactly their cash limit now, so **the summary shows that limit**, and is for the executor alone.
- With two heirs, one's schedule mirrors the other's. The one who waits can work out the other's cash limit exactly, and that their yearly limit is at least the first payment. The one who owes learns that the other's wait limit is at least the debt.
- With more heirs, one who waits can tell how the total debt compares with the total room. If they know that nobody else waits, they see what those who owe pay in all, and heirs who compare statements can work out the same.

## The library
Add it to your project with `stet add DIR family/heirlooms`. [heirlooms.stet](heirlooms.stet) lists what you can call. It reads and prints nothing.

**Amounts come in two units.** An Inventory's are whole units with up to two decimals, as in its JSON, so 4,000.00 is `4000`. An Estate's, and every answer's, are cents, so there it's `4_000_00`.

```stet
import family/heirlooms { Estate, Heir, Lot, divide, statement_for }

fn main() {
  division = divide(Estate {
    cash: 0,
    heirs: [
      Heir { name: "Ann", parts: 2, cash_limit: 5_000_00 },
      Heir { name: "Ben", parts: 1, cash_limit: 0 },
    ],
    lots: [Lot { name: "Piano", sale_price: 4_000_00, valuations: [9_000_00, 6_300_00] }],
  })

  Console.print("{division.fates} {division.cash}")  // [to_heir(0)] [-240000, 240000]
  Console.print("{statement_for(division, 1).account.fair_share}")  // 210000
}
```

Here is the same family as an Inventory:

```stet
import family/heirlooms { HeirEntry, Inventory, Item, Share, divide, statement_for, statement_text }

fn thirds(count: Int) -> Share { Share.of(count, 3) else panic("that isn't a share") }

fn main() {
  // These are whole units, and not cents.
  piano = Item { name: "Piano", sale_price: 4000, set: none, left_to: none }
  var ann = HeirEntry { name: "Ann", share: thirds(2), cash_limit: 5000 }
  var ben = HeirEntry { name: "Ben", share: thirds(1), cash_limit: 0 }
  ann.valuations["Piano"] = 9000
  ben.valuations["Piano"] = 6300

  // The answers are in cents.
  division = divide(Inventory { cash: 0, items: [piano], heirs: [ann, ben] }.to_estate())
  Console.print("{division.cash}")  // [-240000, 240000]

  text = statement_text(statement_for(division, 0))
  Console.print(text.lines().last() else "")  // You pay 2,400.00. Your limit is 5,000.00.
}
```

If your program holds cents, `Money.units(4_000_00)` turns them into an Inventory's amount.

A lot's Fate is `to_heir(heir)`, `kept_free(heir)` or `sold`, and `fate.recipient()` is the heir who gets it, if any.

For instalments, give the Estate `terms: Terms { years: 10, interest: Rate { basis_points: 400 } }`, which is 4%, and its heirs a `yearly_limit` or a `wait_limit`. `division.cash[heir]` is still the whole balance. `division.schedules[heir]` splits it into `now` and `later`, and each of its `years` has a `part`, its `interest` and their `amount()`. All are negative for an heir who pays, and `years` is empty if nobody owes. `division.missing_room` is above 0 if instalments weren't used for lack of room. A Statement has a `deferral` if its heir owes or waits.

To mark an Inventory's Item, give it `sell: true`. In an Estate, list it in `marked` in place of `lots`, as in `marked: [MarkedLot { name: "Car", sale_price: 12_000_00 }]`. It has no valuations, and no place in `division.fates`. A Statement has the same `marked`, and their total is its account's `marked_proceeds`.

Building an Estate that breaks its type's conditions panics, as when an item or an heir is listed twice. For figures that people enter, use `read_estate` or `Inventory.to_estate`, which say what's wrong. `summary` turns a Division into the executor's text, and `statement_text` turns a Statement into an heir's.

## How sure it is
### Proved
The proofs are about the library's figures. Reading the JSON, printing the figures and finding the *best* plan are [only tested](#only-tested).

Here a *lot* is one that isn't marked, unless it's called marked. Its *winner* is its highest valuer among the heirs with a share. An heir's *balance* is all the cash that they receive or pay, now and later, without interest. What they can *afford* includes their credit, unless instalments weren't used.

**Of every Inventory that's accepted** (src/inventory.stet):
- Each item is in exactly one bequest, marked lot or other lot, and no item is added.
- A bequest goes to the heir that it names, and isn't marked.
- A set makes one lot, apart from its bequests, and is either all marked or not at all. Any other item that isn't bequeathed is a lot by itself.
- An item that has a set's name is in that set, though a bequest still takes it out.
- A marked lot's price is its items' total. That's above 0 if an heir with a share wanted any of them.
- It only has a yearly limit or a wait limit above 0 if it has terms.
- The cash, the terms, the limits and the shares are exactly those in the Inventory. So are each lot's sale price and valuations, added up over its items. The valuations of an heir with no share count as 0.

**Of who gets what** (src/division.stet, src/move_rules.stet and src/keepsakes.stet):
- `divide` always returns an answer, unless memory or the stack runs out.
- `is_best` is false exactly when a search reported that it gave up, with credit or without. The summary's note about that is only tested.
- Each lot goes to one heir or is sold, and the bequests are left as they were.
- If everyone can afford it, each lot goes to its winner, or is sold because nobody wants it. Ties are broken as NOTES.md says.
- A lot only passes to another heir if they value it at no less than its sale price, or tied with its winner.
- If selling all that the short heirs won would let everyone pay, nothing that another heir won is sold. If it wouldn't, another heir's lot is only sold if those sales, or further ones that they force, would leave that heir unable to pay. Either way, their lots may still be reassigned.
- An heir who can afford the full value of what they won has none of it sold.
- No lot is sold for nothing, and none that an heir with a share wanted goes to someone who valued it at nothing.
- Only its winner keeps a lot free, and only if they want it and it would fetch nothing. Keeping it, in place of giving it up for nothing, changes no payment and no other lot's fate.
- No single move can be undone. With the other lots left as they are, someone would be over their limit, if only by a fraction of a cent, if:
  - a reassigned lot went back to its winner, or to an heir who values it more than its recipient does
  - a lot that's sold to meet the limits went to its winner, or to an heir to whom it may pass
  - a free lot were paid for by an heir who wants it

**Of the money** (src/division.stet, src/statement.stet and src/proofs/settlement.stet):
- What the heirs receive in cash now, less what they pay now, is the estate's cash plus the sale proceeds, including the marked lots', to the cent. Each year pays out exactly what it takes in.
- Nobody pays more than their cash limit now or their yearly limit in any year, or waits for more than their wait limit.
- Interest aside, what an heir pays or receives now and later adds up to their balance, and nobody pays more than what they receive is worth to them.
- If everyone can afford what they won, each heir gets at least their share by their own valuations, with marked lots at their prices, to within a cent.
- Otherwise they can get less than that. They still get their share to within a cent, counting a sold or marked lot at its price, a free one at nothing, and any other at their own valuation or its recipient's, whichever is lower.
- Whatever is left after those shares is split by shares too, to within a cent.
- An heir who values no lot below its sale price is due at least their share of what selling everything would bring, rounded down to a cent, whatever is reassigned or sold.
- The marked lots' prices are split by shares. Like the estate's cash, that money can change who can afford the other lots, and so change the balances further.
- An heir with no share gets no lot and no cash, and pays nothing.

**Of instalments** (src/terms.stet, src/instalments.stet and src/division.stet):
- An heir's credit is the largest debt, up to the most that an estate can be worth, whose every payment is within their yearly limit.
- An heir owes just what's beyond their cash limit. They repay it in parts that differ by at most a cent, the larger first, each with a year's interest on what was left, rounded down.
- The total debt is shared in proportion to room, to within a cent, and nobody waits for more than their room. An heir who neither owes nor waits pays and receives nothing later.
- Instalments are given up exactly when the plan that's chosen with credit has more debt than room, even if another plan would fit. `missing_room` is the difference, and every balance then moves now.

**Of each heir's statement** (src/statement.stet, src/report.stet and src/main.stet):
- A Statement has each lot's fate, the marked lots, and that heir's own balance, valuations, share and cash limit. It has all of their bequests and no others. If they owe or wait, it also has the terms, their other two limits and their own schedule.
- Its text tells them nothing about the others' valuations and limits, beyond what follows from each lot's fate and their own balance and schedule. **Those can still give figures away.** With two heirs, each can work out a total of the other's valuations. With one lot, a balance can give away its recipient's exact valuation, even among more heirs. Instalments [show more](#what-the-amounts-can-still-give-away).
- When the `statement` command succeeds, its standard output is just that text, for the heir who was named.

The command and other projects reach the proved code through heirlooms.stet, and that it passes each call on unchanged is only tested. So is `name_key` in src/estate.stet, which says when two names are the same. The proofs take Stet's own libraries on trust, including its sorting and its Unicode tables.

### Checked when an Estate is built
No item is listed twice, across its lots, marked lots and bequests, no two heirs have the same name, a yearly limit or a wait limit comes with terms, and the figures are within the arithmetic's limits.

### Only tested
- That the lots of heirs who aren't short are spared from sale whenever some plan spares them, if that plan has to reassign lots or keep some of the short heirs'. Small estates are compared with a model that tries every plan.
- That the plan otherwise gives up the least value, and then has the fewest sales and reassignments. The proof above is about one lot at a time, so it wouldn't notice a better plan that moves two. Small estates are compared with the same model, and with themselves at the largest figures.
- That a cabin which the family could keep isn't sold when the search gives up. The three largest lots get a second chance, however many items there are. That's tried on families of up to 30,000 items that are built around a plan with no sales, and isn't guaranteed.
- How long it takes. Each branch-and-bound search is proved to keep to its number of steps, but the quick passes before and after it are only timed.
- That each year's parts and interest are shared in proportion to what the heirs are still owed. Schedules are compared with a model, to the cent.
- That an estate which lacks room gets the very plan that it would without terms.
- That marking an item gives the very plan and instalments that leaving it out and adding its price to the cash would, and that its valuations leave the Estate the same.
- Which heirs get the odd cents.
- That odd spaces and invisible characters leave a name the same, wherever it's used.
- That the summary names just the heirs who are due less than selling everything would bring them. The comparison behind that note is proved.
- Reading the JSON and the text of a share or a rate, that a valid inventory is accepted, that a missing valuation or sale price is refused and not taken as 0, and the messages for a refusal.
- That the printed text is right: the summary, and the words and figures in a statement.
- The command's exit codes, that another project can import the library, and that the two programs above print what their comments say.

The search stops after a fixed number of steps, so an estate is always divided the same way. A cabin, a piano and forty smaller things take at most a few seconds. The search usually finishes if the heirs' tastes differ, but often not if they go by one appraisal, or if one heir puts higher figures on everything. The summary then says that a better plan may exist, `division.is_best` is false, and what's proved above still holds. That goes for the search with credit even if instalments then weren't used, since the amount that the heirs would have to wait for comes from it. **A search that gives up can miss a plan that spares the lots of heirs who aren't short.** It has looked for one, and the summary says if it found none.

10,000 items among ten heirs take up to about ten seconds, or twice that if it takes a second search to look for such a plan. An estate that lacks room for its instalments is divided twice, which can double the time again. The time and memory grow with at least the square of the number of heirs.
