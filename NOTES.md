# Notes

## Open questions about the spec
None.

## Rules that must always hold
A *lot* is an item, or a set that must stay together. A *marked* lot is one that the executor chose to sell, and nobody wins it. Any other lot's *winner* is its highest valuer among the heirs with a share, and its *first choice* is to go to them, or to be sold if it would fetch something and nobody wants it. An heir is *short* if they can't pay with every lot at its first choice. What they can pay includes their credit, as README.md defines it, unless instalments can't be used.
1. Every item goes to exactly one heir or is sold, and a set stays together, even if its name is pasted with odd spaces.
2. What was left to me in the will comes to me, and I pay nothing for it.
3. What the heirs receive in cash now, less what they pay now, is the estate's cash plus the sale proceeds, to the cent. Each year pays out exactly what it takes in.
4. I never pay more than my cash limit now or my yearly limit in any year, and never wait for more than my wait limit.
5. If everyone can afford it, each lot that isn't marked goes to whoever values it most, and I get at least my share of the estate as I valued it, with marked lots at their prices.
6. Interest aside, I never pay more than what I receive is worth to me, so if I receive nothing, I pay nothing.
7. My statement shows nobody else's valuations, limits or schedule.
8. Whatever is left after everyone's share is split by shares too.
9. A lot that I won is only sold if I'm short, or if no plan was found that avoids selling the lots of heirs who aren't. It only passes to an heir who has a share. No lot is moved if it could be given back with everyone still able to pay.
10. The executor gets an answer for every inventory that's accepted.
11. No lot that an heir wanted is sold for nothing, or given to someone who valued it at nothing.
12. Interest aside, what I pay or receive now and later adds up to my balance exactly.
13. What a marked lot brings in is split by our shares, and no valuation of it changes anyone's balance.
14. If I value nothing below its sale price, I'm due at least my share of what selling everything would bring, rounded down to a cent. Whenever I'm due less, the summary says so.
15. If any search gave up, with credit or without, the summary says so once, even if a later search finished. If a lot of an heir who isn't short is then sold, it adds that no plan was found that avoids this, unless only a search with credit gave up and instalments weren't used.

## Other rules
### The inventory
- An inventory is refused if it has an unknown field, a negative amount, a fraction of a cent, or two heirs or two items of the same name. So debts have to be paid before the cash is entered. Only the first mistake is reported. Zeros at the end of a figure don't count as decimals.
- In a name, the invisible characters are those that Unicode calls default ignorable. A tab or a line break counts as a space, and a zero-width space counts as nothing, so it doesn't part two words. A name with nothing visible in it is refused as blank. Names print as typed, apart from control characters and marks that change the direction of text, and a set prints as the first item in its lot spells it.
- A bequest doesn't count against a share, and any valuation or sale price for it is unused. If it's part of a set, it leaves the set, and the rest stay together.
- Even a bequest is refused if it has the name of a set that it isn't in. In an Estate, which lists each set's contents, a set's own name isn't an item.
- An heir whose share is 0 gets only their bequests. Any valuations of theirs are unused, and their statement has no account.
- A marked lot may be sold for 0.00 if no heir with a share valued any of it above 0, which is the only use of its valuations. In an Estate it has none, so any may be. The summary lists marked lots after the others, and counts them under "Sale proceeds". A statement with an account lists them last under "Sold", and has a row for their total, even if that's 0.00. A marked set is listed with its contents.

### Who gets what
- A lot goes to its winner even if it would fetch more than they value it. A tie for the highest valuation goes to the larger share, and then to the heir who is listed first.
- The best plan gives up the least value, then has the fewest sales, and then the fewest reassignments. A sale above the highest valuation counts as no loss, and not as a gain. Among plans that still tie, the order of the items can decide. Even if the search gives up, no lot stays sold, free or with a lower valuer if just moving it to an heir who may receive it and wants it more would leave everyone able to pay.
- A lot isn't reassigned to an heir who values it below its sale price, unless they tied with its winner. An heir who could pay for what they won may still have some of it reassigned, so that they can afford a lot that someone else gave up.
- If any affordable plan is found that sells no lot won by an heir who isn't short, the best such plan is used, even if it gives up more value. Otherwise an heir's lots may also be sold if selling all that was won by those who can't pay, round after round, would leave them unable to pay.
- If the chosen plan would sell a lot for 0.00, or pass it from its winner to an heir who valued it at 0, its winner keeps it, and it's listed under them as `free of charge`. While the plan is being chosen it counts as the sale or reassignment that it replaces, so it changes no payment and no other lot's fate. The winner's account has it among their belongings, at their valuation, and the account of anyone who valued it shows a net gain or a shortfall, "counting lots kept free".

### Payments
- A reassigned lot counts, for everyone, at no more than its recipient valued it, a sold lot at its price, and a free lot at nothing. Otherwise an heir with no cash could name a huge figure and take the estate.
- Payments are worked out exactly, and each is rounded up or down to a cent: going down the list of heirs, what each is due is rounded down, and the fraction is carried to the next. Once lots have to be moved, a plan that's over a limit by a fraction of a cent counts as over it, and that goes for who is short too.
- Interest is extra, and changes no balance. A debt's odd cents go one each to the earliest years. With each part comes a year's interest on what that heir owed at the year's start, rounded down to a cent.
- Each year, the total of the parts and the total interest are each shared in proportion to what the heirs are still owed at its start. That, and the sharing of the debt, are rounded as payments are.
- Only one plan is tried with credit. If it lacks room, instalments are given up, even if another plan would fit. Otherwise it stands even if nobody ends up owing anything, so it can differ from the plan without terms.

### What's printed
- The summary only shows instalments if there's a debt, and a statement only if its heir owes or waits. They then list every year of the terms, even one in which a tiny debt brings 0.00.
- Only the summary has notes. They come in this order: that instalments lacked room, each bequest that left a set, each lot that an heir gets though it would sell for more than any heir valued it, each heir who would get more if everything were sold, and those on the search.
- Selling everything would bring the estate's cash plus the sale prices of all that isn't bequeathed. An heir's share of that is compared with the "Due to you" in their statement, which counts any lot that they keep free.
