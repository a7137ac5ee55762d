# Notes

## Open questions about the spec
None.

## Rules that must always hold
A *lot* is an item, or a set that must stay together. A *marked* lot is one that the executor chose to sell, and nobody wins it. An heir is *short* if they can't pay with every lot at its first choice. An heir's *credit* is the largest debt whose every payment is within their yearly limit. It's added to their cash limit in judging what they can pay, unless instalments can't be used.
1. Every item goes to exactly one heir or is sold, and a set stays together, even if its name is pasted with odd spaces.
2. What was left to me in the will comes to me, and I pay nothing for it.
3. What the heirs receive in cash now, less what they pay now, is the estate's cash plus the sale proceeds, to the cent. Each year pays out exactly what it takes in.
4. I never pay more than my cash limit now or my yearly limit in any year, and never wait for more than my wait limit.
5. If everyone can afford it, each lot that isn't marked goes to whoever values it most, and I get at least my share of the estate as I valued it, with marked lots at their prices.
6. Interest aside, I never pay more than what I receive is worth to me, so if I receive nothing, I pay nothing.
7. My statement shows nobody else's valuations, limits or schedule.
8. Whatever is left after everyone's share is split by shares too.
9. A lot that I won is only sold if I'm short, or if no plan was found that avoids selling the lots of heirs who aren't. It only passes to an heir who has a share. No lot is moved if it could be given back with everyone still able to pay.
10. The executor gets an answer for every inventory that's accepted.
11. No lot that an heir wanted is sold for nothing, or given to someone who valued it at nothing.
12. Interest aside, what I pay or receive now and later adds up to my balance exactly.
13. What a marked lot brings in is split by our shares, and no valuation of it changes anyone's balance.
14. If nothing is marked, the summary and the statements say nothing about marking.
15. If I value nothing below its sale price, I'm due at least my share of what selling everything would bring, rounded down to a cent. Whenever I'm due less, the summary says so.
16. If a search gave up, the summary says so.

## Other rules
- The executor gives a sale price for every item that isn't bequeathed: what it would bring in, after costs.
- A reassigned lot counts, for everyone, at no more than its recipient valued it, and a sold lot counts at its price. Otherwise an heir with no cash could name a huge figure and take the estate. An heir can then get less than their share by their own valuations, and their account shows the shortfall.
- A bequest doesn't count against a share. It comes off the top, and the shares apply to the rest.
- If part of a set is bequeathed, that item leaves the set, and the rest stay together. The executor's summary points it out.
- An item that's both bequeathed and marked is refused.
- Marking part of a set is refused, unless the rest of it is bequeathed.
- A marked lot that would fetch nothing is refused if an heir with a share valued any of it above 0. That's the only use of a marked item's valuations.
- A set whose items are marked is sold as one lot, for their total price, and is listed with its contents like any other set.
- Marked lots are listed after the other lots in the summary, and after the other sold lots in a statement.
- A marked lot that no heir with a share valued above 0 may be sold for 0.00. The accounts then have their row for it, at 0.00. In an Estate a marked lot has no valuations, so any may be.
- An unmarked lot that would fetch more than any heir values it still goes to its highest valuer, and the executor's summary points it out. The exception is a lot that everyone values at nothing, which is sold if it would fetch anything.
- Selling everything would bring the estate's cash plus the sale prices of all that isn't bequeathed. An heir's share of that is compared with the "Due to you" in their statement, which counts any lot that they keep free. The summary's notes on this go in the heirs' order, after those about lots and before those about the search. No statement has one.
- A tie for the highest valuation goes to the larger share, and then to the heir who is listed first.
- Among plans that give up the same value, the one with fewer sales wins, and then the one with fewer reassignments. A sale above the highest valuation counts as no loss, and not as a gain.
- A lot isn't reassigned to an heir who values it below its sale price, unless they tied with its winner.
- If any affordable plan sells no lot that was won by an heir who isn't short, the best such plan is used, even if it gives up more value. Otherwise an heir's lots may also be sold if selling all that was won by those who can't pay, round after round, would leave them unable to pay.
- If the search gives up, it's enough that it looked for such a plan. The summary says if it found none.
- The note about too many plans appears once, whichever searches gave up: with credit or without, and even if a second search then finished with a plan that spares the heirs who aren't short. If only the search with credit gave up, and instalments weren't used, there's no note that no such plan was found.
- An heir who could pay for what they won may still have some of it reassigned, so that they can afford a lot that someone else gave up.
- If the chosen plan would sell a lot for 0.00, or pass it from its winner to an heir who valued it at 0, its winner keeps it free of charge. It counts as worth nothing to anyone, and while the plan is being chosen it counts as the sale or reassignment that it replaces. So it changes no payment, and no other lot's fate.
- The summary and each statement list such a lot under its winner, as `free of charge`. Their account has it among their belongings, at their valuation. The account of anyone who valued it shows a net gain or a shortfall, "counting lots kept free".
- Payments are worked out exactly, and each is rounded up or down to a cent: going down the list of heirs, what each is due is rounded down, and the fraction is carried to the next. Once lots have to be moved, a plan that's over a limit by a fraction of a cent counts as over it, and that goes for who is short too.
- An heir pays their balance now, up to their cash limit, and owes only the rest. Interest is extra, and changes no balance.
- A debt is split into equal yearly parts, with the odd cents going one each to the earliest years. With each part comes a year's interest on what that heir owed at the year's start, rounded down to a cent.
- An heir's *room* is the lesser of their wait limit and the cash due to them, or 0 if none is due. The total debt is shared in proportion to room. Each year, the total of the parts and the total interest are each shared in proportion to what the heirs are still owed at its start. Each sharing is rounded as payments are.
- If the total debt exceeds the total room, no other plan with credit is tried, and the estate is divided as if it had no terms. The summary says so, and how much more the heirs would have to wait for. No statement mentions it.
- A plan that's chosen with credit stands even if nobody ends up owing anything, so it can differ from the plan without terms.
- The summary only shows instalments if there's a debt, and a statement only if its heir owes or waits. They then list every year of the terms, even one in which a tiny debt brings 0.00.
- An heir whose share is 0 gets only their bequests. Any valuations of theirs are unused, and their statement has no account.
- A valuation or a sale price for a bequeathed item is allowed, and unused.
- Two heirs, or two items, can't have the same name, whether in an inventory or in an Estate. README.md says when names are the same. A tab or a line break counts as a space, and a zero-width space counts as nothing, so it doesn't part two words.
- A set is printed as the first item in its lot spells it.
- An inventory is refused if an item, bequeathed or not, has the name of a set that it isn't in. In an Estate, which lists each set's contents, a set's own name isn't an item.
- An inventory is refused if it has an unknown field, a negative amount, a fraction of a cent or a set of one item. So debts have to be paid before the cash is entered.
- Terms need both `years`, a whole number from 1 to 30, and `interest`, from "0%" to "20%" with at most two decimals. Zeros at the end don't count as decimals. A yearly limit or a wait limit above 0 needs terms, whether in an inventory or in an Estate.
- The arithmetic sets three limits. The cash, each marked lot's price and each other lot's highest figure can add up to 1,000,000,000,000,000, the shares' common denominator can be up to 1,000,000,000, and there can be 10,000,000,000 lots.
