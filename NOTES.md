# Notes

## Open questions
The brief is silent on these. Each has the answer that the app gives today.

- **May the organizer undo confirming a packer's gift?** Today they may, as with any gift, until some of it is used. A packer who sees their gift go back to unpaid then knows that none of it was used. That's the one way in which their list can depend on a request. It can't be allowed for a used gift, since a gift is only used while it's confirmed, but it could be refused for every gift from a packer.
- **Should rows from an earlier release be put right?** Today they aren't. An account that's already disabled keeps its open orders until it's enabled and disabled again. An evening that was brought back after its midnight stays on the bills until it's called off again.

## Rules that always hold

### Who may see and do what
- **A visitor** can join or sign in, and sees nothing else.
- **A household** is one account. The app can't tell if a family makes two, so the organizer should look over the People screen.
- **A family** sees the evenings, and its own orders, gifts and bill. It places, changes and cancels its own orders until they close, and may give meals or ask for its own to be covered.
- **A packer** is also a family. They see each evening's names and meal counts, and tick orders off. They see nothing about gifts, requests or money but their own.
- **The organizer** is also a family and a packer. They see everything. Only they set up the kitchen, plan evenings, confirm gifts, record payments and give out roles.

### Privacy
- Only the organizer and the family itself are shown that an order was covered, or that the family asked. README.md says what others can work out.
- A family may learn from its own cover that the gifts ran out. If it also gave, it can work out that a neighbor was covered, though not which.
- A giver sees how many of their meals have been used, unless they're a packer, and never by whom. A family never sees whose gift it had.
- What a packer is sent about their gifts is the same whatever anyone has asked for. They see each gift's meals, amount and whether it's paid, and nothing about how many are used or waiting.

### Gifts
- A gift is only used once the organizer has confirmed that it's paid for.
- No gift meal is used twice, and every covered meal comes from a gift.
- Gifts are used oldest first. The oldest is the one that was given first, whenever it was confirmed.
- On each evening, every household that asked gets one covered meal before any gets a second, two before any gets a third, and so on. That's counted by evening, and not over the month. When there isn't enough for a whole round, the households that had the fewest covered meals in the 30 days before go first, and then those that ordered first.
- Nobody has more meals covered than they asked for, or asks for more than they ordered.
- A gift is never used before the evening that it was given for.
- No gift that could be used is left waiting while a household on a closed evening is short, from the closing until that midnight.
- No gift is newly spent on a free evening, or on an order that disabling has canceled.
- Nobody counts as short on an evening that's priced at 0, and a gift for it is refused.
- A gift that isn't needed waits for a later evening. It never expires.
- A covered meal is never taken back, unless its evening is called off. Its gift then waits again. So a gift stays spent on a covered order that nobody collects.
- An evening that's brought back shares out only the gifts that are then waiting, so a family that was covered can end up owing.

### Orders
- A household has at most one order for an evening, and nobody else can place it or raise it.
- The kitchen never takes orders for more meals than it can cook.
- A family can't change its order once orders have closed. The organizer can still lower it, though not below what was covered, and not while it's ticked as collected.
- While an evening is called off, a family can cancel its order until that midnight, even after closing time, but can't place or change one.
- A family that's short of gifts keeps its meals, and owes for them. The organizer can record a gift to make up the difference, or lower the order, though packers see an order being lowered.
- An evening's price doesn't change while it has orders.
- Nobody is charged for a covered meal, or for an evening while it's called off.
- Nobody is ever billed for an evening that was still called off at its midnight. It can't be brought back from then on, even if the time zone changes.

## Other rules that people will notice
- Times are on the kitchen's clock. Orders close on the evening's own day, no later than pickup. The organizer can move that time until it comes, even while the evening is called off. They can close the next evening early, and can't reopen it.
- Changing the time zone moves every evening's closing and midnight, unless it's called off and its midnight has come. Orders that have closed stay closed, and any that are past their time on the new clock close at once.
- A gift that's confirmed after orders close still helps that evening, until its midnight.
- An open evening's warning of a shortfall, and its "Gift meals waiting", count only the confirmed gifts that would be left for it if each earlier open evening closed now, in order, with its present requests.
- A gift covers meal for meal, even if a later evening's price is different. It may cover its own giver's request.
- A giver can take a gift back until it's confirmed. The organizer can undo confirming it until any of it is used. Canceling an order leaves its gift.
- If the evening that a giver has picked is called off, ends or is made free while their form is open, the form moves to the next one that they can give for.
- A gift that the organizer records in person is confirmed at once, and is for the next evening to be served that has a price. It's refused if there's none.
- A free evening's order form offers neither asking nor giving. A request that reaches it anyway, as when an order is repeated, is ignored and isn't shown. Any gift or cover that's already saved for it stays.
- An order is for 1 to 30 meals, and a gift for 1 to 500. A typed count outside those is refused, as is a request for more meals than the order. The minus button lowers the request along with the order. A count's message goes once either button makes the count valid.
- A household can have up to 60 gifts that aren't paid for.
- Gift meals don't count toward what the kitchen can cook, since they pay for meals that others order.
- Changing an order keeps its place in line.
- An order goes on the bill when its evening closes. Gifts are paid for apart from the bill. A payment below zero is a refund.
- Bags can be ticked only once orders have closed. Lowering an order clears its Packed tick, and a packer who may not have noticed is stopped once and told.
- An evening can be called off until a bag has been collected. With no orders it leaves the calendar. Otherwise it stays, even if they're all canceled, and can be brought back until its midnight, once the organizer confirms that its orders will stand and be billed. Nobody is emailed.
- Disabling an account cancels its orders and requests for evenings whose orders haven't closed, and for called-off evenings that can still be brought back. The organizer is told so before confirming. Its other orders, gifts and payments stay, and enabling it restores no order.
- Where accounts' names match, ignoring case and spaces at either end, the organizer's gift book, bills and evening tables show each one's email too, as do their dialogs. That counts every account, even one that's disabled or only invited. The packing list never has an email.
- An invitation can't be withdrawn while a payment is recorded for it.
- Changing the currency changes how every amount is labeled, and converts nothing.
