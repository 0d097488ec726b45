# Notes

## Open questions
- **Should an evening stay served if the time zone then moves west?** Changing the zone moves an evening's midnight, even one that has just passed. So at 01:00 in New York, saving Los Angeles makes it 22:00, and an evening with a Packed tick can be called off again for two hours, and brought back in that time too. That's left as it is, since the kitchen's clock then says that it's before midnight.
- **Should a packer be stopped at a bag that was both lowered and moved into an account?** Once its household is moved, the bag is listed under the account, and a tab only goes by the counts that it has shown under that. To follow the bag, the server would have to tell packers that it came from a household without an account, and so that the organizer entered it. The rule of privacy is kept.

## Rules that always hold

### Who may see and do what
- **A visitor** can join or sign in, and sees nothing else.
- **A household** is one account, or one that the organizer has added without an account. The app can't tell if a family has two, so the organizer should look over the People screen.
- **A household without an account** has no role, can't sign in and is never mailed. It has orders, a bill and payments like any other.
- **A family** sees the evenings, and its own orders, gifts and bill. It places, changes and cancels its own orders until they close, and may give meals or ask for its own to be covered.
- **A packer** is also a family. They see each evening's names and meal counts, and tick orders off. They see nothing about gifts, requests or money but their own.
- **The organizer** is also a family and a packer. They see everything. Only they set up the kitchen, plan evenings, confirm or lower gifts, record payments, give out roles, look after households without an account and enter orders for others.

### Privacy
- Only the organizer and the family itself are shown that an order was covered, or that the family asked. README.md says what others can work out.
- A family may learn from its own cover that the gifts ran out. If it also gave, it can work out that a neighbor was covered, though not which.
- A giver sees how many of their meals have been used, unless they're a packer, and never by whom. A family never sees whose gift it had.
- What a packer is sent about their gifts is the same whatever anyone has asked for. They see each gift's meals, amount and whether it's paid, and nothing about how many are used or waiting.
- The organizer may undo confirming a packer's unused gift, like any other, though the packer can then tell that none of it was used.
- A packer who first opens the list after an order was lowered is told nothing of that, since it could hint at who was short.
- Only organizers see a household's contact note. What a packer or another family is sent never depends on it, or on who entered the household's order. A packer does see a late order's bag arrive after closing, and only the organizer can have entered that.

### Gifts
- A gift is only used once the organizer has confirmed that it's paid for.
- No gift meal is used twice, and every covered meal comes from a gift.
- Gifts are used oldest first. The oldest is the one that was given first, whenever it was confirmed.
- On each evening, every household that asked gets one covered meal before any gets a second, two before any gets a third, and so on. That's counted by evening, and not over the month. When there isn't enough for a whole round, the households that had the fewest covered meals in the 30 days before go first, and then those that ordered first.
- That goes for late orders too. One is refused if the gifts that are waiting would leave it short, and two or more meals behind another household. The organizer is told how many it can ask for. Who goes first only matters as a meal is handed out, so a late order doesn't reopen a round.
- Nobody has more meals covered than they asked for, or asks for more than they ordered.
- Lowering a gift changes nobody's cover or bill, and no gift has more meals used than it has.
- A gift is never used before the evening that it was given for.
- No gift that could be used is left waiting while a household on a closed evening is short, from the closing until that midnight.
- No gift is newly spent on a free evening, or on an order that disabling has canceled.
- Nobody counts as short on an evening that's priced at 0, and a gift for it is refused.
- A gift that isn't needed waits for a later evening. It never expires.
- A covered meal is never taken back, unless its evening is called off. Its gift then waits again. So a gift stays spent on a covered order that nobody collects.
- From an evening's midnight on, its covered meals stay covered while any of its bags is ticked.
- An evening that's brought back shares out only the gifts that are then waiting, so a family that was covered can end up owing.

### Orders
- A household has at most one order for an evening. Only it and the organizer can place it or raise it, and only until orders close. The one exception is a late order.
- A late order is a new one that the organizer takes from an evening's closing until its midnight, and never while it's called off. It's marked, has no ticks and is billed at once, and its request is covered straight away from the gifts that are waiting. Afterward it's like any order on a closed evening.
- Taking a late order changes no other household's order, cover or bill.
- No form for an order opens unless someone opens it for that order. Once the order is gone, a form or a question that was opened for it is closed for good, on any screen, even if its household orders again.
- An order counts the same toward capacity, sharing and bills, whoever entered it, and with or without an account.
- An order that the organizer placed or changed is marked "Entered by the organizer" until its family changes it. Lowering leaves the mark as it is.
- When the organizer orders for several evenings at once, either every order is placed or none is.
- The kitchen never takes orders for more meals than it can cook, late ones included.
- A family can't change its order once orders have closed. The organizer can still lower it, though not below what was covered, and not while it's ticked as collected.
- While an evening is called off, a family can cancel its order until that midnight, even after closing time, but can't place or change one.
- A family that's short of gifts keeps its meals, and owes for them. The organizer can record a gift to make up the difference, or lower the order, though packers see an order being lowered.
- An evening's price doesn't change while it has orders.
- Nobody is charged for a covered meal, or for an evening while it's called off.
- Nobody is ever billed for an evening that was still called off at its midnight. It can't be brought back from then on, even if the time zone changes.

### Removing and moving households
- A household without an account can be removed, and an invitation withdrawn, only while it has no orders or payments.
- Moving a household into an account changes no gift's use and no evening's totals, and the account then owes exactly what the two owed before.
- All its orders, requests, cover, ticks, marks, places in line and payments become the account's, and its past cover counts as the account's in a short round. The old household and its note are then gone.

## Other rules that people will notice
- Times are on the kitchen's clock. Orders close on the evening's own day, no later than pickup. The organizer can move that time until it comes, even while the evening is called off. They can close the next evening early, and can't reopen it.
- Changing the time zone moves every evening's closing and midnight, unless it's called off and its midnight has come. Orders that have closed stay closed, and any that are past their time on the new clock close at once.
- A gift that's confirmed after orders close still helps that evening, until its midnight.
- An open evening's warning of a shortfall, and its "Gift meals waiting", count only the confirmed gifts that would be left for it if each earlier open evening closed now, in order, with its present requests.
- A gift covers meal for meal, even if a later evening's price is different. It may cover its own giver's request.
- A giver can take a gift back until it's confirmed. The organizer can undo confirming it until any of it is used. Canceling an order leaves its gift.
- If the evening that a giver has picked is called off, ends or is made free while their form is open, the form moves to the next one that they can give for.
- A gift that the organizer records in person is confirmed at once, and is for the next evening to be served that has a price. It's refused if there's none.
- The organizer can lower a gift that was recorded in person, from the gift book, even while its confirming is undone. The new count has to be less than the old, at least 1, and no less than what's been used when it's saved. The gift keeps its price, evening and place in line, and its amount follows its meals. A family's gift can't be lowered, and no gift can be raised.
- A free evening's order form offers neither asking nor giving. A request that reaches it anyway, as when an order is repeated, is ignored and isn't shown. Any gift or cover that's already saved for it stays.
- An order is for 1 to 30 meals, and a gift for 1 to 500. A typed count outside those is refused, as is a request for more meals than the order. The minus button lowers the request along with the order. A count's message goes once either button makes the count valid.
- A household can have up to 60 gifts that aren't paid for.
- Gift meals don't count toward what the kitchen can cook, since they pay for meals that others order.
- An order's place in line is when it was entered. Changing it keeps that. Two that were entered in the same millisecond go by which household is older.
- The organizer places, changes and cancels orders from an evening's screen, within a family's limits and with no gift meals. That's for any household that isn't disabled, even one that's only invited. A change or a cancellation is refused if the order has been saved or lowered since the form was opened, even if it's back as it was.
- A late order is for one evening, and for a household that isn't disabled and has no order for it, even if that's because its order was lowered to 0. It has a family's limits and no gift meals, and on a free evening it's saved with no request. If the price has changed since its form was opened, it's refused once, and the next press accepts the new price. A refusal saves nothing, and keeps what was typed.
- "Take an order" is refused if it's saved after closing, and never turns into a late order. Its "Place order" button stays in view, however many other evenings it lists.
- A family's "Change your order" closes when orders close or the evening is called off, and stays closed if it's brought back.
- Saving an order's form counts as changing it, even with the same counts. So the organizer's save marks it, even if it's their own order, and the family's clears the mark. The mark shows on the family's order page, its bill and the organizer's table.
- When an order for several evenings is refused, the message names the earliest that lacks room, has closed or been called off, has changed its price, or already has that household's order. That evening stays ticked until the organizer clears it.
- An order goes on the bill when its evening closes, or at once if it's late. Gifts are paid for apart from the bill. A payment below zero is a refund.
- Bags can be ticked only once orders have closed. Lowering an order clears its Packed tick.
- On the packing list, each bag's whole name, count and both boxes are seen together, with no sideways scrolling, from 390 wide up. A long name wraps, in the middle of a word if it has to.
- If a packer's tab has shown a higher count for a bag since orders closed, their first try to tick it as Packed is refused, and they're told. The next works. That holds whatever they did in that tab meanwhile, even signing out and in, and however long it's been. A count isn't shown while a search hides its row.
- An evening can't be called off while a bag is ticked as Collected, or from its midnight on as Packed. With no orders it leaves the calendar. Otherwise it stays, even if they're all canceled, and can be brought back until its midnight, once the organizer confirms that its orders will stand and be billed. Nobody is emailed.
- From its midnight on, the question for calling off an evening with orders says that it can't be undone, how much it clears from the bills and how many gift meals will be used again. If the question was opened before midnight, or those figures have changed since, accepting it is refused and the organizer asks again.
- Disabling a household, with or without an account, cancels its orders and requests for evenings whose orders haven't closed, and for called-off evenings that can still be brought back. The organizer is told so before confirming. Its other orders, gifts and payments stay, and enabling it restores no order.
- A household without an account has a name, and a contact note of up to 500 characters. It can't be given a name that another household or account has, ignoring case and spaces at either end. An account can take its name later, and it then keeps that name, even when its note is edited.
- Where households' names match in that way, the organizer's gift book, bills and evening tables show each one's email too, or "(no account)", as do their dialogs. That counts every household, even one that's disabled or only invited. The packing list never has either.
- A household can be moved into any account that isn't disabled, even one that's only invited. The organizer first sees both names and the account's email, and is told that it's permanent and that the account will see what was covered. It's refused if both have an order for the same evening, even a past or called-off one, and the message names the earliest.
- Rows from an earlier release aren't repaired. An account that was already disabled keeps its open orders until it's enabled and disabled again. An evening that was brought back after its midnight stays on the bills until it's called off again.
- Changing the currency changes how every amount is labeled, and converts nothing.
