# Notes

These are the rules beyond those in SPEC.md. README.md says what's proved, what can't be put right, and what a packer can still work out.

## Rules that always hold

### Who may see and do what
- **A visitor** can join or sign in, and sees nothing else.
- **A household** is one account, or one that the organizer has added without an account. That kind has no role, can't sign in and is never mailed, but has orders, a bill and payments like any other.
- **A family** sees the evenings, and its own orders, gifts and bill.
- **A packer** is also a family. They see each evening's names and meal counts, and tick orders off.
- **The organizer** is also a family and a packer, and sees everything. Only they set up the kitchen, plan evenings, confirm or lower gifts, record payments, give out roles, look after households without an account and enter orders for others.

### Privacy
- Only the organizer and the family itself are shown that it asked, was covered or paid, or who entered its order. Only organizers see a contact note. Nothing that a packer or another family is sent depends on any of those, apart from that family's own cover and a giver's count.
- A giver sees how many of their meals have been used, and never by whom. A family never sees whose gift it had.
- A packer sees each of their own gifts' meals, its amount and whether it's paid, and nothing about how many are used or waiting.
- A packer is never told of a higher count than their own tab has shown, or that a bag was moved into an account.

### Gifts
- A gift is only used once the organizer has confirmed that it's paid for, and never before the evening that it was given for. It never expires.
- No gift meal is used twice, no gift has more meals used than it has, and every covered meal comes from a gift.
- Gifts are used oldest first. The oldest is the one that was given first, whenever it was confirmed.
- Nobody has more meals covered than they asked for, or asks for more than they ordered.
- On each evening, every household that asked gets one covered meal before any gets a second, two before any gets a third, and so on. When there isn't enough for a whole round, the households that had the fewest covered meals in the 30 days before go first, and then those that ordered first.
- From an evening's closing until its midnight, no gift that could be used is left waiting while a household is short. So a gift that's confirmed in that time still helps.
- A covered meal is never taken back, even if nobody collects it, unless its evening is called off. Its gift then waits again.
- **A free evening** is one that's priced at 0. It spends no gifts, nobody is short on it, and a new gift for it is refused. Its forms offer neither asking nor giving, and a request that reaches it anyway, as when an order is repeated, is ignored and isn't shown.
- **Only a gift that was recorded in person can be lowered,** even while its confirming is undone, and none can be raised. The new count has to be less than the old, at least 1, and no less than what's been used when it's saved. Its amount follows its meals. Its price, evening and place in line stay, and so do everyone's cover and bill.

### Orders
- A household has at most one order for an evening. Only it and the organizer can place, change or cancel that, and only until orders close. The exceptions are lowering, late orders and evenings that are called off.
- **The organizer can lower an order** at any time, though not below what was covered, and not while it's ticked as collected. That clears its Packed tick, and lowering it to 0 removes it.
- **A late order** is a new one that the organizer takes from an evening's closing until its midnight, and never while it's called off. It has no ticks, is billed at once and is covered straight away from the gifts that are waiting. It changes no other household's order, cover or bill, and doesn't reopen a round. If it would be left short, and two or more meals behind another household, it's refused, and the organizer is told how many it can ask for. Afterward it's like any order on a closed evening.
- An order counts the same toward capacity, sharing and bills, whoever entered it, and with or without an account.
- An order that the organizer placed or saved, even their own or with the same counts, is marked "Entered by the organizer" until its family saves it. Lowering leaves the mark as it is.
- When the organizer orders for several evenings at once, either every order is placed or none is.
- The kitchen never takes orders for more meals than it can cook. Gift meals don't count, since they pay for meals that others order.
- An evening's price doesn't change while it has orders.
- A family that's short of gifts keeps its meals, and owes for them. Nobody is charged for a covered meal.
- No form for an order opens unless someone opens it for that order. Once the order is gone, every form or question for it is closed for good, on any screen, even if its household orders again.

### Calling an evening off
- An evening can't be called off while a bag is ticked as Collected, or from its midnight on as Packed. So its covered meals then stay covered.
- While it's called off, nobody is charged for it. A family can cancel until that midnight, even after closing time, but can't place or change an order.
- If it's still called off at its midnight, it can't be brought back, even if the time zone changes, and nobody is ever billed for it.

### Removing, disabling and moving households
- A household without an account can be removed, and an invitation withdrawn, only while it has no orders or payments.
- Disabling a household cancels its orders and requests for evenings whose orders haven't closed, and for called-off evenings that can still be brought back, so no gift is spent on those. Its other orders, gifts and payments stay, and enabling it restores no order.
- When a household is moved into an account, all its orders, requests, cover, ticks, marks, places in line and payments become the account's, and its past cover counts as the account's in a short round. No gift's use and no evening's totals change, and the account owes exactly what the two owed before. The old household and its note are then gone.

## Other rules that people will notice

### Evenings
- Orders close on the evening's own day, no later than pickup. The organizer can move that time until it comes, even while the evening is called off. Only the next evening can be closed early.
- Changing the time zone moves every evening's closing and midnight, unless it's called off and its midnight has come.
- An evening that's called off with no orders leaves the calendar. Otherwise it stays, even if they're all canceled, and can be brought back once the organizer confirms that its orders will stand and be billed. It then shares out only the gifts that are waiting. Nobody is emailed.
- From its midnight on, the question for calling off an evening with orders says that it can't be undone, how much it clears from the bills and how many gift meals will be used again. If the question was opened before midnight, or those figures have changed since, accepting it is refused and the organizer asks again.
- An open evening's warning of a shortfall, and its "Gift meals waiting", count only the confirmed gifts that would be left for it if each earlier open evening closed now, in order, with its present requests.

### Giving
- A gift is for 1 to 500 meals, and a household can have up to 60 that aren't paid for.
- A gift covers meal for meal, even if a later evening's price is different. It may cover its own giver's request.
- A giver can take a gift back until it's confirmed. The organizer can undo confirming it until any of it is used. A gift stays if its order is canceled or its evening is made free.
- If the evening that a giver has picked is called off, ends or is made free while their form is open, the form moves to the next one that they can give for.
- A gift that the organizer records in person is confirmed at once, and is for the next evening to be served that has a price. It's refused if there's none.

### Ordering
- An order is for 1 to 30 meals. A typed count that's out of range is refused. The minus button lowers the request along with the order, and a count's message goes once either button makes the count valid.
- An order's place in line is when it was entered, and changing it keeps that. Two that were entered in the same millisecond go by which household is older.
- A family's "Change your order" closes when orders close or the evening is called off, and stays closed if it's brought back.
- In "Repeat this order", a change of price clears that evening's tick.
- The organizer enters orders, in time or late, within a family's limits and with no gift meals. That's for any household that isn't disabled, even one that's only invited. If a price has changed since it was chosen, the order is refused once, and the next press accepts the new price. A refusal saves nothing, and keeps what was typed.
- "Take an order" is refused after closing, and never turns into a late order. For several evenings, a refusal names the earliest that can't take the order, which stays ticked until the organizer clears it. "Place order" stays in view, however many evenings are listed.
- A late order is for one evening. A household whose order was lowered to 0 can have one.
- The organizer's change or cancellation is refused if the order has been saved or lowered since the form was opened, even if it's back as it was. "Lower" follows the order instead, and is refused once after a change.
- The mark shows on the family's order page, its bill and the organizer's table.

### Packing and paying
- Bags can be ticked only once orders have closed.
- On the packing list, each bag's whole name, count and both boxes are seen together, with no sideways scrolling, from 390 wide up. A long name wraps, in the middle of a word if it has to.
- If a packer's tab has shown a higher count for a bag since orders closed, their first try to tick it as Packed is refused, and they're told. The next works. That holds whatever they did in that tab meanwhile, even signing out and in, and however long it's been. A count isn't shown while a search hides its row.
- A payment below zero is a refund.
- Changing the currency changes how every amount is labeled, and converts nothing.

### Households
- A household without an account has a name, and a contact note of up to 500 characters. It can't be given a name that another household or account has, ignoring case and spaces at either end. An account can take its name later, and it then keeps that name, even when its note is edited.
- Where households' names match in that way, the organizer's gift book, bills and evening tables show each one's email too, or "(no account)", as do their dialogs. That counts every household, even one that's disabled or only invited. The packing list never has either.
- Before disabling a household, the organizer is told which orders that cancels.
- A household can be moved into any account that isn't disabled, even one that's only invited. The organizer first sees both names and the account's email, and is told that it's permanent and that the account will see what was covered. It's refused if both have an order for the same evening, even a past or called-off one, and the message names the earliest.
