# Reviews

## 2027-01-09, after late orders
I found two small bugs in the page, and none in the server's gifts, bills, capacity or privacy. Unless it says otherwise, each case below is for March 1, which costs $7.50, has room for 20 and closes at 12:00.

### What I tried
- **The built server:** 560 households, 15,000 orders and 6,000 gifts over 30 evenings. Closing an evening took at most 0.3 s. I raced late orders from four callers, killed the server meanwhile and restarted it. Every acknowledged order was there once, and the gifts used, meals covered and bills agreed. A visitor and counts out of range were refused.
- **The page, in scenes:** lost and late replies, then pressing again, for a late order, a gift and a payment. Forms left open across closing, a restart, a renaming, a move, a lowering and a demotion. Odd and Arabic names in the picker, amounts typed in four languages, and three dialogs at phone size.
- **Edges:** a late order at midnight as the clocks change, after closing early and after a change of time zone. Dates in the years 1 and 9999, inviting a taken address, and an expired invitation that has orders.

I didn't try real mail, backups, or what the timing of a page's refreshes gives away.

### Bugs, worst first
1. **"Lower an order" opens again by itself, and can lower an order that the organizer didn't choose.**
   - **Input:** A orders 5. The organizer presses "Lower" on A's row. A cancels, and the dialog goes. On the same screen, the organizer opens "Take an order" for H, and goes to the count of meals. A now orders 6. The organizer types 2 and presses Enter.
   - **Right answer:** H has an order of 2, and A keeps 6. The dialog was for an order that's gone, and nobody opened another.
   - **What it did:** "Lower A's order" appeared over the form and took the focus. A's order was lowered to 2 with no warning, and H had none.
   - That needs unlucky timing, but the dialog comes back whenever the household has an order again while the screen is still open. It also did so straight after a late order, when the earlier order had been lowered to 0 from elsewhere.
2. **A family's new order opens in "Change your order".**
   - **Input:** A orders 5 and presses "Change". The organizer cancels the order, so A is shown the form for a new one. A presses "Place order".
   - **Right answer:** "Your order", as after any other order, since A didn't ask to change this one.
   - **What it did:** It showed "Change your order", with "Save changes", as if there were still something to save. The order was saved, so nothing is lost.

### For the owner to decide
Each of these follows NOTES.md or README.md. I saw each happen, and each could hurt someone.

1. **A walk-in who needs help can lose it for the evening.** A gift of 2 covers A's 2 meals. At 13:00, a late order of 4 for H that asks for 1 is refused, and the organizer is told to lower the request to 0. A gift of 5 then comes in and waits unused, while H owes for all 4. The only way back is to lower the order to 0 and take it again, which a Collected tick prevents. Any evening on which the gifts have run out and someone had 2 is like this. It's the open question in NOTES.md, and the ticket does say that a later gift helps a late order "like any other".
2. **An evening that was served can be called off for good, and its gifts are then used again.** A's 2 meals are covered and packed, but nobody ticks Collected. After midnight the evening says "Served", and still offers "Call off". That clears its bills, and the same 2 gift meals cover an order on March 2. It can't be undone. The question says only that it "can't be brought back after its midnight", and not that this has passed. A kitchen that doesn't tick Collected has no other protection.
3. **Some people can work out who was covered,** though SPEC.md says that only the organizer and the family can see it.
   - A packer gives 3, asks for 2 and gets 1. The only other bag is A's, so A had the other 2.
   - A packer gives 8, packs bags of 8 and 1, and is then made a family. They now see that all 8 were used.
   - A giver's count goes from 0 to 3 as a late order is taken. If they're at the door, they know for whom.
   - Packers see a bag go from 5 to 2 when the organizer lowers a short order to what was covered.
4. **A slip at the door can't be put right.** A covered late order for the wrong household can't be removed, and its gifts stay spent. A gift that's recorded as 500 meals in place of 50 can't be changed once one meal is used, which can be at once. Neither form asks first. Calling the evening off frees the gifts, but only until a bag is collected.
5. **Calling off an evening with no orders ends its late orders.** The question suggests that it can be brought back until midnight, but it leaves the calendar. At 13:00 it can only be added again with a later closing time, which lets families order again.
6. **Calling off and bringing back can cost a family its cover.** A has 2 covered, and March 2 was closed early with B short. March 1 is called off and brought straight back. B now has the gifts, and A owes $15.00.
7. **Gifts go to meals that may never be eaten.** A asks for 2, is short at closing, and is then disabled. A gift of 2 that's recorded afterward is spent on A's order.
8. **Two households can look the same.** The packing list shows two bags as "Hassan, 3", so a packer can tick the wrong one. The organizer gets no email or "(no account)" where names differ only by a doubled space, a no-break space or a hidden direction mark, so Bills shows "Abu Bakr" twice. An account can also name itself "Hassan (no account)", and then matches that household's label in the picker.
9. **Anyone with an email address can join and order.** One stranger filled all three evenings. A family with two accounts took both of 2 gift meals, and the next household had none. Joining by invitation, in share/joining.stet, would stop both.

## 2027-01-09, a second look
I looked where the review above didn't. I found two more bugs in the page, both on the packing list, and none in the server. The code hasn't changed since that review, so its bugs and questions still stand.

### What I tried
- **Mail,** through a relay on this machine: joining, invitations, an address that's already a member's, and odd addresses. A refused or deferred mail didn't hold up the next, and one that was queued in an outage went after a restart.
- **What refreshes give away:** a packer's open list in Chromium was sent nothing when a request, a gift or a payment was saved. The first page that the server draws showed no one else's bill, and Back showed nothing private after signing out.
- **The saved files:** rows from the release before households were added came through unchanged, and that release then refused the newer rows. A log that was cut short or missing, a missing folder with DATA_THERE and a second server were each refused. Naming a family's address in ADMIN_EMAIL didn't promote it.
- **The page:** ten screens on a phone with long and Arabic names, printing 121 bags, searching and sorting, retyping in the household picker, and seven currencies. Screens left open across closing and midnight, two organizers editing one evening, a restart during "Repeat this order", and 1,440 random steps from the organizer's screens.

I couldn't try backups, since this copy of the toolchain makes no out/backup. Nor did I try a relay with TLS or a login.

### Bugs, worst first
1. **A packer isn't always stopped after an order is lowered.**
   - **Input:** March 1 has closed, and Ali has ordered 5 and Zaid 1. A packer sees both on the list, and fills Ali's bag with 5. They search for "zaid". The organizer now lowers Ali's order to 2. The packer ticks Zaid as packed, searches for "ali", and ticks that too.
   - **Right answer:** Ali's tick is refused once, and the packer is told. NOTES.md says that "a packer who may not have noticed is stopped once and told", and the row wasn't even on the screen when it changed. Without the searches, that's what happens.
   - **What it did:** It saved the tick at once, with no message. The row does say 2, but a bag of 5 is now marked as packed for an order that's billed as 2.
   - It does the same with no search, if the packer ticks Zaid 11 minutes after the lowering and then ticks Ali. It also does after a reload.
2. **One household's name can push every count and tick box off the packing list.**
   - **Input:** A family that has ordered sets "Name on your bag" to a long one with no spaces, such as `abdurrahman.muhammadzai@example.com`. A packer opens the list on a phone that's 390 wide.
   - **Right answer:** The name wraps, as it does on the organizer's screens, and each bag's name, count and boxes can be seen together. Any name of up to 100 characters is allowed.
   - **What it did:** Every row showed only a name. Scrolling sideways to the Collected boxes put the other names, such as "Family 1", out of sight, so the packer ticks rows that have no name.
   - `amina.rahman@gmail.com` is enough to cut off the Collected boxes, and a name of 100 letters hides the counts even at 1,280 wide. Any family can do this, even after closing, and the organizer has no way to rename it. Searching for another name brings the columns back for that bag.

There's also a blemish: on a phone, the "Invited" badge under People covers the last letter of "Family".

### For the owner to decide
I saw each of these happen. None breaks a rule in NOTES.md or README.md, but each could hurt someone.

1. **A mistyped invitation can show a stranger who was covered.** The organizer invites hasan@ in place of hassan@, and moves a household that has a covered meal into that account. The question does show the address. But once the slip is noticed, the invitation can't be withdrawn, its address can't be changed, and the orders can't be moved again. Whoever gets the mail can sign in and see the cover. Disabling the account stops that, but the family never gets its own orders and bill.
2. **Picking the wrong time zone can close tonight's orders for good.** At 04:00 in New York, the organizer saves Asia/Karachi under Settings, and isn't asked first. March 1 closes and is billed at once, and stays closed when the zone is put back. "Close orders now" does ask first.
3. **A mistyped price can't be put right.** An evening is priced at $75 in place of $7.50, and a family orders. The price is then fixed unless every order is canceled. After closing, that leaves only lowering each order to 0 and taking it again, or recording payments that were never made.
4. **"Repeat this order" can place an order that the family didn't choose.** A has 5 meals and asks for 5, opens it and ticks two evenings. The organizer changes the original to 9, asking for 2. The dialog's small print follows that, and A's next press places 9, asking for 2, on both evenings. The order form stops a press once when its price has changed, but this doesn't.
5. **A gift bought on a cheap evening pays for dear meals, even the giver's own.** March 1 costs $1. A gives 10 meals for $10, and asks for 10 on March 2, at $7.50. A owes nothing more, so the kitchen has $10 for $75 of food.
6. **The organizer isn't told when an invitation can't be delivered.** The relay refused the address outright. The page said "The invitation is on its way", People says "Invited", and only the server's log has the failure.
7. **Dinars are shown with three decimals, but can't be typed that way.** With KWD, a bill says "KWD 22.500", and a payment of `22.500` is refused until it's typed as `22.50`. One of 1.255 can't be recorded at all. JOD and IQD are shown in the same way.
