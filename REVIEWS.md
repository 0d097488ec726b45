# Reviews

## 2027-01-09, after late orders
I found two small bugs in the page, and none in the server's gifts, bills, capacity or privacy. Unless it says otherwise, each case below is for March 1, which costs $7.50, has room for 20 and closes at 12:00.

### What I tried
- **The built server:** 560 households, 15,000 orders and 6,000 gifts over 30 evenings. Closing an evening took at most 0.3 s. I raced late orders from four callers, killed the server meanwhile and restarted it. Every acknowledged order was there once, and the gifts used, meals covered and bills agreed. A visitor and counts out of range were refused.
- **The page, in scenes:** lost and late replies, then pressing again, for a late order, a gift and a payment. Forms left open across closing, a restart, a renaming, a move, a lowering and a demotion. Odd and Arabic names in the picker, amounts typed in four languages, and three dialogs at phone size.
- **Edges:** a late order at midnight as the clocks change, after closing early and after a change of time zone. Dates in the years 1 and 9999, inviting a taken address, and an expired invitation that has orders.

I didn't try real mail, backups, or what the timing of a page's refreshes gives away.

### Bugs, worst first
1. **"Lower an order" opens again by itself, and can lower an order that the organizer didn't choose.**
   - **Input:** A orders 5. The organizer presses "Lower" on A's row. A cancels, and the dialog goes. On the same screen, the organizer opens "Take an order" for H, and goes to the count of meals. A now orders 6. The organizer types 2 and presses Enter.
   - **Right answer:** H has an order of 2, and A keeps 6. The dialog was for an order that's gone, and nobody opened another.
   - **What it did:** "Lower A's order" appeared over the form and took the focus. A's order was lowered to 2 with no warning, and H had none.
   - That needs unlucky timing, but the dialog comes back whenever the household has an order again while the screen is still open. It also did so straight after a late order, when the earlier order had been lowered to 0 from elsewhere.
2. **A family's new order opens in "Change your order".**
   - **Input:** A orders 5 and presses "Change". The organizer cancels the order, so A is shown the form for a new one. A presses "Place order".
   - **Right answer:** "Your order", as after any other order, since A didn't ask to change this one.
   - **What it did:** It showed "Change your order", with "Save changes", as if there were still something to save. The order was saved, so nothing is lost.

### For the owner to decide
Each of these follows NOTES.md or README.md. I saw each happen, and each could hurt someone.

1. **A walk-in who needs help can lose it for the evening.** A gift of 2 covers A's 2 meals. At 13:00, a late order of 4 for H that asks for 1 is refused, and the organizer is told to lower the request to 0. A gift of 5 then comes in and waits unused, while H owes for all 4. The only way back is to lower the order to 0 and take it again, which a Collected tick prevents. Any evening on which the gifts have run out and someone had 2 is like this. It's the open question in NOTES.md, and the ticket does say that a later gift helps a late order "like any other".
2. **An evening that was served can be called off for good, and its gifts are then used again.** A's 2 meals are covered and packed, but nobody ticks Collected. After midnight the evening says "Served", and still offers "Call off". That clears its bills, and the same 2 gift meals cover an order on March 2. It can't be undone. The question says only that it "can't be brought back after its midnight", and not that this has passed. A kitchen that doesn't tick Collected has no other protection.
3. **Some people can work out who was covered,** though SPEC.md says that only the organizer and the family can see it.
   - A packer gives 3, asks for 2 and gets 1. The only other bag is A's, so A had the other 2.
   - A packer gives 8, packs bags of 8 and 1, and is then made a family. They now see that all 8 were used.
   - A giver's count goes from 0 to 3 as a late order is taken. If they're at the door, they know for whom.
   - Packers see a bag go from 5 to 2 when the organizer lowers a short order to what was covered.
4. **A slip at the door can't be put right.** A covered late order for the wrong household can't be removed, and its gifts stay spent. A gift that's recorded as 500 meals in place of 50 can't be changed once one meal is used, which can be at once. Neither form asks first. Calling the evening off frees the gifts, but only until a bag is collected.
5. **Calling off an evening with no orders ends its late orders.** The question suggests that it can be brought back until midnight, but it leaves the calendar. At 13:00 it can only be added again with a later closing time, which lets families order again.
6. **Calling off and bringing back can cost a family its cover.** A has 2 covered, and March 2 was closed early with B short. March 1 is called off and brought straight back. B now has the gifts, and A owes $15.00.
7. **Gifts go to meals that may never be eaten.** A asks for 2, is short at closing, and is then disabled. A gift of 2 that's recorded afterward is spent on A's order.
8. **Two households can look the same.** The packing list shows two bags as "Hassan, 3", so a packer can tick the wrong one. The organizer gets no email or "(no account)" where names differ only by a doubled space, a no-break space or a hidden direction mark, so Bills shows "Abu Bakr" twice. An account can also name itself "Hassan (no account)", and then matches that household's label in the picker.
9. **Anyone with an email address can join and order.** One stranger filled all three evenings. A family with two accounts took both of 2 gift meals, and the next household had none. Joining by invitation, in share/joining.stet, would stop both.
