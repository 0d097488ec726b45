# An Extra Iftar Meal

This web app takes Ramadan orders for a neighborhood kitchen. A family orders iftar for an evening, and can add a meal for a neighbor, or quietly ask for some of its own to be covered. When orders close, the app shares the paid gifts out fairly, carries the rest to later evenings, and bills each family for the meals that weren't covered.

The organizer plans the evenings, confirms gifts, records payments and gives out roles. They also take orders for households that phone or walk in, even late at the door. Packers get a list of names and meal counts to tick off. No money moves through the app, and gifts are paid for apart from the bill.

## Running an evening
You need Stet, and Node 22.15 or later. Start the server with no saved data, and leave it running.

    ADMIN_EMAIL=you@example.com ADMIN_PASSWORD=a-long-password stet run --watch

1. Open http://127.0.0.1:8081 and sign in with that address and password. You're now the organizer.
2. Press **Set up the kitchen**. Enter a name, choose your time zone, make tomorrow the first day of Ramadan, and press **Save**.
3. In the **Evenings** tab beside Gift book, press **Add evenings**. Keep the dates, and enter a price of 7.50, room for 20 meals, closing at 12:00 and pickup from 17:00. Press **Add to the calendar**.
4. In **Gift book**, press **Record a gift**, and record 3 meals from Idris.
5. Open the same address in a private window, and press **Create an account**. Join as the household A, with a@example.com and a password. The server prints the code that it would have mailed. Press **Order for this evening**, and place an order for 5 meals, with 4 to be covered.
6. Sign out there, and join as B, with b@example.com. Order 3 meals, with 3 to be covered.
7. As the organizer, open tomorrow in the **Evenings** tab. Press **Lower** on A's row, and keep 3 meals. A now asks for 3, and is still first in line.
8. Orders would close by themselves at noon. To save waiting, press **Close orders now**, and then **Close them**.
9. Open **Bills**. Each family got one of the gift's meals, and the third went to A, who ordered first.

| Household | Meals | Covered | Paid | Left to pay |
|-|-|-|-|-|
| A | 3 | 2 | $0.00 | $7.50 |
| B | 3 | 1 | $0.00 | $15.00 |

A gift still helps until the evening's midnight. Record 5 meals from Maryam, and the gift book shows "3 of 3" and "3 of 5" used. Neither family owes anything now, and the last 2 meals wait for a later evening.

On a real evening, you'd also make someone a packer under **People**. They tick off the bags under **Packing**, and you record each payment on its household's bill.

## What's proved
These hold for every input, so long as Stet's sign-in and store work as they should. They're about what the server saves and sends, and they don't promise that a call succeeds.

- **Gifts are used oldest first, and only once.** Each used meal covers exactly one meal, and never before the evening that it was given for or on a free evening (src/rules.stet).
- **The shares are fair.** No household is two covered meals ahead of one that's still short that evening. From closing until midnight, no usable gift is left waiting while a household is short (src/facts.stet).
- **Cover lasts.** Meals are only covered once orders close, and stay covered unless the evening is called off. From its midnight on, that can't happen while a bag is ticked.
- **People only make the changes that are theirs to make.** Only an organizer plans evenings, confirms or lowers gifts, and records payments. An order is only placed or raised by its family or an organizer, and only until orders close, unless it's a late one. A collected order keeps its meals, and an evening that has orders keeps its price.
- **An order that the organizer enters is saved as it was sent,** except that a late one on a free evening asks for nothing. It changes no other order, and a late one changes nobody else's cover or bill, once any gifts that were due have been shared out (src/order_taking.stet, src/late_orders.stet).
- **A bill adds up.** A household owes the price of its uncovered meals on the evenings that have closed, less its payments (src/bills.stet). After a move, the account owes exactly what the two owed (src/moving.stet).
- **Some corrections touch nothing else.** Lowering a gift changes only its meals (src/gift_book.stet). Disabling a household cancels just its orders that could still be canceled (src/people.stet).
- **Asking is private.** The packing list and the calendar are the same whatever anyone has asked for, given or paid. A family's order and bill show nothing of another's request, nor whose gift it had. A giver's list only says how many of their own meals were used, and a packer's doesn't say that (src/privacy.stet). Ordering, giving, ticking and renaming give no more away (src/privacy_of_writes.stet).

The proofs of privacy say nothing of timing, nor of what others can tell from what the organizer does, such as lowering a short order or undoing the confirming of a packer's unused gift.

Some rules are checked on every call instead. An evening is never overbooked, a gift is never used before it's confirmed or beyond its meals, and nobody has more covered than they asked for (src/rows.stet). A late order's share is checked too, and it's refused if that would be unfair.

## What's only tested
- A valid request is accepted, nothing panics, and evenings close on time by the kitchen's clock. The server is compared with a plain model on generated steps (src/model.tests).
- The line for a short round is put in the right order, counting a moved household's past cover.
- A family's order, a lowered order's count, a gift and a payment are saved as they were sent.
- Refusals give the right reason. A disabled household, an old price or a form that's out of date is refused, and so is calling off an evening before midnight once a bag is collected. A closed evening can't be reopened.
- The organizer's totals, warnings and table of balances are right.
- Families and packers are refused the organizer's screens, and no other screen leaks a request, a giver, a contact note or who entered an order (src/access.tests, src/privacy.tests).
- Joining, signing in, races, lost replies and restarts work, and so does the whole page. That includes the example above (src/readme.tests).

## What a packer can still work out
People do see their own cover, packers see the bags, and other givers see their count. Put together, those can point to a family.
- **A former packer** gets their counts as soon as their role changes, even for gifts that were used while they packed. If they remember one bag of 8 and five of 1, "8 of 8 used" says that the large bag had at least 3. The same goes for a giver who saw their count and then becomes a packer, since past lists can be opened, and for a packer who gives from a second account.
- **A packer whose own request is short** knows that the gifts ran out. So all the paid meals that they gave for that evening or earlier have been used, and those that didn't cover their own went to neighbors. With the sizes of the bags, that can point to a family in the same way.
- **A packer who sees a bag arrive after closing** knows that the organizer entered it, though the list doesn't say so. If they also give from a second account, and that count rises just then, they can tell that it was covered. So can a giver who sees the household at the door.

## When a packer isn't warned
A packer is stopped once at a bag whose order was lowered, but only if that tab has shown them the higher count since orders closed. One who first opens the list after the lowering is told nothing of it, since that could hint at who was short. The same goes for a new tab or another device. A bag that's moved into an account isn't followed either, since that would tell packers that the organizer entered it, and privacy comes first. So if a bag may have been filled already, the organizer should see to it.

The tab keeps those counts in its own storage until it's closed, by household id and with no names. They outlast signing out, so whoever uses that tab next could read them with the browser's tools. If the browser refuses to store them, they last only while the list is open.

## What can't be put right
- **A move into the wrong account** is permanent, and that account sees what was covered. Disabling it stops anyone from signing in to it, but the right family never gets those orders.
- **A wrong price** is fixed once the evening has an order. It only changes after every order has been canceled or lowered to 0, which a covered meal or a Collected tick prevents.
- **Orders that have closed can't be reopened.** Saving a wrong time zone can close and bill tonight's orders at once, with no question first, and putting the zone back doesn't undo that. The organizer can still take late orders.
- **A covered order for the wrong household** can't be removed, and its gifts stay spent unless the whole evening is called off.
- **Calling an evening off frees its gifts at once.** Another evening may use them, so a family that was covered can owe when it's brought back. From its midnight on, it can't be brought back at all.
- **An invitation's address** can't be changed, and it can't be withdrawn while it has orders or payments. Only the server's log says that its mail wasn't delivered.

## Other limits
- **Midnight goes by the kitchen's clock, even after a change of time zone.** At 01:00 in New York, saving Los Angeles makes it 22:00 again. For those two hours, an evening with a packed bag can be called off, and brought back.
- **Anyone with an email address can join and order,** and the app can't tell if a family has two accounts. So the organizer should look over the People screen. To have families join only by invitation, edit share/joining.stet.
- **Two bags can have the same name** on the packing list.
- **The saved files aren't encrypted,** so whoever runs the server can read who was covered, and the contact notes. A note that's been removed can stay in the store's log for a while, and in backups.
- **Amounts are typed with two decimals,** even in a currency that's shown with three.
- **An upgrade repairs no rows that an earlier release saved.** An account that it left disabled with open orders keeps them until it's enabled and disabled again, and an evening that it brought back after midnight stays on the bills.

## Changing the program
The server is in src/, the page is in site/, and share/ has what both use. [NOTES.md](NOTES.md) has the rules, and [AGENTS.md](AGENTS.md) says where to start reading. The tests of layout need Chromium.

    stet test           # runs the tests, and with --scripts opens the built page in Chromium
    stet prove          # proves the claims
    stet accept         # records the saved types, after they change

The page uses the starter's look, extra/data_table, icons, avatar, dialog, toasts, tabs, menus and combobox. The count with plus and minus buttons and the moon are its own, since Stet has no part for either.

## Putting it online
Stet's pages are experimental, and `stet doc KNOWN.pages` lists their known bugs.

For a hosting service, run `stet release --verify --target x86_64-linux-gnu` and then `stet deploy docker`, which adds a Dockerfile and out/backup. Ship everything in out/, and give it these settings. `stet doc DEPLOY BACKUPS` has the rest.
- HOST=0.0.0.0 serves other machines, and PORT is 8080 by default. HOSTS lists the names that people call it by, separated by commas, such as notes.example.com or a router's nas.lan or nas.fritz.box. The server refuses any other, apart from an address or a local name such as localhost.
- STET_BEHIND_PROXY=https says that a proxy in front of it handles TLS. With no proxy, as on a local network, set it to `none`. Passwords and cookies then travel unencrypted.
- DATA is the folder that it saves in, which has to be on a disk that lasts. After the first start, set DATA_THERE=1, so that it won't start empty if that disk is missing. Back it up with `out/backup --from FOLDER --to NEW_FOLDER`, and never with cp.
- ADMIN_EMAIL and ADMIN_PASSWORD add an organizer. Use an address that's yours, since its mail can reset the password. If no organizer can sign in, a new address adds another. Any organizer can demote or disable the others.
- SMTP is the mail relay's HOST:PORT, and SMTP_LOGIN is user:password@HOST if it needs a login. MAIL_FROM is the sender's address, and SITE_URL is where a mail's links lead.
