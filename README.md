# An Extra Iftar Meal

Ramadan orders for a neighborhood kitchen. A family orders iftar for an evening, and on the same form can add a meal for a neighbor, or quietly ask for some of its own to be covered. When orders close, the app shares the confirmed gifts out fairly, and carries the rest to later evenings.

- **Families** order, give, and see their own gifts and bill.
- **Packers** get a list of names and meal counts to tick off. They can order and give too, but aren't told how many of their gift meals were used.
- **The organizer** plans the evenings, confirms gifts, records payments and gives out roles. They also take orders for households that phone or walk in, with or without an account, even late at the door, and can move one into an account if it joins later. No money moves through the app. An order goes on its family's bill when its evening closes, and gifts are paid for apart from the bill.

[NOTES.md](NOTES.md) has the rules, and what was decided where the brief is silent.

## Starting it
It's written in Stet, and its tests and `stet run --watch` need Node 22.15 or later. The tests of layout need Chromium.

    ADMIN_EMAIL=you@example.com ADMIN_PASSWORD=a-long-password stet run --watch

Open http://127.0.0.1:8081 and sign in with those, as the organizer. Set up the kitchen, add its evenings, and send families the address. They join with a code that's mailed to them, which `stet run` prints instead. To have them join only by invitation, edit share/joining.stet.

    stet test           # runs the tests, and with --scripts opens the built page in Chromium
    stet prove          # proves the claims
    stet accept         # records the saved types, after they change

The server is in src/ and the page is in site/. Start reading at src/rows.stet and src/state.stet, which have the data and its rules, and then src/matching.stet.

## What's proved
The rules in this section hold for every input, within these limits:
- Stet's sign-in and store are taken on trust. That includes numbering gifts from oldest to newest, and saving nothing of a call that's refused.
- They don't promise that a call succeeds. That a valid request is accepted, and that nothing panics, is only tested.
- They go by what the server has saved. That the page sends what was typed is only tested. So is saving a family's order, a lowered count, a gift or a payment as it was sent, and working out an evening's closing and midnight from the kitchen's clock.
- Most need the saved rows to be consistent. That's proved of a new server and after every change, and checked when a release starts on another's rows.

### Gifts
These hold after every change, including any that's added later (src/state.stet, src/facts.stet). They're also checked as each change is saved.
- **Confirmed gifts are used oldest first,** and not before the evening that they were given for.
- **Each gift meal that's used covers exactly one meal.**
- **On each evening, no household is two covered meals ahead of one that's still short.** For a late order this is checked on every call, and one that would break it is refused. If its request is lowered to get past that, the household no longer counts as short.
- **No usable gift is left waiting while a household is short,** from an evening's closing until its midnight. Nobody counts as short on a free evening.
- **A free evening takes no more gift meals.** A new gift is at its evening's price, which is never 0.
- **Meals are only covered once an evening has closed, and stay covered unless it's called off.** Its gifts can then be used again.
- **From its midnight on, an evening that has closed can't be called off while any bag is ticked,** so its covered meals stay covered. That goes by the ticks and the midnight as they are then, and a tick can be cleared or the time zone changed. Refusing it before midnight, once a bag has been collected, is only tested.

A gift in person is lowered just when the new count is less than the old, at least 1 and no less than what's been used (src/gift_book.stet). That changes its meals and nothing else that's saved, so no cover or bill.

Matching closes every evening that's due, and no other (src/matching.stet). That it runs on time is only tested.

As gifts are shared out, nobody gets more than they asked for, and no gift is overdrawn. When there isn't enough for one more meal each, those at the front of the line get it (src/sharing.stet). Putting the line in order is only tested, including that it ignores who has an account and who entered an order.

### Who can change what
These hold after every change too (src/rules.stet). An order's *mark* is the words "Entered by the organizer".
- **Only an organizer** plans evenings, confirms gifts, records payments, renames someone else or looks after households without an account.
- **An order or a request is only placed or raised until orders close,** by its family or an organizer. The one exception is a late order, which an organizer adds before that midnight. That a closed evening can't be reopened is only tested.
- **An organizer's placing or changing marks an order,** and the family's clears the mark. Lowering keeps it. An order's place in line is always when it was first entered.
- **While an evening is called off, a family can only cancel,** until its midnight. If it's still called off then, it's never billed.
- **An order can't be lowered or canceled while it's ticked as collected.**
- **An order only changes hands when a household without an account is moved,** and then it goes whole. No household is removed while it has orders or payments.
- **A gift's price and evening never change, and nor do its meals,** unless an organizer lowers one that was recorded in person. It can't be removed while it's confirmed.
- **An evening's price is fixed while it has orders,** and its count of meals is the sum of those orders.

### Orders and bills
- **An order that the organizer places is saved as it was sent,** for every chosen evening, and no other order changes (src/order_taking.stet). Before closing, it's saved just as the family's own would be, apart from the mark (src/privacy_of_writes.stet).
- **A late order is only taken if there's room,** on an evening that has closed and is neither over nor called off (src/late_orders.stet). It's saved as it was sent, with the mark and no ticks, and with no request on a free evening. It's left short only if no gift is waiting for it.
- **A late order changes nobody else's order, request, payment, cover or charge.** But if gifts were due to be shared out, as when the job that closes an evening is late, that's done first.
- **Moving a household keeps the books** (src/moving.stet). Its orders become the account's, each with its request, cover, ticks, mark and place in line, and so do the amounts that it paid. The account then owes exactly what the two owed. No other order or payment changes, nor any gift or evening, and the old name and note are gone. That its past cover counts as the account's when gifts run short is only tested.
- **Disabling a household removes its orders and requests** for evenings that are taking orders or can still be brought back (src/people.stet). It leaves every other order and request, and all gifts and payments.
- **A bill adds up** (src/bills.stet). It has an amount for each of the household's orders and payments, and for nothing else. An order costs the price of its uncovered meals once its evening has closed, and nothing otherwise. What's owed is the orders less the payments. A bill's other figures, and the organizer's table of all the balances, are only tested.

Refusing a disabled household, an old price or a form that's out of date is only tested, as is which evening a refusal names.

### Privacy
- **The packing list and the calendar give nothing away** (src/privacy.stet). They're the same whatever anyone has asked for, given or paid, whichever orders are marked, and whatever any contact note says.
- **A family's order and bill show nothing of another's request, payment or mark.** They have its own cover, but depend on no gift or note, so they can't say whose gift it had.
- **A giver's list says how many of their own meals were used, and no more about anyone else.** A packer's list is the same however many were used.
- **Nor can a family or a packer learn more by trying things** (src/privacy_of_writes.stet). Ordering, changing, canceling, giving, taking back, ticking and renaming get the same answer, and have the same visible effect, whatever those secrets are.
- **Asking for cover changes no bag and no evening's count,** even once the gifts are shared out.
- **Requests, notes and payments only open to their own family and to organizers.** Matching and the store's rules read them too, but send nothing to anyone.

Those proofs cover just the screens and actions named here. That other screens leak nothing, and that families and packers are refused the organizer's, is only tested. The proofs say nothing of timing, nor of what others can tell from what the organizer does, such as lowering a short order, not taking a late one, or setting a packer's unused gift back to unpaid.

### What a packer can still work out
People do see their own cover, packers see the bags, and other givers see their count. Put together, those can point to a family.
- **A former packer** gets their counts as soon as their role changes, even for gifts that were used while they packed. If they remember one bag of 8 and five of 1, "8 of 8 used" says that the large bag had at least 3. The same goes for a giver who saw their count and then becomes a packer, since past lists can be opened, and for a packer who gives from a second account.
- **A packer whose own request is short** knows that the gifts ran out. So all the paid meals that they gave for that evening or earlier have been used, and those that didn't cover their own went to neighbors. With the sizes of the bags, that can point to a family in the same way.
- **A packer who sees a bag arrive after closing** knows that the organizer entered it, though it has no mark. If they also give from a second account, and that count rises just then, they can tell that it was covered. So can a giver who sees the household at the door.

## What's checked on every change
An evening is never overbooked, a gift is only used once it's confirmed and never beyond its meals, and nobody has more meals covered than they asked for. These are in the rows' types (src/rows.stet), so any change that broke one would panic and save nothing.

## What's only tested
- That a valid request is accepted, that matching never panics, that evenings close on time and in order, and who goes first in a short round. The server is compared with a plain model on generated steps, which mix late and undone confirmations, lowered gifts, lowered, canceled, packed and collected orders, orders that the organizer enters in time or late, payments, households that are disabled or moved, outages, new closing times and time zones, and evenings that are free, or are called off and brought back (src/model.tests). It also compares each evening's gifts waiting, on which the warning of a shortfall rests, and what the organizer is told that calling off would undo. Matching is also run for a month of 200 households.
- That no other export leaks a request or a giver, before orders close or after a late gift, a late or lowered order, a payment or an evening that's called off. Nor does one leak a note, or who entered an order (src/privacy.tests). A household's id, which packers are sent, has the same form with or without an account (src/households.tests).
- That nobody is shown as short on a free evening, and which evening a gift in person is for (src/free_evenings.tests).
- That the organizer is shown an email or "(no account)" just where names match, and that a family's bill and the packing list have neither (src/namesakes.tests, src/order_taking.tests). So is refusing a name that's taken (src/households.tests).
- That each role is refused what isn't its own, and how accounts are made, changed and withdrawn.
- Races, lost replies, crashes and restarts, and everything about the page. That includes generated counts and button presses in the forms for ordering and giving (src/typed_counts.tests), and that no form outlasts its order (src/gone_orders.tests). It also includes stopping a packer at a lowered order, long names on the packing list (src/packing.tests), and that "Place order" stays in view on a phone (src/order_taking.tests).

The saved files aren't encrypted, so whoever runs the server can read who was covered, and the contact notes. A note that's been removed can stay in the store's log for a while, and in backups.

## When a packer isn't warned
A packer is stopped once at a bag whose order was lowered, but only if that tab has shown them the higher count since orders closed. One who first opens the list after the lowering is told nothing of it, since that could hint at who was short. The same goes for a new tab or another device. A bag that's moved into an account isn't followed either, since that would tell packers that the organizer entered it, and privacy comes first. So if a bag may have been filled already, the organizer should see to it.

The tab keeps those counts in its own storage until it's closed, by household id and with no names. They outlast signing out, so whoever uses that tab next could read them with the browser's tools. If the browser refuses to store them, they last only while the list is open.

## What can't be put right
- **A move into the wrong account** is permanent, and that account sees what was covered. Disabling it stops anyone from signing in to it, but the right family never gets those orders.
- **A wrong price** is fixed once the evening has an order. It only changes after every order has been canceled or lowered to 0, which a covered meal or a Collected tick prevents.
- **Orders that have closed can't be reopened.** Saving a wrong time zone can close and bill tonight's orders at once, with no question first, and putting the zone back doesn't undo that. The organizer can still take late orders.
- **A covered order for the wrong household** can't be removed, and its gifts stay spent unless the whole evening is called off.
- **Calling an evening off frees its gifts at once.** Another evening may use them, so a family that was covered can owe when it's brought back. From its midnight on, it can't be brought back at all.
- **An invitation's address** can't be changed, and it can't be withdrawn while it has orders or payments. Only the server's log says that its mail wasn't delivered.

## Other limits
- **Midnight goes by the kitchen's clock, even after a change of time zone.** At 01:00 in New York, saving Los Angeles makes it 22:00 again. For those two hours, an evening with a packed bag can be called off, and brought back.
- **Anyone with an email address can join and order,** and the app can't tell if a family has two accounts. So the organizer should look over the People screen.
- **Two bags can have the same name** on the packing list.
- **Amounts are typed with two decimals,** even in a currency that's shown with three.
- **An upgrade repairs no rows that an earlier release saved.** An account that it left disabled with open orders keeps them until it's enabled and disabled again, and an evening that it brought back after midnight stays on the bills.

## Stet's parts
The page uses the starter's look, extra/data_table, icons, avatar, dialog, toasts, tabs, menus and combobox. The count with plus and minus buttons and the moon are its own, since Stet has no part for either.

## Putting it online
Stet's pages are experimental, and `stet doc KNOWN.pages` lists their known bugs.

For a hosting service, run `stet release --verify --target x86_64-linux-gnu` and then `stet deploy docker`, which adds a Dockerfile and out/backup. Ship everything in out/, and give it these settings. `stet doc DEPLOY BACKUPS` has the rest.
- HOST=0.0.0.0 serves other machines, and PORT is 8080 by default. HOSTS lists the names that people call it by, separated by commas, such as notes.example.com or a router's nas.lan or nas.fritz.box. The server refuses any other, apart from an address or a local name such as localhost.
- STET_BEHIND_PROXY=https says that a proxy in front of it handles TLS. With no proxy, as on a local network, set it to `none`. Passwords and cookies then travel unencrypted.
- DATA is the folder that it saves in, which has to be on a disk that lasts. After the first start, set DATA_THERE=1, so that it won't start empty if that disk is missing. Back it up with `out/backup --from FOLDER --to NEW_FOLDER`, and never with cp.
- ADMIN_EMAIL and ADMIN_PASSWORD add an organizer. Use an address that's yours, since its mail can reset the password. If no organizer can sign in, a new address adds another. Any organizer can demote or disable the others.
- SMTP is the mail relay's HOST:PORT, and SMTP_LOGIN is user:password@HOST if it needs a login. MAIL_FROM is the sender's address, and SITE_URL is where a mail's links lead.
