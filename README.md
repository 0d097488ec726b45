# An Extra Iftar Meal

Ramadan orders for a neighborhood kitchen. A family orders iftar for an evening, and on the same form can add a meal for a neighbor, or quietly ask for some of its own to be covered. When orders close, the app shares the confirmed gifts out fairly, and carries the rest to later evenings.

- **Families** order, give, and see their own gifts and bill.
- **Packers** get a list of names and meal counts to tick off. They can order and give too, but aren't told how many of their gift meals were used.
- **The organizer** plans the evenings, confirms gifts, records payments and gives out roles. They also take orders for households that phone or walk in, with or without an account, even late at the door, and can move one into an account if it joins later. No money moves through the app.

[NOTES.md](NOTES.md) has the rules, and what was decided where the brief is silent.

## Starting it
It's written in Stet, and its tests and `stet run --watch` need Node 22.15 or later. The test of a phone's layout needs Chromium.

    ADMIN_EMAIL=you@example.com ADMIN_PASSWORD=a-long-password stet run --watch

Open http://127.0.0.1:8081 and sign in with those, as the organizer. Set up the kitchen, add its evenings, and send families the address. They join with a code that's mailed to them, which `stet run` prints instead. To have them join only by invitation, edit share/joining.stet.

    stet test           # runs the tests, and with --scripts opens the built page in Chromium
    stet prove          # proves the claims
    stet accept         # records the saved types, after they change

The server is in src/ and the page is in site/. Start reading at src/rows.stet and src/state.stet, which have the data and its rules, and then src/matching.stet.

## What's proved
These hold for every input, taking Stet's store and sign-in on trust. They're about calls that return, so none rules out a panic. They also go by what's saved. That the page sends what was typed, and that a family's order, a gift or a payment is saved as it was sent, is only tested, and so is working out an evening's closing and midnight from the kitchen's clock.

- **Every mutation and job keeps the gift rules** (src/state.stet, src/facts.stet), including any that's added later:
  - Confirmed gifts are used oldest first, and not before their evening. The oldest is the one with the lowest id, and the store is trusted to give ids in order.
  - Each gift meal that's used covers exactly one meal.
  - On each evening, no household is two meals ahead of one that's still short.
  - No gift that could be used is left waiting while a household is short, when an evening closes or from then until its midnight. That leaves out free evenings.
  - A free evening never takes another gift meal. A new gift is at its evening's price, which is never 0.
  - Only a closed evening has covered meals. They're never taken back unless it's called off, and its gifts are then freed. A moved order takes them along.

  These also run as guards on each change, and no change can trip one. Most of the proofs need the saved rows to be consistent. That's proved of a new server and after every change, and checked at run time when a release starts on another's rows.
- **Matching closes every evening that's due,** and no other (src/matching.stet). That it's run on time is only tested.
- **The arithmetic of sharing is fair** (src/sharing.stet). Given a line of requests, nobody gets more than they asked for, and a short round goes to those at the front. Given a list of gifts, none is overdrawn, and matching lists only confirmed ones. Putting the line in order is only tested.
- **No mutation or job oversteps** (src/rules.stet). Only an organizer plans evenings, confirms gifts, records payments, renames someone else or looks after households without an account. An order or a request is only placed or raised until orders close, either by its family, which leaves it with no mark, or by an organizer, which marks it. The one exception is a late order, which is new, marked and unticked, and which an organizer adds to a closed evening before its midnight. Lowering keeps the mark, and an order's place in line is always when it was first entered. An order only changes hands whole, from a household without an account that's removed in the same change. No household is removed while it has orders or payments. While an evening is called off, a family can only cancel, until its midnight. One that's still called off then can never be open or closed again, so it's never billed. An order can't be lowered or canceled while it's ticked as collected. A gift's meals and price never change, and it can't be removed while it's confirmed. An evening's price is fixed while it has orders, and its count of meals is the sum of those orders.
- **The organizer's order is saved as it was sent** (src/order_taking.stet). If placing succeeds, each chosen evening has a new, marked order, and no other order has changed. The store is trusted to save nothing of one that's refused. Which evening a refusal names, and refusing a disabled household or a form that's out of date, are only tested.
- **A late order fits, and changes nobody else's** (src/late_orders.stet). If it's taken, its evening had closed, was neither over nor called off, and had room for it. It's saved as it was sent, with no request on a free evening, and it's left short only if no gift is waiting for it. No other order, request or payment changes. Nor does any other order's cover or charge, unless matching was still to be done, as when the job that closes an evening is late. That's then done first. That it's refused only when it has to be, and refusing a disabled household or an old price, are only tested.
- **Who entered an order changes nothing but its mark** (src/privacy_of_writes.stet). The one function that saves orders accepts the same ones and saves the same rows either way. The claims here about an evening's count, sharing and bills are about every order, with or without a mark or an account. That neither affects who goes first in a short round is only tested.
- **Moving a household keeps the books** (src/moving.stet). Each of its orders becomes the account's, with its request, cover, ticks, mark and place in line, and so does each payment's amount. No other order or payment changes, nor any gift or evening, and the account then owes exactly what the two owed. The household's name and note are gone. Refusing a disabled account, and counting past cover in a short round, are only tested.
- **Disabling a household removes its orders and requests** for the evenings that are taking orders or can still be brought back, so no gift can go to those. It leaves every other order and request, and all gifts and payments (src/people.stet).
- **A bill adds up** (src/bills.stet). It has an amount for each of the household's orders and payments, and for nothing else. An order's is the price of the meals that weren't covered, or nothing unless its evening has closed. What's owed is the orders' sum less the payments'. The other figures on a bill's lines, and the organizer's table of all the balances, are only tested.
- **A family or a packer is sent nothing of another's request, mark, note, gift or payment** (src/privacy.stet). The packing list and the calendar are the same whatever anyone has asked, given or paid, whichever orders are marked, and whatever any note says. A family's order and bill depend on nobody else's request, mark or payment, and on no note or gift, so they can't say whose gift it had. A giver's list has how many of their own meals were used, and otherwise depends on no request, mark, note, payment or other gift. A packer's list doesn't depend on that count either, which is all that matching can change about a gift.
- **Nor do mutations give those away** (src/privacy_of_writes.stet). Ordering, changing, canceling, giving, taking back, ticking and renaming have the same reply or refusal, and leave the same rows for the caller to see, whatever others have asked, given or paid, whatever their marks and notes are, and however much of a packer's own gifts is used. How much a family asks for changes no row but its request, and matching leaves the same evenings and orders whoever asked. Apart from matching and the store's rules, which return nothing, all code reads requests, notes and payments through one function, which opens them only to their family and to organizers.

The privacy proofs cover the exports that those two files list, and say nothing of timing. Nor do they cover what the organizer's mutations leave for others to see, such as an order that couldn't be lowered below its cover, a late one that was refused as unfair, or a packer's gift that went back to unpaid, which only an unused one can.

### What a packer can still work out
The proofs take a family's own cover, and the count that any other giver sees, as given. Both depend on what others asked for. They also take the bags as given.
- **A former packer** gets their counts as soon as their role changes, even for gifts that were used while they packed. If they remember one bag of 8 and five of 1, "8 of 8 used" says that the large bag had at least 3. The same goes for a giver who saw their count and then becomes a packer, since past lists can be opened, and for a packer who gives from a second account.
- **A packer whose own request is short** knows that the gifts ran out. So all the paid meals that they gave for that evening or earlier have been used, and those that didn't cover their own went to neighbors. With the sizes of the bags, that can point to a family in the same way.
- **A packer who sees a bag arrive after closing** knows that the organizer entered it, though it has no mark. If they also give from a second account, and that count rises just then, they can tell that it was covered. So can a giver who sees the household at the door.

## What's checked on every change
An evening is never overbooked, a gift is only used once it's confirmed and never beyond its meals, and nobody has more meals covered than they asked for. These are in the rows' types (src/rows.stet), so any change that broke one would panic and save nothing.

## What's only tested
- That a valid request is accepted, that matching never panics, that evenings close on time and in order, and who goes first in a short round. The server is compared with a plain model on generated steps, which mix late and undone confirmations, lowered, canceled and collected orders, orders that the organizer enters in time or late, payments, households that are disabled or moved, outages, new closing times and time zones, and evenings that are free, or are called off and brought back (src/model.tests). It also compares each evening's gifts waiting, on which the warning of a shortfall rests. Matching is also run for a month of 200 households.
- That no other export leaks a request or a giver, before orders close or after a late gift, a late or lowered order, a payment or an evening that's called off. Nor does one leak a note, or who entered an order (src/privacy.tests). A household's id, which packers are sent, has the same form with or without an account (src/households.tests).
- That nobody is shown as short on a free evening, and which evening a gift in person is for (src/free_evenings.tests).
- That the organizer is shown an email or "(no account)" just where names match, and that a family's bill and the packing list have neither (src/namesakes.tests, src/order_taking.tests). So is refusing a name that's taken (src/households.tests).
- That each role is refused what isn't its own, and how accounts are made, changed and withdrawn.
- Races, lost replies, crashes and restarts, and everything about the page. That includes generated counts and button presses in the forms for ordering and giving (src/typed_counts.tests), orders that are lowered while they're being packed (src/packing.tests), and that "Place order" stays in view on a phone (src/order_taking.tests).

The saved files aren't encrypted, so whoever runs the server can read who was covered, and the contact notes. A note that's been removed can stay in the store's log for a while, and in backups.

## Stet's parts
The page uses the starter's look, extra/data_table, icons, avatar, dialog, toasts, tabs, menus and combobox. The count with plus and minus buttons and the moon are its own, since Stet has no part for either.

## Putting it online
Stet's pages are experimental, and `stet doc KNOWN.pages` lists their known bugs.

For a hosting service, run `stet release --verify --target x86_64-linux-gnu` and then `stet deploy docker`, which adds a Dockerfile and out/backup. Ship everything in out/, and give it these settings. `stet doc DEPLOY BACKUPS` has the rest.
- HOST=0.0.0.0 serves other machines, and PORT is 8080 by default. HOSTS lists the names that people call it by, separated by commas, such as notes.example.com or a router's nas.lan or nas.fritz.box. The server refuses any other, apart from an address or a local name such as localhost.
- STET_BEHIND_PROXY=https says that a proxy in front of it handles TLS. With no proxy, as on a local network, set it to `none`. Passwords and cookies then travel unencrypted.
- DATA is the folder that it saves in, which has to be on a disk that lasts. After the first start, set DATA_THERE=1, so that it won't start empty if that disk is missing. Back it up with `out/backup --from FOLDER --to NEW_FOLDER`, and never with cp.
- ADMIN_EMAIL and ADMIN_PASSWORD add an organizer. Use an address that's yours, since its mail can reset the password. If no organizer can sign in, a new address adds another. Any organizer can demote or disable the others.
- SMTP is the mail relay's HOST:PORT, and SMTP_LOGIN is user:password@HOST if it needs a login. MAIL_FROM is the sender's address, and SITE_URL is where a mail's links lead.
