# An Extra Iftar Meal

Ramadan orders for a neighborhood kitchen. A family orders iftar for an evening, and on the same form can add a meal for a neighbor, or quietly ask for some of its own to be covered. When orders close, the app shares the confirmed gifts out fairly, and carries the rest to later evenings.

- **Families** order, give, and see their own gifts and bill.
- **Packers** get a list of names and meal counts to tick off.
- **The organizer** plans the evenings, confirms gifts, records payments and gives out roles. No money moves through the app.

[NOTES.md](NOTES.md) has the rules, and what was decided where the brief is silent.

## Starting it
It's written in Stet, and its tests and `stet run --watch` need Node 22.15 or later.

    ADMIN_EMAIL=you@example.com ADMIN_PASSWORD=a-long-password stet run --watch

Open http://127.0.0.1:8081 and sign in with those, as the organizer. Set up the kitchen, add its evenings, and send families the address. They join with a code that's mailed to them, which `stet run` prints instead. To have them join only by invitation, edit share/joining.stet.

    stet test           # runs the tests, and with --scripts opens the built page in Chromium
    stet prove          # proves the claims
    stet accept         # records the saved types, after they change

The server is in src/ and the page is in site/. Start reading at src/rows.stet and src/state.stet, which have the data and its rules, and then src/matching.stet.

## What's proved
These hold for every input, taking Stet's store and sign-in on trust.

- **Sharing out is fair** (src/sharing.stet). Given an evening's requests and a number of gift meals, nobody is handed a second while another who asked has none, nobody gets more than they asked for, and no meal is made up or held back. Given a list of gifts, none is overdrawn, and none is touched until the ones before it are empty. Picking those requests and gifts, putting them in order and saving the answer are tested, and checked as below.
- **Nobody is sent another family's request** (src/privacy.stet). The packing list and the calendar are the same whatever anyone has asked, given or paid. A family's order and bill are the same whatever another's request says. A giver's list is the same whoever was covered and whenever that was, so long as the same number of their meals were used. Apart from matching and the store's rules, which return nothing, all code reads requests and payments through one function, which opens them only to their family and to organizers.
- **No mutation or job oversteps** (src/rules.stet). Only an organizer plans evenings, confirms gifts or records payments. Only a family places or raises its own order or request, and only until orders close. A gift's meals and price never change, and it can't be removed while it's confirmed. An evening's price is fixed while it has orders, and its count of meals is the sum of those orders.
- **An order's charge** is the price of the meals that weren't covered, and is nothing unless its evening has closed. Looking up those figures and adding up the bill are only tested.

## What's checked on every change
These aren't proved for the whole server, but a change that breaks one isn't saved: gifts are used oldest first, only once they're confirmed and not before their evening; each gift meal that's used covers exactly one meal; each household gets one before any gets another; cover isn't taken back unless the evening is called off; and an evening is never overbooked.

## What's only tested
- That evenings close on time and in order, that unused gifts carry over, and who goes first in a short round. Matching is compared with a plain model on generated orders, and run for a month of 200 households.
- That no other export leaks a request or a giver, and that each role is refused what isn't its own.
- Races, lost replies, crashes and restarts, and everything about the page.

The saved files aren't encrypted, so whoever runs the server can read who was covered.

## Stet's parts
The page uses the starter's look, extra/data_table, icons, avatar, dialog, toasts, tabs, menus and combobox. The count with plus and minus buttons and the moon are its own, since Stet has no part for either.

## Putting it online
Stet's pages are experimental, and `stet doc KNOWN.pages` lists their known bugs.

For a hosting service, run `stet release --verify --target x86_64-linux-gnu` and then `stet deploy docker`, which adds a Dockerfile and out/backup. Ship everything in out/, and give it these settings. `stet doc DEPLOY BACKUPS` has the rest.
- HOST=0.0.0.0 serves other machines, and PORT is 8080 by default. HOSTS lists the names that people call it by, separated by commas, such as notes.example.com or a router's nas.lan or nas.fritz.box. The server refuses any other, apart from an address or a local name such as localhost.
- STET_BEHIND_PROXY=https says that a proxy in front of it handles TLS. With no proxy, as on a local network, set it to `none`. Passwords and cookies then travel unencrypted.
- DATA is the folder that it saves in, which has to be on a disk that lasts. After the first start, set DATA_THERE=1, so that it won't start empty if that disk is missing. Back it up with `out/backup --from FOLDER --to NEW_FOLDER`, and never with cp.
- ADMIN_EMAIL and ADMIN_PASSWORD add an organizer. Use an address that's yours, since its mail can reset the password. If no organizer can sign in, a new address adds another. Any organizer can demote or disable the others.
- SMTP is the mail relay's HOST:PORT, and SMTP_LOGIN is user:password@HOST if it needs a login. MAIL_FROM is the sender's address, and SITE_URL is where a mail's links lead.
