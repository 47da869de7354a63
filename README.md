# Matched Blade Sets

A web app for a turbine blade factory. Wind farm buyers order sets of three, or one replacement to match a pair in service. Yard staff enter finished blades, and the app proposes blades for the oldest orders first, and shows what a new blade would have to weigh to complete a waiting set. Staff then confirm and ship the sets. NOTES.md has the rules.

No proposal could be made closer from the spare blades, and no two would both be closer for exchanging a blade. That isn't always the best of all possible boards: a trade among three sets, or one that costs one set a little and gains another a lot, isn't looked for.

    ADMIN_EMAIL=you@example.com ADMIN_PASSWORD=… stet run --watch    # needs Node 22.15 or later
    stet test
    stet prove

Open http://127.0.0.1:8081, sign in as that admin, add a model, and invite staff under People. Buyers create their own accounts with a mailed code, which `stet run` prints. Admins can demote or disable each other.

Start reading at src/state.stet and src/rules.stet for the data and its rules, and src/access.stet for who may do what. The matching is in src/arranging.stet, src/balancing.stet, src/matching.stet and src/shortfalls.stet, which know nothing of the server. The page is in site/.

## What's proved
These are proved for every mutation:
- No set is reserved or shipped unless it makes a rotor of three blades within its model's spread.
- Starting from an empty yard, no blade is ever in two sets, and a set's blades are of its model and weigh what it says. Confirming and releasing also check each blade on every call, and would save nothing if one weren't as expected.
- Only staff change models, blades and reservations, and a buyer changes only their own orders.
- A shipped or canceled set never changes, and nor does a blade while a set has it.

Once it's settled which sets can be filled, they trade blades for a closer match. These are proved of the trading's result, for any stock and queue:
- No choice from a set's own blades and the spare ones has a smaller spread, or the same spread and less weight. A replacement's spread counts its pair.
- No two sets would both have a smaller spread for exchanging one blade for one.
- The same sets have blades as before the trading, none is a looser match than it was, and no blade is given twice.

It's also proved that the range worked out for a replacement has exactly the weights that match its pair, and that the one function that can read an order's wind farm, note and history opens it only for its buyer or for staff.

## What's checked on every call
- Each proposal is checked to make a whole rotor within the spread before it's given out. It's proved that none skips the check. That the search always finds blades that pass is only tested.
- The trading starts with each set having all of its blades or none, and no blade in two sets.
- A saved set has all of its blades or none, and none twice.

## What's only tested
- That the oldest sets come first, and that no set waits needlessly. Tests compare the matching with trying every possibility, on small generated yards.
- That the trading is given the whole stock, that it comes to an end, and that the board shows the blades that it chose. Tests try every choice and every exchange on the proposals for generated yards, and test/large_yard.py checks the built server's board with 1,000 blades and 500 waiting sets.
- That a blade in a waiting set's range completes that set or an older one, and that a full set's ranges leave no weight out.
- That no reply shows a buyer another's order. They can tell how many older sets are waiting, and order numbers are consecutive.
- The screens, and what happens with races, stale screens, lost replies, crashes and restarts. The chart's test needs Chromium.

## Stet's parts
The page uses the starter's look, data_table and its pagination, dialog, toasts, tabs, menus, tooltips and icons. It leaves out combobox, since a few models fit a plain select; uploads, since a list of blades is pasted; and shortcuts, since the form at the scale already works from the keyboard. Sets are cards and not table rows, since each draws a rotor and their order is fixed.

## Putting it online
Stet's pages are experimental, and `stet doc KNOWN.pages` lists their known bugs.

For a hosting service, run `stet release --verify --target x86_64-linux-gnu` and then `stet deploy docker`, which adds a Dockerfile and out/backup. Ship everything in out/, and give it these settings. `stet doc DEPLOY BACKUPS` has the rest.
- HOST=0.0.0.0 serves other machines, and PORT is 8080 by default. HOSTS lists the names that people call it by, separated by commas, such as notes.example.com or a router's nas.lan or nas.fritz.box. The server refuses any other, apart from an address or a local name such as localhost.
- STET_BEHIND_PROXY=https says that a proxy in front of it handles TLS. With no proxy, as on a local network, set it to `none`. Passwords and cookies then travel unencrypted.
- DATA is the folder that it saves in, which has to be on a disk that lasts. After the first start, set DATA_THERE=1, so that it won't start empty if that disk is missing. Back it up with `out/backup --from FOLDER --to NEW_FOLDER`, and never with cp.
- ADMIN_EMAIL and ADMIN_PASSWORD add an admin. Use an address that's yours, since its mail can reset the password. If no admin can sign in, a new address adds another.
- SMTP is the mail relay's HOST:PORT, and SMTP_LOGIN is user:password@HOST if it needs a login. MAIL_FROM is the sender's address, and SITE_URL is where a mail's links lead.
