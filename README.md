# Matched Blade Sets

A web app for a turbine blade factory. Wind farm buyers order sets of three, or one replacement to match a pair in service. They can add sets to an order later, which join the back of the line. Yard staff enter finished blades, and the app proposes blades for the oldest orders first, and shows what a new blade would have to weigh to complete a waiting set. Staff then confirm and ship the sets, singly or an order at a time, and each shipment has a weight certificate. NOTES.md has the rules.

No proposal could be made closer from the spare blades, and no two would both be closer for exchanging a blade. That isn't always the best of all possible boards: a trade among three sets, or one that costs one set a little and gains another a lot, isn't looked for.

**After a change of design weight, the board can still ask for three new blades where two would do.** That happens only if the two would need a blade that's proposed for an older set, which would then take another. Entering those two still gets the set its proposal.

    ADMIN_EMAIL=you@example.com ADMIN_PASSWORD=… stet run --watch    # needs Node 22.15 or later
    stet test
    stet prove

Open http://127.0.0.1:8081, sign in as that admin, add a model, and invite staff under People. Buyers create their own accounts with a mailed code, which `stet run` prints. Admins can demote or disable each other, which withdraws the open invitations as staff or admin that belong to that admin.

**Invitations from before the app recorded who sent them belong to nobody, and stay when any admin is disabled or demoted.** So after upgrading, look through People for invited staff and admins. Delete those you don't know, and send the others again, which makes them yours.

Start reading at src/state.stet and src/rules.stet for the data and its rules, and src/access.stet for who may do what. The matching is in src/arranging.stet, src/balancing.stet, src/matching.stet and src/shortfalls.stet, which know nothing of the server. src/fairness.stet says what a board has to be like, and the lemmas in src/proofs/ can be skipped. The page is in site/.

## What's proved
The proofs take Stet's store and sign-in on trust, and stop at the server's replies, so nothing that the page words for itself is proved, and of what it works out, only the range for a replacement. Unless they mention a refusal, they say what's true if a call succeeds, and not that it will.

### The saved data
These are proved of every change, in a yard that started empty:
- No set is reserved or shipped unless it makes a rotor of three blades within the spread that's allowed at that moment. Tightening the spread later can leave a reserved set outside it.
- No blade is ever in two sets, and a set's blades are of its model and weigh what it says.
- Nobody jumps the queue. A set is only reserved with blades that the rules under "The board" could propose for it, given its model's whole stock and line at that moment. A younger set can still go first, since an older one doesn't hold blades that it can't use yet.
- A new set always joins the back of the line, even if it's added to an older order. No model, order or set is removed, and a set keeps its place.
- No order has more than 50 sets.
- A set keeps its model, and stays a full set or a replacement. Its pair's weights change only while it waits, and an order keeps its buyer.
- A buyer's correction leaves each weight of a pair within the model's current spread of what was ordered, or what staff last set. Lighter is compared with lighter, and heavier with heavier. An order from before this rule is measured from its weights as they stood then.
- A set starts by waiting, is only shipped with the blades that were reserved for it, and can't be canceled while it's reserved.
- Only staff change models, blades and reservations, and a buyer changes only their own orders.
- A shipped or canceled set never changes, and nor does a blade while a set has it.
- A set that's shipped joins exactly one shipment, which is new and belongs to its order's buyer. No shipment is empty, or ever changes, gains a set or loses one.
- Each order's shipments are numbered from 1 with no gaps.

When staff confirm or ship, every set that the page sent goes through with the blades and the pair that it sent, or none does. Confirming together and shipping change no other set. A shipment has just the sets that were sent, and records the spread that was allowed then.

Adding to an order is proved to succeed only if the order is for full sets, has one that's waiting or reserved, and has gained none since the form was opened. It then gains just the sets that were asked for: waiting, of its model, numbered on from its last, and behind every set that there already was. No other set, blade or shipment changes. It's refused if the count of the buyer's waiting sets would pass 200, whoever asks. Counting them is only tested.

Clearing an account is proved to succeed only for staff, and only while the account is disabled. It then cancels every waiting set of that account's orders, and changes no other set. That a refusal saves nothing is the store's promise.

Entering a blade or a list is proved never to run the matching on a line of more than 1,000 sets. How long it takes is only measured.

### The certificate
- It lists just its shipment's sets, in order, with their saved blades, pairs and allowed spreads. Its count and total weight are those of the new blades alone.
- Whoever could open a certificate gets the same one from the server after any change, so long as they keep their role.

That its heading was copied rightly at shipping is only tested, and so is each set's spread, which the page works out.

### The board
These are proved of the board's query, for a yard of any size:
- It has each of the model's blades that's in stock, and each waiting set from the oldest.
- Each proposal is a whole rotor from that stock within the spread, and no blade is in two.
- The oldest sets come first. A set has no proposal only if there's no way to fill it along with the older sets that have one.
- No choice from a set's own blades and the spare ones has a smaller spread, or the same spread and less weight. A replacement's spread counts its pair.
- No two sets would both have a smaller spread for exchanging one blade for one.
- No range is empty, and every weight in one is near enough to the design weight to be entered.
- If one new blade would fill the oldest full set that has no proposal, without costing an older set its own, its ranges have every such weight that can be entered, and no other.
- If that set is said to need two blades, one wouldn't do, and any two in the range would. If it's said to need three because no blades are left, two wouldn't do.
- If the board says to make three because what's left is too far from the design weight, one wouldn't do, and each blade that isn't proposed for an older set is further than the spread from every weight that can be entered.
- A replacement's range has every weight that matches its pair and can be entered, and no other. A new blade of any of them would let it be filled.

It's also proved that:
- Making the blades that a range asks for gets that set or an older one a proposal.
- No other set gains or loses a proposal when staff confirm one set, or several together. Its blades may change.
- Trading blades for closer matches keeps the same sets filled, and makes none looser.

Proposing, working out the ranges, and finding which sets a new blade has completed are proved to end, and never to panic. That leaves out reading and saving the rows, and running out of memory or time.

### The forms for a replacement
The function that gives both forms their range is proved to give one for just the pairs whose weights the server would accept in an order. That range is the one that the server then sends for the order's screen, and every weight in it can be entered.

### A buyer's privacy
src/privacy.stet compares what a buyer is told in two yards that differ only in their blades and in other people's orders:
- A buyer gets the same reply or refusal when they list the orders or the models, open an order, its shipments or a certificate, correct a pair, add sets, or try to cancel an order that isn't theirs.
- Two replies differ on purpose. Placing an order gives the next order number. Asking for its place in line gives, for each of its waiting sets, how many older ones of that model other orders have waiting. Neither tells them more, even when it's refused.
- The board, the overview, the shipping list, confirming singly or together, releasing, shipping and clearing an account always refuse a buyer, and in the same words.

That covers only those calls, and not how long a reply takes, or whether it gives away another account's name. Whatever calls are added, only one function can read an order's wind farm, note and history, or a certificate's heading, and it's proved to open them only for the buyer or for staff.

## What's checked on every call
- Each rule about the saved data is also checked before a change is saved, apart from the one on jumping the queue, which would double the time to confirm. Of the numbering, what's checked is that a new shipment is the first or follows another.
- Only staff set someone else's name.
- An invitation that's given the role of staff or admin is recorded as belonging to whoever did that, and keeps an admin for as long as it's open. No change is saved that would leave that admin disabled or demoted.
- Adding checks that an order's last set has the same number as its count of sets.
- A saved set has all of its blades or none, and none twice.
- Confirming and releasing check that each blade is as expected, and would save nothing if one weren't.

## What's only tested
- That a valid request is accepted, and that blades, models and orders are saved as they were entered.
- Which model the two forms for entering blades send, and that they send nothing without one.
- That a list to confirm or ship sends the ticked sets as it showed them, which sets a refusal names, and the lines in an order's history.
- Which screens offer to add sets, that the form sends the number that was typed and the order as it was when it opened, how many a refusal says could be added, and the wording of a place in line.
- That data from before shipments still opens, reads the same and can be added to. test/old_yard.py starts the built server on some.
- That older invitations stay, until they're sent again. test/old_invitations.py has some, and also disables an admin who has 2,000 open.
- A buyer's limit of ten corrections, and their limit of 200 waiting sets when they place an order.
- That a withdrawn invitation's link stops working and its address is freed, and that other invitations stay. Drawn runs of admins' actions are compared with a plain model. It's proved only that disabling or demoting an admin leaves no invitation recorded as theirs, and that disabling drops no other record.
- The counts on People, the "Account disabled" marks, the histories of a cleared account's orders, and that clearing is refused if the count in the question has changed.
- That the same stock and queue always give the same board, so that a proposal that's shown can be confirmed.
- That the forms for a replacement work out their range from what was typed and the right model, and that each screen words its range rightly. So is the range on an order's own screen for a pair that couldn't be ordered now, though it comes from the same function as the board's.
- Which orders staff are told that a new blade has completed, and the figures in the overview, the register and the lists of orders.
- That canceling their own sets, and the exports for accounts, tell a buyer nothing of another's order, and that the exports which take `Staff` refuse them. src/access.tests finds every export by itself, and tries it as a stranger.
- The screens, and what happens with races, stale screens, lost replies, crashes and restarts. The tests of the chart, the printed certificate, and the notices and long texts on a phone need Chromium. A printout's colors and page breaks have no test, and were looked at in a PDF of 50 sets.

In case a claim says the wrong thing, tests also compare the matching with trying every possibility on yards of up to 9 blades, and with a different search on yards of up to 60. test/large_yard.py checks the built server's proposals for closeness with 1,000 blades and 500 waiting sets, and times it on drawn yards of that size. It also times confirming and shipping 50 sets together, which took about 10 ms and 3 ms, and entering blades, adding 49 sets, opening People and clearing an account behind a line of 8,050 sets.

Speed is only measured. With 1,000 blades and 500 waiting sets of one model, a board usually takes under 0.1 s, and the slowest of 1,200 drawn yards took 1.2 s. At three times that size the slowest took 7 s. Each change checks every open invitation as staff or admin, which took about 0.5 ms for each 1,000. Withdrawing 26,000 at once took 0.35 s.

## Long lines
A model's line has no limit, and **a very long line still slows the board and the overview.** With 1,200 blades and 8,050 waiting sets, each took about 10 s. Confirming a set of that model took as long, and confirming together runs the same matching once. Other changes, such as a new blade, wait for it, and the server refuses it if it runs past 10 s. By themselves, entering blades, opening People and clearing an account each took under 0.1 s, even with 50,000 sets waiting. So if strangers swamp a line, go to /people, disable their accounts, and cancel their waiting sets.

**Canceled orders have no limit.** An account can order and cancel as often as it likes, and each order is kept.

## Stet's parts
The page uses the starter's look, data_table and its pagination, dialog, toasts, tabs, menus, tooltips and icons. It leaves out combobox, since a few models fit a plain select; uploads, since a list of blades is pasted; and shortcuts, since the form at the scale already works from the keyboard. Sets are cards and not table rows, since each draws a rotor and their order is fixed. The lists to tick and the certificate draw the same rotors. They also have to show every set at once, where data_table draws a page or the rows in view.

## Putting it online
Stet's pages are experimental, and `stet doc KNOWN.pages` lists their known bugs.

For a hosting service, run `stet release --verify --target x86_64-linux-gnu` and then `stet deploy docker`, which adds a Dockerfile and out/backup. Ship everything in out/, and give it these settings. `stet doc DEPLOY BACKUPS` has the rest.
- HOST=0.0.0.0 serves other machines, and PORT is 8080 by default. HOSTS lists the names that people call it by, separated by commas, such as notes.example.com or a router's nas.lan or nas.fritz.box. The server refuses any other, apart from an address or a local name such as localhost.
- STET_BEHIND_PROXY=https says that a proxy in front of it handles TLS. With no proxy, as on a local network, set it to `none`. Passwords and cookies then travel unencrypted.
- DATA is the folder that it saves in, which has to be on a disk that lasts. After the first start, set DATA_THERE=1, so that it won't start empty if that disk is missing. Back it up with `out/backup --from FOLDER --to NEW_FOLDER`, and never with cp.
- ADMIN_EMAIL and ADMIN_PASSWORD add an admin. Use an address that's yours, since its mail can reset the password. If no admin can sign in, a new address adds another.
- SMTP is the mail relay's HOST:PORT, and SMTP_LOGIN is user:password@HOST if it needs a login. MAIL_FROM is the sender's address, and SITE_URL is where a mail's links lead.
