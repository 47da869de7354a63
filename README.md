# Matched Blade Sets

This is a web app for a factory that makes turbine blades. A rotor's three blades have to weigh nearly the same, and the most by which they may differ is called the *spread*. Wind farm buyers order sets of three, or one replacement to match a pair in service. Yard staff enter each finished blade, and the app proposes blades for the oldest orders first, or shows what a new blade would have to weigh to complete a waiting set. Staff then confirm and ship the sets, and each shipment has a weight certificate. NOTES.md has the rules.

## From an empty yard to a certificate
You need Stet, and Node 22.15 or later. Start the app in this folder:

    ADMIN_EMAIL=you@example.com ADMIN_PASSWORD=choose-a-long-password stet run --watch

Open http://127.0.0.1:8081 and sign in with that address and password. An admin can also order and do the staff's work, so this takes just the one account.

1. Under **Matching**, choose **Add a model**. Type `Tern 58` as its name, `10000` as its design weight and `20` as its allowed spread, and choose **Save**.
2. Under **Orders**, choose **Order blades**. Pick Tern 58, leave the number of sets at 1, type `Black Hill` as the wind farm, and choose **Place order**. The screen is now headed "Order 1001 · Black Hill".
3. Under **Blades**, type a serial number and a weight, and choose **Enter blade**. Do that for `B1` at `10000`, `B2` at `10015` and `B3` at `10040`.
4. Under **Matching**, the model's card says "Needs one blade of 9,995 to 10,020 kg", since B3 is too heavy to go with the other two.
5. Under **Blades**, enter `B4` at `10005`. The notice says "B4 entered as Tern 58 at 10,005 kg. That completes a set for order 1001."
6. Under **Matching**, choose **Open Tern 58** to see its *board*, which has its stock and its line of waiting sets. It proposes B1, B4 and B2, with "Spread 15 of 20 kg". Choose **Confirm** to reserve them.
7. Under **Shipping**, choose **Ship**, then **Mark as shipped**, and then **Open the certificate**. "Weight certificate 1001-1" lists the three blades, and ends with "3 blades shipped, weighing 30,020 kg".

In a real yard, an admin invites the staff under **People**. Anyone can create a buyer's account with a code that's mailed to them, which `stet run` prints. Admins can demote or disable each other.

## Limits
**The matching**
- The board isn't always the best of all possible boards. It doesn't look for a trade among three sets, or for one that costs one set a little and gains another a lot.
- After a change of design weight, the board can ask for three new blades where two would do. That happens only if the two would need a blade that's proposed for an older set, which would then take another. Entering those two still gets the set its proposal.

**Size and speed,** which are only measured
- With 1,000 blades and 500 waiting sets of one model, a board usually takes under 0.1 s, and the slowest of 1,200 drawn yards took 1.2 s. At three times that size the slowest took 7 s. Confirming 50 sets together took about 10 ms, and shipping them 3 ms.
- A model's line has no limit, and a very long one slows the board, the overview under Matching, and confirming. With 1,200 blades and 8,050 waiting sets, each took about 10 s. Confirming together runs the same matching once. Other changes, such as a new blade, wait for a confirmation, and the server refuses one that runs past 10 s. At about 13,000 waiting sets of one model, confirming was refused for taking too long.
- An account can have only 200 sets waiting, but one mailbox can open many accounts, as eve+1@… and eve+2@…. If strangers swamp a line, go to /people, disable their accounts, and cancel their waiting sets. By themselves, entering blades, opening People and clearing an account each took under 0.1 s, even with 50,000 sets waiting.
- Canceled orders have no limit. An account can order and cancel as often as it likes, and each order is kept.
- Each change checks every open invitation as staff or admin, which took about 0.5 ms for each 1,000. Withdrawing 26,000 at once took 0.35 s.

**Names and accounts**
- Two accounts with one name look alike on the board and the certificate. A model's name with a doubled or no-break space counts as another.
- Invitations from before the app recorded who sent them belong to nobody, and stay when any admin is disabled or demoted. So after upgrading, look through People for invited staff and admins. Delete those you don't know, and send the others again, which makes them yours.

**The screens**
- The stock chart's height has no limit.
- "Put on hold" closes if a new blade pushes its row to the next page.
- Stet's pages are experimental, and `stet doc KNOWN.pages` lists their known bugs.

## What's proved
`stet prove` checks the proofs. They take Stet's store and sign-in on trust, and stop at the server's replies. Of what the page works out or words for itself, only the range for a replacement is proved. Unless a refusal is mentioned, they say what's true if a call succeeds, and not that it will.

**Every change** keeps these rules, in a yard that started empty:
- A set is only reserved or shipped as a whole rotor within the spread that's allowed at that moment. No blade is in two sets, and a set's blades are of its model, weigh what it says, and don't change while it has them.
- A new set joins the back of the line, even in an older order, and keeps its place. It's only reserved with blades that a board as described below could propose for it, from its model's whole stock and line. So nobody jumps the queue, though a younger set goes first if an older one can't use the blades yet.
- A set starts by waiting, can't be canceled while it's reserved, ships only with the blades that were reserved for it, and never changes once it's shipped or canceled. It keeps its model, and stays a full set or a replacement. An order keeps its buyer and has at most 50 sets. No model, order or set is removed.
- Only staff change models, blades and reservations, and a buyer changes only their own orders. A pair's weights change only while its set waits, and a buyer's correction leaves each within the current spread of what was ordered or staff last set, measured as NOTES.md says.
- A set that's shipped joins exactly one shipment, which is new and belongs to its order's buyer. An order's shipments are numbered from 1 with no gaps, and none is empty, or ever changes, gains a set or loses one.

**The board** keeps these, for a yard of any size:
- It has the model's whole stock, and its waiting sets from the oldest. Each proposal is a whole rotor from that stock within the spread, and no blade is in two. A set has none only if it can't be filled along with the older sets that have one.
- No choice from a set's own blades and the spare ones is closer, or as close and lighter, and no two sets would both be closer for exchanging one blade. Trading blades for closer matches keeps the same sets filled, and makes none looser. Confirming sets gains or loses no other set a proposal, though its blades may change.
- No range is empty, and every weight in one can be entered. Making what it asks for gets that set or an older one a proposal. A replacement's range has every such weight that matches its pair, and no other. If one new blade would fill the oldest full set without a proposal, at no older set's cost, its ranges have every such weight that would, and no other.
- If that set is told to make two blades, one wouldn't do, and any two in the range would. If it's told three because none are left, two wouldn't do. If it's told three because what's left is too far from the design weight, one wouldn't do, and each blade that the older sets leave is further than the spread from every weight that can be entered.
- Proposing, working out the ranges, and finding which sets a new blade has completed always end and never panic. That leaves out reading and saving the rows, and running out of memory or time.

**Some calls** have proofs of their own:
- Confirming or shipping takes every set that the page sent, with the blades and the pair that it sent, or none of them. Confirming together and shipping change no other set. A shipment has just those sets, and records the spread that was allowed then.
- A certificate lists just its shipment's sets, in order, with their saved blades, pairs and allowed spreads. Its count and total weight are of the new blades alone. Whoever could open it gets the same one after any change, so long as they keep their role.
- Adding succeeds only for an order for full sets that has one waiting or reserved, and has gained none since the form was opened. It adds just the sets that were asked for, waiting, of its model, numbered on from its last, and behind every other. No other set, blade or shipment changes. It's refused if the count of the buyer's waiting sets would pass 200, whoever asks.
- Clearing succeeds only for staff, and only on a disabled account. It cancels all of that account's waiting sets, and changes no other set. That a refusal saves nothing is the store's promise.
- Entering a blade or a list never runs the matching on a line of more than 1,000 sets.
- The function behind both forms for a replacement gives a range for just the pairs that the server would accept in an order. It's the range that the server then sends for the order's screen, and every weight in it can be entered.
- Disabling or demoting an admin leaves no invitation recorded as theirs, and disabling drops no other such record.

**A buyer's privacy** is proved by comparing two yards that differ only in their blades and in other people's orders:
- The buyer gets the same reply or refusal when they list the orders or the models, open an order, its shipments or a certificate, correct a pair, add sets, or try to cancel an order that isn't theirs.
- Placing an order gives the next order number, and asking for its place in line gives how many older sets of that model other orders have waiting, for each of its own. Neither tells them more, even when it's refused.
- The board, the overview, the shipping list, confirming singly or together, releasing, shipping and clearing an account always refuse them, in the same words.
- That covers only those calls, and not how long a reply takes, or whether it gives away another account's name. Whatever calls are added, only one function can read an order's wind farm, note and history, or a certificate's heading, and it opens them only for the buyer or for staff.

## What's checked on every call
- The rules for every change are also checked before it's saved, apart from the one on jumping the queue, which would double the time to confirm. Of the numbering, what's checked is that a new shipment is the first or follows another.
- Only staff set someone else's name. An invitation that's given the role of staff or admin is recorded as belonging to whoever did that. While it's open, no change is saved that would leave it without an admin, or with one who is disabled or demoted.
- A saved set has all of its blades or none, and none twice. Confirming and releasing check that each blade is as expected, and adding checks that an order's last set has the same number as its count of sets.

## What's only tested
`stet test --scripts` runs the tests, and the scripts in test/, which start the built server. Nothing in this list is proved.
- A valid request is accepted, and blades, models and orders are saved as they were entered. The same stock and queue always give the same board, so a proposal that's shown can be confirmed.
- A buyer is held to ten corrections, and to 200 waiting sets when they place an order. Those sets are counted rightly, and clearing is refused if the count in the question has changed.
- A certificate's heading is copied rightly at shipping, and the page works out each set's spread rightly. The histories, the counts and marks, the figures in the overview and the lists, the sets and numbers that a refusal names, and the orders that a new blade is said to complete are all right.
- Each form sends what was typed, chosen or ticked, as it was shown, and no blade is sent without a model. The forms for a replacement work from what was typed and the right model. An order's screen shows the right range even for a pair that couldn't be ordered now.
- A withdrawn invitation's link stops working and its address is freed, and other invitations stay. Drawn runs of admins' actions are compared with a plain model.
- Canceling their own sets, and the calls for accounts, tell a buyer nothing of another's order, and the calls that take `Staff` refuse them. src/access.tests finds every call by itself, and tries it as a stranger.
- Data from before shipments still opens, reads the same and can be added to, and older invitations stay until they're sent again.
- The screens offer and word things rightly, and cope with races, stale screens, lost replies, crashes and restarts. One test follows the example above. Those of the chart, printing and phones need Chromium. A printout's colors and page breaks have no test, and were looked at in a PDF of 50 sets.

In case a claim says the wrong thing, tests also compare the matching with trying every possibility on yards of up to 9 blades, and with a different search on yards of up to 60. test/large_yard.py checks the built server's proposals for closeness with 1,000 blades and 500 waiting sets. It also times yards of that size, and the calls that have to stay quick behind a line of 8,050 sets.

## Reading the code
Start at src/state.stet for the data, src/rules.stet for its rules, and src/access.stet for who may do what. An order goes through src/ordering.stet, src/reservations.stet and src/shipments.stet. The matching is in src/arranging.stet, src/balancing.stet, src/matching.stet and src/shortfalls.stet, which know nothing of the server. src/fairness.stet says what a board has to be like, src/privacy.stet compares the two yards, and the lemmas in src/proofs/ can be skipped. The page is in site/, and what the tests share is in src/helpers/.

## Stet's parts
The page uses the starter's look, data_table and its pagination, dialog, toasts, tabs, menus, tooltips and icons. It leaves out combobox, since a few models fit a plain select; uploads, since a list of blades is pasted; and shortcuts, since the form at the scale already works from the keyboard. Sets are cards and not table rows, since each draws a rotor and their order is fixed. The lists to tick and the certificate draw the same rotors. They also have to show every set at once, where data_table draws a page or the rows in view.

## Putting it online
For a hosting service, run `stet release --verify --target x86_64-linux-gnu` and then `stet deploy docker`, which adds a Dockerfile and out/backup. Ship everything in out/, and give it these settings. `stet doc DEPLOY BACKUPS` has the rest.
- HOST=0.0.0.0 serves other machines, and PORT is 8080 by default. HOSTS lists the names that people call it by, separated by commas, such as notes.example.com or a router's nas.lan or nas.fritz.box. The server refuses any other, apart from an address or a local name such as localhost.
- STET_BEHIND_PROXY=https says that a proxy in front of it handles TLS. With no proxy, as on a local network, set it to `none`. Passwords and cookies then travel unencrypted.
- DATA is the folder that it saves in, which has to be on a disk that lasts. After the first start, set DATA_THERE=1, so that it won't start empty if that disk is missing. Back it up with `out/backup --from FOLDER --to NEW_FOLDER`, and never with cp.
- ADMIN_EMAIL and ADMIN_PASSWORD add an admin. Use an address that's yours, since its mail can reset the password. If no admin can sign in, a new address adds another.
- SMTP is the mail relay's HOST:PORT, and SMTP_LOGIN is user:password@HOST if it needs a login. MAIL_FROM is the sender's address, and SITE_URL is where a mail's links lead.
