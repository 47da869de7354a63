# Reviews

## 2027-01-08, at d554fc0
Two small bugs, both in the advice on what a new blade should weigh. Nothing that was tried lost data, put a blade in two sets, or showed a buyer another's order.

### What was tried
- **The built server:** four buyers and three staff at once, through four kills and restarts. That made 917 orders, 1,146 additions and 678 shipments, and the sets, blades, histories, counts and certificates all agreed afterwards. Also a stranger and a visitor on an order, extreme counts and page numbers, odd pasted lines, inviting an address twice over, and People with 1,204 accounts.
- **The page, in scenes:** adding sets with a stale form, a double click, a lost reply, a reload and Back. Canceling, confirming, holding, removing and editing while someone else makes a change. Weights with commas, model names with punctuation, and a certificate printed in dark mode.
- **Speed:** entering a blade behind 1,000 sets, with up to 3,000 in stock, took at most 1.2 s. The longer lines are below.

### Bugs
Tern 58 has a design weight of 10,000 kg and a spread of 20 kg.

1. **The board asks for three new blades where two would do, and shows no range.**
   - Input: enter one blade of 8,000 kg, order one full set, and change the design weight to 10,010 kg. Blades can now be entered from 8,008 kg.
   - Right answer: it needs two blades, in a range within 8,008 to 8,020 kg. SPEC.md has the app show the range that would complete a waiting set, NOTES.md says that blades already in stock are still proposed, and README.md said "If it's said to need three, two wouldn't do."
   - What it did: the board said "What's left is too far from the design weight, so make three that match each other". Entering just two, of 8,010 and 8,012 kg, then got the set a proposal with the 8,000 kg blade. Staff who follow the board make a blade too many.

2. **The form for a replacement promises weights that the yard would refuse.**
   - Input: under New order, choose One replacement and Tern 58, and type 8000 and 8005.
   - Right answer: 8,000 to 8,020 kg, since NOTES.md says that a range stops at the weights that can be entered. The order's own screen says that once it's placed.
   - What it did: "Your replacement will weigh 7,985 to 8,020 kg."
   - Typing the pair in tonnes, as 10.5 and 10.5, should show no range, since that pair can't be ordered. It showed "Your replacement will weigh -9.-5 to 30.5 kg."

### For the owner to decide
README.md or NOTES.md names each of these gaps, so they aren't counted as bugs.

- **Should a model's line have a limit?** With 1,200 blades and 13,050 waiting sets, the board and the staff's first screen each took over 13 s, and confirming the oldest set was refused after 10 s, each time. A blade that was entered behind three such tries waited 30 s. That line takes 66 accounts, and one person can open them, since eve+1@… and eve+2@… join as different buyers. Staff can only disable and clear them one at a time.
- **Should an old full set hold blades while it waits for the rest?** Six blades of 10,000 kg came in one at a time. Each was proposed for a newer replacement and confirmed, and the oldest order still needed all three. Nothing limits how long that goes on.
- **Should canceled orders have a limit?** One account placed and canceled 4,000 orders of 50 sets in a minute. The server stayed quick, at 43 MB, but those orders fill the staff's list, and can't be removed.
- **Should a buyer be told that their reserved set can't be shipped?** After the spread was tightened from 20 to 5 kg, shipping a set with a spread of 20 kg was rightly refused. The warning is only on the staff's shipping screen. The buyer's order still has the set as reserved.

### Also noticed
- The stock chart has no limit on its height. With 200 blades within 20 kg and one replacement for a pair of 8,100 kg, it was over 3,000 pixels tall, above the first waiting set.
- Two accounts can have the same name, and the board, the shipping list and the certificate show no email address to tell them apart.
- "Tern 58" with two spaces, or with a no-break space, is accepted as a second model.

## 2027-01-08, at 3913ebc
No new bug. This review looked where the one above didn't. The code hasn't changed since, so that one's two bugs and four questions still stand.

### What was tried
- **The page in Chromium, against the built server:** typing the next blade while one is saving on a slow link, and double clicks on Confirm, Disable, Make staff and Delete. Back with a dialog open, and releasing or reweighing while someone else changes that set or blade. The tables' filters, a German locale, another time zone, and nine screens at three widths with long text.
- **Accounts:** inviting a taken address in another case, staff trying to change an admin's invitation, and joining while invited or disabled. A reset link used twice, and an ADMIN_EMAIL that a buyer has. Being demoted or disabled with an order open, Back after signing out, another buyer's request key, and an order sent from another origin's page.
- **Saved data:** a yard written by 40cf79d, the first saved layout, was opened with that release's tabs still open. Its sets and histories read the same, and its earlier corrections counted toward the ten. The server refused to start on a journal that was cut short, and on one that another server had open.
- **Figures that are only tested:** 4,800 random steps in 60 small yards with many ties, and spreads from 0. The notices for new blades, the overview and the places in line all agreed with the board. Every proposal that was tried could be confirmed, and 611 blades at the very end of a range each completed that set or an older one.
- **Speed:** in 455 drawn yards with 1,000 waiting sets, entering a blade took at most 2.1 s. Behind 8,000 sets, with three colleagues on Matching and a board that took 7 s, it took about 0.1 s.

### For the owner to decide
No rule settles these, so they aren't counted as bugs.

- **Should disabling an admin end the invitations that they sent?** Zed, an admin, invited pat@example.com as an admin, and was then disabled. The link still worked, and Pat then disabled the first admin. So someone who's leaving can keep a way back in, for the week that a link lasts. People lists Pat as "admin, invited", and doesn't say by whom.
- **Should a name or a wind farm be correctable before it goes on a certificate?** Nobody can change an order's wind farm, or the name of an account that's in use. The admin from ADMIN_EMAIL is always called "Admin", so their certificates say "Shipped by Admin". The only cure for a mistyped wind farm is to order again, at the back of the line.
- **Should the Status filter on Orders find an order by any of its sets?** An order marked "3 waiting, 1 reserved, 2 shipped, 1 canceled" was listed under Waiting alone, and Reserved and Shipped were both empty. Neither the screen nor NOTES.md says that it goes by the set that's furthest behind.

### Also noticed
- A link in an order's note doesn't wrap. On a phone 390 pixels wide, a map link of 98 characters made Shipping 729 pixels wide, and put that set's Ship button off the screen, at 601. The order's own screen scrolls sideways too.
- "Put on hold" closes by itself if a colleague's new blade pushes that row onto the next page. The blade stays in stock, and a notice quotes the reason that was typed.
