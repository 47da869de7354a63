# Reviews

## 2027-01-08, at d554fc0
Two small bugs, both in the advice on what a new blade should weigh. Nothing that was tried lost data, put a blade in two sets, or showed a buyer another's order.

### What was tried
- **The built server:** four buyers and three staff at once, through four kills and restarts. That made 917 orders, 1,146 additions and 678 shipments, and the sets, blades, histories, counts and certificates all agreed afterwards. Also a stranger and a visitor on an order, extreme counts and page numbers, odd pasted lines, inviting an address twice over, and People with 1,204 accounts.
- **The page, in scenes:** adding sets with a stale form, a double click, a lost reply, a reload and Back. Canceling, confirming, holding, removing and editing while someone else makes a change. Weights with commas, model names with punctuation, and a certificate printed in dark mode.
- **Speed:** entering a blade behind 1,000 sets, with up to 3,000 in stock, took at most 1.2 s. The longer lines are below.

### Bugs
Tern 58 has a design weight of 10,000 kg and a spread of 20 kg.

1. **The board asks for three new blades where two would do, and shows no range.**
   - Input: enter one blade of 8,000 kg, order one full set, and change the design weight to 10,010 kg. Blades can now be entered from 8,008 kg.
   - Right answer: it needs two blades, in a range within 8,008 to 8,020 kg. SPEC.md has the app show the range that would complete a waiting set, NOTES.md says that blades already in stock are still proposed, and README.md said "If it's said to need three, two wouldn't do."
   - What it did: the board said "What's left is too far from the design weight, so make three that match each other". Entering just two, of 8,010 and 8,012 kg, then got the set a proposal with the 8,000 kg blade. Staff who follow the board make a blade too many.

2. **The form for a replacement promises weights that the yard would refuse.**
   - Input: under New order, choose One replacement and Tern 58, and type 8000 and 8005.
   - Right answer: 8,000 to 8,020 kg, since NOTES.md says that a range stops at the weights that can be entered. The order's own screen says that once it's placed.
   - What it did: "Your replacement will weigh 7,985 to 8,020 kg."
   - Typing the pair in tonnes, as 10.5 and 10.5, should show no range, since that pair can't be ordered. It showed "Your replacement will weigh -9.-5 to 30.5 kg."

### For the owner to decide
README.md or NOTES.md names each of these gaps, so they aren't counted as bugs.

- **Should a model's line have a limit?** With 1,200 blades and 13,050 waiting sets, the board and the staff's first screen each took over 13 s, and confirming the oldest set was refused after 10 s, each time. A blade that was entered behind three such tries waited 30 s. That line takes 66 accounts, and one person can open them, since eve+1@… and eve+2@… join as different buyers. Staff can only disable and clear them one at a time.
- **Should an old full set hold blades while it waits for the rest?** Six blades of 10,000 kg came in one at a time. Each was proposed for a newer replacement and confirmed, and the oldest order still needed all three. Nothing limits how long that goes on.
- **Should canceled orders have a limit?** One account placed and canceled 4,000 orders of 50 sets in a minute. The server stayed quick, at 43 MB, but those orders fill the staff's list, and can't be removed.
- **Should a buyer be told that their reserved set can't be shipped?** After the spread was tightened from 20 to 5 kg, shipping a set with a spread of 20 kg was rightly refused. The warning is only on the staff's shipping screen. The buyer's order still has the set as reserved.

### Also noticed
- The stock chart has no limit on its height. With 200 blades within 20 kg and one replacement for a pair of 8,100 kg, it was over 3,000 pixels tall, above the first waiting set.
- Two accounts can have the same name, and the board, the shipping list and the certificate show no email address to tell them apart.
- "Tern 58" with two spaces, or with a no-break space, is accepted as a second model.
