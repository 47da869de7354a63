# Notes

## Open questions
None.

## Rules that always hold
A *set* is the blades for one rotor: three new ones, or one replacement for a pair in service. src/fairness.stet and src/shortfalls.stet cite these rules by number.

1. **The spread.** No set is proposed, reserved or shipped unless its heaviest and lightest blades are within the spread that its model allows at that moment. For a replacement, that counts the two blades in service.
2. **A blade has one set.** No blade is ever in two proposals, or reserved for two sets or two buyers. A reserved or shipped blade can't be reweighed, put on hold or removed.
3. **The line.** The oldest sets come first. A new set joins the back of the line, even if it's added to an older order, and keeps its place if it's corrected or released. It goes without a proposal only if it can't be filled along with the older sets that have one. Whether it's confirmed alone or with others, it's only reserved with the blades that are proposed for it, and that costs no other set its proposal.
4. **The closest match.** Of a set's own blades and those in no proposal, no choice has a smaller spread than its proposal, or the same spread and less weight in total. No two proposals would both be closer for exchanging one blade for one. Getting a closer match never changes which sets have a proposal.
5. **Ranges.** Every weight in a range that any screen shows can be entered. Making the blades that a waiting set's range asks for completes that set or an older one.
6. **A set's life.** A set starts by waiting, and keeps its model, its buyer and whether it's a full set or a replacement. It's reserved all at once or not at all, with blades of its model, and is only shipped with those. A shipped or canceled set never changes.
7. **All or none.** Sets that are confirmed or shipped together all go through with the blades that staff saw, or none does. Adding to an order adds all of the sets that were asked for or none, and changes none of its earlier sets, shipments or certificates. Clearing an account cancels all of its waiting sets or none, and changes no other set.
8. **Certificates.** Every set that's shipped is on exactly one certificate, which lists just the blades that left, and never changes. An order's shipments are numbered from 1, with no gaps. Only staff and the order's buyer can open a certificate, and another buyer gets the same answer as for a shipment that doesn't exist. Sets that were shipped before there were certificates have none.
9. **Privacy.** A buyer never sees or changes another buyer's order. They can tell only how many older sets of their model are waiting, and from the order numbers how many orders there have been.
10. **An order's size.** No order has more than 50 sets, counting shipped and canceled ones.
11. **Corrections.** Without staff, a buyer can never move a weight further than the spread from the one that was ordered, or that staff last set.
12. **Entering blades.** The length of the line never stops staff from entering a blade.
13. **Invitations.** Nobody becomes staff or an admin through an invitation whose admin has since been disabled or demoted, apart from invitations that were sent before their admins were recorded.

| Who | May see | May do |
|-|-|-|
| A visitor | The sign-in screen | Join as a buyer |
| A buyer | The models, and their own orders with their place in line, the blades reserved for them and their certificates | Order, add sets to their own orders, and cancel their own sets that are still waiting or correct their pairs within limits |
| Yard staff | Every model, blade, proposal, order and certificate | Add and edit models, set the spread, enter blades, add, confirm, release, ship and cancel sets, correct pairs, invite or disable buyers, and clear a disabled account |
| An admin | The same as staff | The same as staff, and give out roles |

## Other rules

### Models and blades
- Weights are in kilograms, to a tenth. A difference that equals the spread is allowed.
- A weight more than a fifth away from its model's design weight is refused as a slip, and so is a spread over a tenth of it. Blades that are already in stock are still proposed after the design weight changes.
- Model names are unique, and so are serial numbers, across all models and whatever their case. To correct a blade's serial number or its model, remove it and enter it again.
- A blade on hold isn't proposed.
- Both forms for entering blades start with no model, unless the yard has only one, and save nothing until one is chosen. The scale keeps its choice from blade to blade. "Paste a list" opens on that choice, and changing it there leaves the scale's alone. The notice names the model.
- A pasted list has up to 200 blades, and is saved whole or not at all. Its weights have no thousands separators.
- When more than 1,000 sets of a model are waiting, the notice for a new blade or list points to the board, and doesn't say which orders it completes.

### Orders
- An order is for 1 to 50 full sets of one model, or for one replacement. A replacement is refused if its pair is already further apart than the spread.
- Staff can order too, in their own name, and colleagues at one wind farm don't share their orders.
- Its buyer or staff can add sets to an order for full sets, while one of its sets is waiting or reserved. They're of its model, and are numbered on from its last set, even a canceled one.
- Staff can add for a disabled account too. A request past the order's 50 sets, or its buyer's 200 waiting, is told how many could still be added under both.
- The form for adding opens with no number in it, and adds nothing until one is typed. If the order has gained sets since it was opened, it refuses until it's closed and opened again. Other changes to the order don't make it stale.
- If other orders' sets are waiting between an order's own, its screen gives a place in line for each group of them. The staff's cards say when an added set was added.
- Only a waiting set can be canceled, so staff release a reserved one first.
- Adding, confirming together and shipping each add one line to the order's history, which says who did it and names the sets. A shipment's line also gives its number, such as 1001-2, and its consignment.
- The Status filter on Orders goes by an order's set that's furthest behind, in the order waiting, reserved, shipped, canceled.

### Correcting a replacement's weights
- A pair can be corrected while its set waits. Under rule 11, lighter is compared with lighter and heavier with heavier, and the spread is the model's current one. An order from before that rule is measured from its weights as they stood then.
- A buyer may correct an order ten times, counting any corrections from before that limit. Swapping the two weights counts, and being refused doesn't. Past either limit they're told to ask the yard, or to cancel and order again.
- Staff have neither limit, even on their own orders, and their corrections don't count toward the ten.
- Saving a pair unchanged isn't a correction, whoever does it.

### Proposals and ranges
- A proposal holds nothing, and can change until it's confirmed, so buyers don't see it.
- An old order doesn't hold blades that it can't use yet. A younger one that they'd complete is offered them, so a run of replacements can keep a full set waiting.
- Of a model's waiting full sets, only the oldest without a proposal is shown a range, since a blade that would complete a younger one goes to it.
- A full set that's two blades short is shown a range around a blade that isn't proposed for an older set, so that range can move when the proposals do. If none of those could be entered now, the range is beside the nearest, and three blades are asked for only if that's further than the spread from every weight that can be.
- If a change of design weight leaves a set with no range, the board says so.
- New order and "Correct the weights" show the range that the order's screen would, and none for a pair that couldn't be ordered now, even if it's the saved one.

### Confirming and shipping
- Staff can confirm any current proposal, in any order, but can't pick blades by hand. If its blades or its pair have changed since they saw it, nothing is reserved, and they're told.
- An order with two or more proposals can have them confirmed together. The board offers that once on a page, above the order's first card there, and the list has its proposals from other pages too. Other blades may then be proposed for its other sets.
- A shipment is any or all of one order's reserved sets, under one optional consignment number. A set that's shipped alone is a shipment too.
- A list to confirm or ship starts all ticked, needs at least one tick, and stays as it was when it was opened. If a ticked set no longer has the blades that it shows, or a set to ship is now outside the spread, nothing is saved and staff are told which sets. They can untick those and go on. A change to an unticked set doesn't matter.
- A reserved set that's outside a tightened spread stays reserved, and is left out of the list to ship until the spread is widened again. It's marked for staff alone, who can release it.
- A certificate has the shipment's number, date and consignment, who shipped it, the wind farm, the buyer, and the model's name and design weight, all as they stood at shipping. The date has the time too, in the reader's time zone, which it names.
- It gives each set's blades, spread and allowed spread. A replacement's pair is marked as in service, and counts toward its spread, but not toward the count and total weight at the end.
- It prints in black and white, without the navigation or buttons, and with no set split across pages. Staff are offered it right after shipping, and the order's screen links to it.

### People
- An unaccepted invitation as staff or admin belongs to the admin who last sent it or set its role, and People gives that admin's name and address. Disabling or demoting that admin withdraws it in the same step, as Delete does, and restoring them doesn't bring it back. No other invitation belongs to anyone.
- People shows how many sets each account has waiting, across all models.
- Disabling an account cancels nothing. Its sets keep their places and proposals, and their cards on the board and in shipping say "Account disabled".
- Staff can *clear* a disabled account of any role, which cancels all of its waiting sets, after a question that gives the count. It's refused if the account is enabled by then, or the count has changed. Each order's history records it like any other cancellation, and enabling the account doesn't bring the sets back.
- An order's wind farm can't be corrected, and nor can the name of an account that's in use.

### On a phone
- A note or a name wraps, whatever is in it, and makes no screen wider than a phone. A note is shown whole.
- Notices keep clear of the bottom navigation.
