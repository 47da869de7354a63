# Notes

## Open questions
None.

## Rules that always hold
A *set* is the blades for one rotor: three new ones, or one replacement for a pair in service.

1. The heaviest and lightest blades of a proposed rotor never differ by more than its model's allowed spread. For a replacement, that counts the two blades in service.
2. No set is reserved or shipped unless it's within the spread that's allowed at that moment.
3. A set is reserved all at once or not at all, and only with blades of the model that was ordered.
4. No blade is ever reserved for two buyers, or for two sets.
5. The oldest orders come first, and a set that was added to one is as old as its adding. A set goes without a proposal only if it can't be filled along with the older sets that have one.
6. Every weight in a range that any screen shows can be entered. Making the blades that a waiting set's range asks for completes that set or an older one.
7. A reserved or shipped blade can't be reweighed, put on hold or removed. A shipped or canceled set never changes.
8. A buyer never sees or changes another buyer's order. They can tell only how many older sets of their model are waiting, and from the order numbers how many orders there have been.
9. No set is offered a looser match while spare blades would give it a closer one. Of its own blades and those in no proposal, no choice has a smaller spread, or the same spread and less weight in total.
10. No two proposals would both be closer for exchanging one blade for one.
11. Getting a closer match never changes which sets have a proposal, and never puts a blade in two of them.
12. Nobody jumps the queue. A set is only reserved with the blades that are proposed for it, and that costs no other set its proposal.
13. A new set joins the back of the line, even if it's added to an older order. It keeps its place, its model, its buyer and whether it's a full set or a replacement.
14. A set starts by waiting, and is only shipped with the blades that were reserved for it.
15. Without staff, a buyer can never move a weight further than the spread from the one that was ordered, or that staff last set.
16. Clearing an account cancels all of its waiting sets or none, and changes no other set.
17. The length of the line never stops staff from entering a blade.
18. Sets that are confirmed or shipped together all go through with the blades that staff saw, or none does. Rule 12 holds for them too.
19. Every set that's shipped is on exactly one certificate, which lists just the blades that left, and never changes. Sets that were shipped before there were certificates have none.
20. An order's shipments are numbered from 1, with no gaps.
21. Only staff and the order's buyer can open a certificate. Another buyer gets the same answer as for a shipment that doesn't exist.
22. All of the sets that were asked for are added to an order, or none is. Adding changes none of its earlier sets, shipments or certificates.
23. No order has more than 50 sets, counting shipped and canceled ones.
24. Nobody becomes staff or an admin through an invitation whose admin has since been disabled or demoted, apart from invitations that were sent before their admins were recorded.

| Who | May see | May do |
|-|-|-|
| A visitor | The sign-in screen | Join as a buyer |
| A buyer | The models, and their own orders with their place in line, the blades reserved for them and their certificates | Order, add sets to their own orders, and cancel their own sets that are still waiting or correct their pairs within limits |
| Yard staff | Every model, blade, proposal, order and certificate | Add and edit models, set the spread, enter blades, add, confirm, release, ship and cancel sets, correct pairs, invite or disable buyers, and clear a disabled account |
| An admin | The same as staff | The same as staff, and give out roles |

## Other rules
- Weights are in kilograms, to a tenth. A difference that equals the spread is allowed.
- A weight more than a fifth away from its model's design weight is refused as a slip, and so is a spread over a tenth of it.
- A range stops at the weights that can be entered. If a change of design weight leaves a set with none, the board says so. Blades that are already in stock are still proposed.
- Model names are unique, and so are serial numbers, across all models and whatever their case.
- Both forms for entering blades start with no model, unless the yard has only one, and save nothing until one is chosen. The scale keeps its choice from blade to blade. "Paste a list" opens on that choice, and changing it there leaves the scale's alone. The notice names the model.
- When more than 1,000 sets of a model are waiting, the notice for a new blade or list points to the board, and doesn't say which orders it completes. A model's line has no limit.
- A pasted list has up to 200 blades, and is saved whole or not at all. Its weights have no thousands separators.
- Only a model's oldest waiting full set is shown a range, since a blade that would complete a younger one goes to it.
- An old order doesn't hold blades that it can't use yet. A younger one that they'd complete is offered them, so a run of replacements can keep a full set waiting.
- A blade on hold isn't proposed. To correct a serial number or a model, remove the blade and enter it again.
- Anyone who confirms an email address may order. Colleagues at one wind farm don't share their orders.
- An order is for 1 to 50 full sets of one model, or for one replacement. An account can have 200 sets waiting. Staff can order too, in their own name.
- Its buyer or staff can add one or more sets to an order for full sets, while it has fewer than 50 and one of them is waiting or reserved. They're of its model, and are numbered on from its last set, even a canceled one. One line of its history says who added which.
- The 200 waiting sets are counted for the order's buyer, whoever adds, and staff can add for a disabled account too. A request past either limit is told how many could still be added under both.
- The form for adding opens with no number in it, so what's typed is the whole number, and it adds nothing until one is.
- If an order has gained sets since the form for adding was opened, nothing is added, and that form goes on refusing until it's closed and opened again. Other changes to the order don't make it stale.
- If other orders' sets are waiting between an order's own, its screen gives a place in line for each group of them. The staff's cards say when an added set was added, and the board offers to confirm an order together once on a page, above its first card there.
- A full set that's two blades short is shown a range around a blade that isn't proposed for an older set, so that range can move when the proposals do. If none of those could be entered now, the range is beside the nearest, and three blades are asked for only if that's further than the spread from every weight that can be.
- New order and "Correct the weights" show the range that the order's screen would, and none for a pair that couldn't be ordered now, even if it's the saved one.
- A replacement is refused if its pair is already further apart than the spread. Its weights can be corrected while it waits, and it keeps its place in line.
- A buyer's correction may move each weight by at most the model's current spread, comparing lighter with lighter and heavier with heavier. That's measured from the pair as it was ordered, or as staff last corrected it. An order from before this rule is measured from its weights as they stood then.
- A buyer may correct an order ten times, counting any corrections from before that limit. Saving the pair unchanged, or being refused, doesn't count, but swapping its two weights does. Past either limit they're told to ask the yard, or to cancel and order again.
- Staff have neither limit, even on their own orders, and their corrections don't count toward the ten. If they save a pair unchanged, that isn't a correction, and the buyer's limit is measured as before.
- The Status filter on Orders goes by an order's set that's furthest behind, in the order waiting, reserved, shipped, canceled. So a partly reserved order is only found under Waiting.
- An order's wind farm can't be corrected, and nor can the name of an account that's in use.
- Only a waiting set can be canceled, so staff release a reserved one first.
- An unaccepted invitation as staff or admin belongs to the admin who last sent it or set its role, and People gives that admin's name and address. Disabling or demoting that admin withdraws it in the same step, as Delete does, and restoring them doesn't bring it back. Accepted invitations and invitations as a buyer belong to nobody, and stay.
- People shows how many sets each account has waiting, across all models.
- Disabling an account cancels nothing. Its sets keep their places and proposals, and their cards on the board and in shipping say "Account disabled".
- Staff can *clear* a disabled account of any role, which cancels all of its waiting sets, after a question that gives the count. It's refused if the account is enabled by then, or the count has changed. Each order's history records it like any other cancellation, and enabling the account doesn't bring the sets back.
- A proposal holds nothing, and can change until it's confirmed. The same stock and queue always give the same board.
- If a proposal's blades or its pair have changed since staff saw it, confirming reserves nothing, and they're told.
- Staff can confirm any current proposal, in any order, but can't pick blades by hand. A released set keeps its place in line. Buyers don't see proposals.
- Confirming may be slow behind a very long line, and other changes wait for it.
- An order with two or more proposals can have them confirmed together, from a list that has those on other pages too. All start ticked, and at least one must stay so. The order's other sets keep their places, though other blades may then be proposed for them.
- A shipment is any or all of one order's reserved sets, under one optional consignment number. A set that's shipped alone is a shipment too. The list to choose from starts all ticked, and leaves out a set that's already outside the spread.
- A list to confirm or ship stays as it was when it was opened. If a ticked set no longer has the blades that it shows, or a set to ship is now outside the spread, nothing is saved and staff are told which sets. They can untick those and go on. A change to an unticked set doesn't matter.
- Confirming together adds one line to the order's history, and so does a shipment. Each names the sets, and a shipment's also gives its number, such as 1001-2, and its consignment.
- A certificate has the shipment's number, date and consignment, who shipped it, the wind farm, the buyer, and the model's name and design weight, all as they stood at shipping. The date has the time too, in the reader's time zone, which it names.
- It gives each set's blades, spread and allowed spread. A replacement's pair is marked as in service, and counts toward its spread, but not toward the count and total weight at the end.
- A certificate prints in black and white, without the navigation or buttons, and with no set split across pages. Staff are offered it right after shipping, and the order's screen links to it.
- A reserved set that's outside a tightened spread stays reserved, is marked, and can't be shipped until the spread is widened again. Staff can release it, and only they are warned.
- A note or a name wraps, whatever is in it, and makes no screen wider than a phone. A note is shown whole.
- On a phone, notices keep clear of the bottom navigation.
