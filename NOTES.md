# Notes

## Open questions
- **What if the first version (bc6905c) released an order's second bird before the first release's mail had gone?** It saved only the later release, so only that one can be explained after an upgrade. The customer is told how their order stands, but not why they lost the earlier bird. The alternative is a mail that names no bird and no reason.
- **What if the first version told of a release twice?** Its held-up confirmation turned into a copy of the release's mail. If that copy had gone and the release's own mail hadn't, the data looks as if the customer was never told, so an upgrade sends it, as that version would have. The alternative is to leave some releases unexplained.

## Rules that always hold
### Who may see and do what
- A **visitor** sees the shop's name, price, pickup days and directions, and can create an account.
- A **customer** reserves turkeys, and sees, changes, cancels and answers for only their own orders. They see a bird's tag, weight and price once it's confirmed for them. They never see a proposal, or anything about another customer.
- A **butcher** sees every order, and can take, change or cancel one for a customer. Only a butcher changes the shop's settings, enters birds, confirms or releases them, marks them collected, and asks for more room.
- An **owner** is a butcher who also gives out roles, and closes holidays.

### Orders
- An order stays in the book with the same customer, and a canceled one can't be brought back.
- An order that has a bird keeps its range.
- Moving one end of the order form's slider never changes the other weight, whatever that field holds.
- A range is stretched only if the butcher says that the customer agreed, and only as far as the bird that's being confirmed. It goes back if that bird is released.

### Matching
- Only waiting orders and unconfirmed birds are in the proposal. Each such order is proposed a bird or left over, and each such bird is proposed or spare.
- A proposed bird is always within its customer's range. Both ends count.
- No bird is proposed to two orders, and no order is proposed two birds.
- No other matching would fill more orders than the proposal does.
- Nobody is left over while a bird that suits them is proposed to someone who ordered later.
- No order is proposed a bird in its extra room while one in its first range is spare.
- Preferring a first range changes no order's range or answer.

### Asking for more room
- No order is asked twice, or for a yes that isn't needed when it's asked. A yes is needed if fewer orders could be filled without it, when every other open question is counted as a yes.
- Only a waiting order is asked, and not once its pickup day has passed.
- A question changes a range only on a yes, from that customer or a butcher while it's open, and only to the range that was asked. A release doesn't undo that.
- No question or answer touches a confirmed bird, or its order's range. Either answer keeps the order's place and any promised price, and a no changes nothing else.
- An open question holds no bird, and doesn't change the proposal.
- A question ends for good when it's answered, the range changes, a bird is confirmed, or the order is canceled, also by a closing. Nothing else ends it.
- A question tells its customer nothing of any bird, proposal or other customer.

### Confirmed birds
- No bird goes to two people, and no order gets two birds.
- A confirmed bird is within its order's range, and that order isn't canceled.
- A bird's price is its weight times its order's price per pound when it was confirmed, to the nearest cent. Half a cent rounds up.
- After a release, an order never pays more per pound than it was promised. Its next bird has the lower of the shop's price and the released bird's, however the order is edited. Other orders pay the shop's price, also for the released bird.
- A confirmed bird keeps its customer, its weight and its price, whatever is delivered, edited or repriced later.
- The only way to lose a confirmed bird is for a butcher to release it, before it's collected, with a reason for the customer.

### Closing a holiday
- Only an owner closes a holiday, and nothing closes by itself. A closing is saved whole or not at all, and can't be undone.
- No closing takes a confirmed bird from its customer. One that isn't collected stays just as it is, and its tag stays taken.
- Every collected bird becomes a past sale, which keeps its customer, tag, weight and price for good. Its order can't be changed, and its collection can't be undone.
- A past sale's tag is free for a new bird. Nothing done to the one touches the other, even from a screen that's out of date.
- A closing cancels every waiting order whose pickup day has passed, and no other. The rest keep their places.

### Mail
- Every mail about an order is true when the last of it is handed to the relay, however slow the relay has been. If things have changed by then, the customer gets what's true now, or nothing if no mail is owed.
- Each release is explained by mail, even over an upgrade, and even if the order has another bird or is canceled by then, also by a closing. An upgrade repeats no mail that had gone.

## Other rules that you'd notice
- Nobody can order until a butcher has set up the shop.
- An order is for one bird. A customer can have up to five waiting at once, and place up to 20 in 24 hours. The limits are for each account.
- Weights are in pounds and prices in US dollars, each to two decimal places. There's no tax and no deposit, and customers pay at the counter.
- The slider runs from 6 to 32 lb in whole pounds, and any other weight can be typed. Its thumbs show the two fields once those make a range, and otherwise stay where they were.
- An order's first bird has the shop's price per pound when it's confirmed. Until then the page gives an estimate, and a rise isn't mailed.
- Changing an order keeps its place in the queue. If there are too few birds, whoever ordered last goes without.
- Any butcher may edit a waiting order's range, with no tick for the customer's agreement.
- An order that's past its pickup day is still matched until a closing cancels it. So is a disabled account's.
- With online orders switched off, customers can still change or cancel the ones they have, and a butcher can still take one.
- An order that a butcher takes belongs to no account, so only butchers see it.
- A new pickup day has to be one of the shop's, and not have passed. The shop has no time zone, so the server counts a day as passed once it has ended everywhere. An order keeps its day if the shop's days change.
- A tag has up to 12 letters, digits and hyphens, and is saved in capitals. Weights run from 2 to 60 lb.
- A delivery is saved whole or not at all, and has up to 500 birds.
- An order's first range is the one that it had when it was asked, with both ends, and the rest of its range is its extra room. It has one only while its range is the one that it said yes to, whoever gave the yes and whenever. An edit never makes one.
- An order is proposed a bird in its first range wherever the same orders can still be filled, even one that would have gone to another order. If two can't both have that, the older does, even if that costs two newer orders theirs. A first range never changes who goes without.
- After that, the proposal gives each order the lightest bird that it can. Confirming part of it leaves the rest as it was.
- Matching marks a proposed bird that's outside its order's first range "extra room", and shows that range beside it. A customer is shown neither.
- Matching opens within about a second for 2,000 orders and birds, 500 of them with a yes.
- Once an order has a bird, its pickup day, name, phone and note can change, but not its range, and it can't be canceled.
- A butcher can confirm any spare bird for a waiting order, but not one that's proposed to someone else. If it's outside the range, that has to be stretched to reach it. If the bird is reweighed meanwhile, they're asked for the customer's agreement again. A bird in an order's extra room needs no agreement.
- A butcher asks for heavier or lighter, by 0.5 to 4 lb in half pounds. That end of a range moves so far, stopping at 2 or 60 lb.
- To find whom to ask, suppose that all who may be asked say yes. Then leave them out one at a time, whenever just as many orders could be filled without that yes: first those now proposed a bird, oldest first, and then those left over, newest first.
- The butcher is first shown that list, with each wider range, who needs a call, and how many are left over now and after every yes. The first total is Matching's own, and only the second counts the open questions. It takes under two seconds for 2,000 orders and birds. The questions are all saved, or none is if the orders on the list, their ranges or either total has changed.
- A question gives the customer their range, the wider one, and what its heaviest bird would cost at their order's price when it's shown or mailed. It says that neither answer promises a bird. Their page keeps each range on one line.
- A customer can answer with online orders off, and a butcher can record either answer for anyone. An answer to a question that has ended is refused, with what ended it.
- A yes is like any change of range, so an older order may take a bird that was proposed to a newer one.
- Matching lists the open questions, and Confirm all says how many of its orders have yet to answer. Orders shows what each order was asked, its answer, and whether the customer or the shop gave it.
- A confirmed bird can be collected on any day. Until its holiday is closed, a butcher can undo the mark, and the bird stays its customer's.
- Any butcher may release a bird. Releasing one that won't be collected cancels its order. Releasing one that's unfit removes it from the book. Otherwise both go back into the matching, and the order keeps its place.
- A release from before prices were saved with them promises nothing, so the shop's price applies.
- A customer is mailed when the shop confirms or releases their bird, or cancels their order. The mail names the order by its range. It's given up if it can't be sent for three days.
- Once the pickup day has passed, such a mail asks them to call. A release's does so whatever the reason, and doesn't say that they keep their place, though their page still does. It doesn't ask someone who has since collected another bird, or canceled the order themselves.
- A question is mailed too, unless it has ended by the time that the relay would have all of it.
- A mail writes a day as the page does in English, as in "Thu, Mar 4".
- A customer with no account, or a disabled one, isn't mailed. The butcher's tables mark them "phone only", and Confirm all says how many need a call.
- The butcher's tables mark a waiting order whose pickup day has passed, by the date on their device, and Confirm all counts those.
- An open page follows that date within a minute of its changing, with no reload. So an order form stops offering a day that has ended, and if that was chosen, asks for another.
- Before a closing, the owner is shown the number and total price of the sales to be closed, and the numbers of orders to be canceled, of unconfirmed birds and of birds still to be collected. If any of those five is out of date when they go ahead, nothing is closed.
- A closing removes all the unconfirmed birds if the owner ticks a box, which starts unticked, and otherwise none. The shop's settings and people stay.
- An order that a closing cancels shows as canceled by the shop, and that isn't mailed.
- Orders has the current orders first, then the past sales, and then the canceled orders. Each group is oldest first.
- A past sale is on its customer's page, below their current orders, and under Orders. Both give its pickup day with the year. It isn't under Birds, or in Counter's lists and totals.
