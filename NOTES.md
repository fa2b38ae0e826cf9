# Notes

## Open questions
There are none.

## Rules that always hold
### Who may see and do what
- A **visitor** sees the shop's name, price, pickup days and directions, and can create an account.
- A **customer** reserves turkeys, and sees, changes, cancels and answers for only their own orders. They see a bird's tag, weight and price once it's confirmed for them. They never see a proposal or anything about another customer, even in a question.
- A **butcher** sees every order, and can take, change, cancel or answer for one on a customer's behalf. Only a butcher changes the shop's settings, enters birds, confirms or releases them, marks them collected, and asks for more room.
- An **owner** is a butcher who also gives out roles, and closes holidays. Nothing closes by itself.

### Orders
- An order stays in the book with the same customer, and a canceled one can't be brought back.
- An order that has a bird keeps its range, and can't be canceled. Its pickup day, name, phone and note can change until the bird is collected.
- A range is stretched only if the butcher says that the customer agreed, and only as far as the bird that's being confirmed. It goes back if that bird is released.
- Moving one end of the order form's slider never changes the other weight, whatever that field holds.

### Matching
- A proposed or confirmed bird is within its order's range, and both ends count. No bird goes to two orders, and no order gets two birds.
- Only waiting orders and unconfirmed birds are in the proposal. Each such order is proposed a bird or left over, and each such bird is proposed or spare.
- No other matching would fill more orders than the proposal does.
- Nobody is left over while a bird that suits them is proposed to someone who ordered later.
- No order is proposed a bird in its extra room while one in its first range is spare. That never changes who goes without, or any order's range or answer.

### Asking for more room
- Only a waiting order is asked, never twice, and not once its pickup day has passed.
- Nobody is asked for a yes that isn't needed at the time. A yes is needed if fewer orders could be filled without it, when every other open question is counted as a yes.
- A question changes a range only on a yes while it's open, and only to the range that was asked. A release doesn't undo that.
- An open question holds no bird, and doesn't change the proposal. No question or answer touches a confirmed bird, or its order's range.
- Either answer keeps the order's place and any promised price, and a no changes nothing else.
- A question ends for good when it's answered, the range changes, a bird is confirmed, or the order is canceled, also by a closing. Nothing else ends it.

### Confirmed birds
- A bird's price is its weight times its order's price per pound when it was confirmed, to the nearest cent. Half a cent rounds up.
- That price per pound is the shop's, unless a release has promised the order a lower one. A release promises what its bird cost for each pound, however the order is then edited, and promises nothing to that bird's next order.
- A confirmed bird keeps its customer, its weight and its price, whatever is delivered, edited, repriced or closed later. The only way to lose it is for a butcher to release it, before it's collected, with a reason for the customer.

### Closing a holiday
- A closing is saved whole or not at all, and can't be undone.
- Every collected bird becomes a past sale, which keeps its customer, tag, weight and price for good. Its order can't be changed, and its collection can't be undone. A confirmed bird that isn't collected stays just as it is, and its tag stays taken.
- A past sale's tag is free for a new bird. Nothing done to the one touches the other, even from a screen that's out of date.
- A closing cancels every waiting order whose pickup day has passed, and no other. The rest keep their places.

### Mail
- Every mail about an order is true when the last of it is handed to the relay, however slow the relay has been. If things have changed by then, the customer gets what's true now, or nothing if no mail is owed, as for a question that has ended.
- Each release is explained by mail, even over an upgrade, and even if the order has another bird or is canceled by then, also by a closing. An upgrade repeats no mail that had gone.
- **That has one limit,** since the first version (bc6905c) saved too little. An upgrade from it explains only an order's last release, and does so again if the customer had only been told by a held-up confirmation that turned into a copy of the release's mail.

## Other rules that you'd notice
### Ordering
- Nobody can order until a butcher has set up the shop. With online orders switched off, customers can still change, cancel and answer for the ones they have, and a butcher can still take one.
- An order is for one bird. Each account can have up to five waiting at once, and place up to 20 in 24 hours. An order that a butcher takes belongs to no account, so only butchers see it.
- Weights run from 2 to 60 lb and prices are in US dollars, each to two decimal places. There's no tax and no deposit, and customers pay at the counter.
- The slider runs from 6 to 32 lb in whole pounds, and any other weight can be typed. Its thumbs show the two fields once those make a range, and otherwise stay where they were.
- Until a bird is confirmed, the page gives an estimate of its price, and a rise isn't mailed.
- An order keeps its place in the queue through an edit or a yes, so it may then take a bird that was proposed to a newer one.
- A new pickup day has to be one of the shop's, and not have passed. The shop has no time zone, so the server counts a day as passed once it has ended everywhere. An order keeps its day if the shop's days change.

### Birds and the proposal
- A tag has up to 12 letters, digits and hyphens, and is saved in capitals.
- A delivery is saved whole or not at all, and has up to 500 birds.
- An order that's past its pickup day is still matched until a closing cancels it. So is a disabled account's.
- An order has a first range only while its range is the one that it said yes to, whoever gave the yes and whenever. An edit never makes one.
- If two orders can't both have their first ranges, the older does, even if that costs two newer orders theirs. After that, each order is proposed the lightest bird that it can have. Confirming part of the proposal leaves the rest as it was.
- Matching marks a proposed bird that's outside its order's first range "extra room", and shows that range beside it. A customer is shown neither.
- A butcher can confirm any spare bird for a waiting order, but not one that's proposed to someone else. If the customer has agreed to one outside their range and it's reweighed meanwhile, they have to agree again. A bird in an order's extra room needs no agreement.

### Questions
- A butcher asks for heavier or lighter, by 0.5 to 4 lb in half pounds.
- To find whom to ask, suppose that all who may be asked say yes. Then leave them out one at a time, whenever just as many orders could be filled without that yes: first those now proposed a bird, oldest first, and then those left over, newest first.
- The butcher is first shown that list, with each wider range, who needs a call, and how many are left over now and after every yes. The first total is Matching's own, and only the second counts the open questions. The questions are all saved, or none is if the orders on the list, their ranges or either total has changed.
- A question gives the customer their range, the wider one, and what its heaviest bird would cost at their order's price when it's shown or mailed. It says that neither answer promises a bird. Their page keeps each range on one line.
- An answer to a question that has ended is refused, with what ended it.
- Matching lists the open questions, and Confirm all says how many of its orders have yet to answer. Orders shows what each order was asked, its answer, and whether the customer or the shop gave it.

### Collecting, releasing and closing
- A confirmed bird can be collected on any day. Until its holiday is closed, a butcher can undo the mark, and the bird stays its customer's.
- Releasing a bird that won't be collected cancels its order, and releasing one that's unfit removes it from the book. Whatever is left goes back into the matching, where the order keeps its place.
- Before a closing, the owner is shown the number and total price of the sales to be closed, and the numbers of orders to be canceled, of unconfirmed birds and of birds still to be collected. If any of those five is out of date when they go ahead, nothing is closed.
- A closing removes the unconfirmed birds only if the owner ticks a box, which starts unticked.
- An order that a closing cancels shows as canceled by the shop, and that isn't mailed.
- A past sale is on its customer's page and under Orders, with the year of its pickup day. Both list the current orders first, then the past sales, and then the canceled orders, each oldest first. It isn't under Birds, or in Counter's lists and totals.

### Telling customers
- A customer is mailed when the shop confirms or releases their bird, cancels their order, or asks for more room. The mail names the order by its range, and writes a day as in "Thu, Mar 4". It's given up if it can't be sent for three days.
- Once the pickup day has passed, the mail for a confirmation or a release asks them to call. A release's does so whatever the reason, and no longer says that they keep their place, as their page does. It doesn't ask someone who has since collected another bird, or canceled the order themselves.
- A customer with no account, or a disabled one, isn't mailed. The butcher's tables mark them "phone only", and Confirm all says how many need a call.
- The butcher's tables mark a waiting order whose pickup day has passed, by the date on their device, and Confirm all counts those.
- An open page follows that date within a minute of its changing, with no reload. So an order form stops offering a day that has ended, and if that was chosen, asks for another.
