# Notes

## Open questions
- **Should a customer whose order a closing cancels still get a release's mail that was held up?** They do, since each release is explained by mail. It names the released bird, and says nothing of the cancellation. The alternative is to drop it, so that they get no mail at all.

## Rules that always hold
### Who may see and do what
- A **visitor** sees the shop's name, price, pickup days and directions, and can create an account.
- A **customer** reserves turkeys, and sees, changes and cancels only their own orders. They see a bird's tag, weight and price once it's confirmed for them. They never see a proposal, or anything about another customer.
- A **butcher** sees every order, and can take, change or cancel one for a customer. Only a butcher changes the shop's settings, enters birds, confirms or releases them, and marks them collected.
- An **owner** is a butcher who also gives out roles, and closes holidays.

### Orders
- An order stays in the book with the same customer, and a canceled one can't be brought back.
- An order that has a bird keeps its range.
- A range is stretched only if the butcher says that the customer agreed, and only as far as the bird that's being confirmed. It goes back if that bird is released.

### Matching
- Only waiting orders and unconfirmed birds are in the proposal. Each such order is proposed a bird or left over, and each such bird is proposed or spare.
- A proposed bird is always within its customer's range. Both ends count.
- No bird is proposed to two orders, and no order is proposed two birds.
- No other matching would fill more orders than the proposal does.
- Nobody is left over while a bird that suits them is proposed to someone who ordered later.

### Confirmed birds
- No bird goes to two people, and no order gets two birds.
- A confirmed bird is within its order's range, and that order isn't canceled.
- A bird's price is its weight times its order's price per pound when it was confirmed, to the nearest cent. Half a cent rounds up.
- After a release, an order never pays more per pound than it was promised. Its next bird has the lower of the shop's price and the released bird's, however the order is edited. Other orders pay the shop's price, also for the released bird.
- A confirmed bird keeps its customer, its weight and its price, whatever is delivered, edited or repriced later.
- The only way to lose a confirmed bird is for a butcher to release it, before it's collected, with a reason for the customer.

### Closing a holiday
- Only an owner closes a holiday, and nothing closes by itself. A closing is saved whole or not at all, and can't be undone.
- No closing takes a confirmed bird from its customer. One that isn't collected stays just as it is, and its tag stays taken.
- Every collected bird becomes a past sale, which keeps its customer, tag, weight and price for good. Its order can't be changed, and its collection can't be undone.
- A past sale's tag is free for a new bird. Nothing done to the one touches the other, even from a screen that's out of date.
- A closing cancels every waiting order whose pickup day has passed, and no other. The rest keep their places.

## Other rules that you'd notice
- Nobody can order until a butcher has set up the shop.
- An order is for one bird. A customer can have up to five waiting at once, and place up to 20 in 24 hours. The limits are for each account.
- Weights are in pounds and prices in US dollars, each to two decimal places. There's no tax and no deposit, and customers pay at the counter.
- An order's first bird has the shop's price per pound when it's confirmed. Until then the page gives an estimate, and a rise isn't mailed.
- Changing an order keeps its place in the queue. If there are too few birds, whoever ordered last goes without.
- Any butcher may edit a waiting order's range, with no tick for the customer's agreement.
- An order that's past its pickup day is still matched until a closing cancels it. So is a disabled account's.
- With online orders switched off, customers can still change or cancel the ones they have, and a butcher can still take one.
- An order that a butcher takes belongs to no account, so only butchers see it.
- A new pickup day has to be one of the shop's, and not have passed. The shop has no time zone, so the server counts a day as passed once it has ended everywhere. An order keeps its day if the shop's days change.
- A tag has up to 12 letters, digits and hyphens, and is saved in capitals. Weights run from 2 to 60 lb.
- A delivery is saved whole or not at all, and has up to 500 birds.
- The proposal gives each order the lightest bird that it can, and confirming part of it leaves the rest as it was.
- Once an order has a bird, its pickup day, name, phone and note can change, but not its range, and it can't be canceled.
- A butcher can confirm any spare bird for a waiting order, but not one that's proposed to someone else. If it's outside the range, that has to be stretched to reach it. If the bird is reweighed meanwhile, they're asked for the customer's agreement again.
- A confirmed bird can be collected on any day. Until its holiday is closed, a butcher can undo the mark, and the bird stays its customer's.
- Any butcher may release a bird. Releasing one that won't be collected cancels its order. Releasing one that's unfit removes it from the book. Otherwise both go back into the matching, and the order keeps its place.
- A release from before prices were saved with them promises nothing, so the shop's price applies.
- A customer is mailed when the shop confirms or releases their bird, or cancels their order. The mail names the order by its range, and tells how things stand when it's sent. If the pickup day has passed, it asks them to call. It's given up if it can't be sent for three days.
- Each release is explained by mail, even if the order has another bird or is canceled by then.
- A customer with no account, or a disabled one, isn't mailed. The butcher's tables mark them "phone only", and Confirm all says how many need a call.
- The butcher's tables mark a waiting order whose pickup day has passed, by the date on their device, and Confirm all counts those.
- Before a closing, the owner is shown the number and total price of the sales to be closed, and the numbers of orders to be canceled, of unconfirmed birds and of birds still to be collected. If any of those five is out of date when they go ahead, nothing is closed.
- A closing removes all the unconfirmed birds if the owner ticks a box, which starts unticked, and otherwise none. The shop's settings and people stay.
- An order that a closing cancels shows as canceled by the shop, and that isn't mailed.
- A past sale is on its customer's page, below their current orders, and under Orders. It isn't under Birds, or in Counter's lists and totals.
