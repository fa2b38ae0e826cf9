# Reviews

## 2027-01-08, of 5bf150b
Two bugs, one in the order form and one in a mail. None was found in the matching, the prices or who may see what.

### Bugs
**1. Moving one end of the slider overwrites the weight that was typed for the other.**
- Input: in a new order, which starts at 12–16 lb, type 20 as Lightest. Move the slider's right thumb to 24, fill in the rest, and press Reserve. Then an 8 lb and a 22 lb bird arrive.
- Right: the order is for 20–24 lb, and is proposed the 22 lb bird. She gave 20 as the lightest that she'd accept (SPEC.md), and never touched that end again.
- Seen: Lightest turns into 6.00 as the right thumb moves. The form shows that, but gives no warning. The order is saved as 6–24 lb, and is proposed the 8 lb bird. With a mouse in Chromium, dragged to 21, it was saved as 6–21 lb, and Confirm all sold her the 8 lb bird.
- It's the same in Change and in Take an order, and the other way round. Typing 10 as Heaviest and moving the left thumb to 8 gives 8–16 lb, and not 8–10.

**2. A release after the pickup day doesn't ask the customer to call.**
- Input: Al's bird A1 is confirmed for March 4. On March 6, a butcher releases it as unfit, or as a mistake.
- Right: the mail asks him to call. NOTES.md says of the mails for confirming, releasing and canceling, "If the pickup day has passed, it asks them to call", and a confirmation on that day does.
- Seen: "We're sorry, but bird A1 wasn't fit to sell. You keep your place in the queue.", with nothing of the day or of calling. The next closing then cancels his order with no mail, so the last that he's sent is that he keeps his place.

### For the owner to decide
Each of these was tried. They follow NOTES.md or the ticket, but could hurt someone.
- **Swap starts on a bird in the extra room, and doesn't say so.** Ed went from 14–16 to 13–16 lb, and is proposed G (15 lb). Swap says "Asked for 13–16 lb" and has F (13.50 lb) chosen, as "in range", though H (15.50 lb) is spare. Should it show his first range?
- **Any other range ends a first range, without a word.** Ed raises only his heaviest to 17 lb, and is proposed F again while G is spare.
- **A first range gives way to the queue** (the first open question in NOTES.md). With F and G, Jo at 15–15 lb and then Ky at 13–14 lb, Ed stays on F and Ky is left over.
- **The price in a question isn't a promise.** Al said yes to "up to $72.25" at today's price. The shop went to $6 a pound, and his bird was confirmed at $102.00.
- **A butcher's edit needs no agreement, and isn't mailed.** Al's 12–16 lb was edited to 12–30, and he was confirmed a 28 lb bird at $119.00. His page shows 12–30 lb as what he asked for.
- **A collected bird can go back on sale.** After Undo and a release, it was proposed to the next customer.
- **An order that's past its day keeps its turn until a closing.** One for March 4 was proposed the only bird on March 6, ahead of one for March 20.
- **A closing can remove a bird that the owner hasn't seen.** One unconfirmed bird was removed and a new one entered after the figures were shown. They still matched, so the closing removed the new one.

### What was tried
- **The built server against a separate model,** over about 3,100 random books and 78,000 proposals with many ties: who is filled, who gets their first range, the lightest bird, whom to ask and both totals, confirming a part, and picking a spare. They always agreed.
- **Three books of 2,000 orders and birds,** with equal and overlapping ranges, and 500 and then 2,000 yeses. The proposal, the list to ask and Confirm all each took the server under 0.2 s.
- **Callers:** a visitor, another customer, a butcher acting on an owner, a demoted butcher, repeated calls, eight answers at once, and six Confirm alls at once.
- **Failures:** five kills during writes lost no order that had been acknowledged. Mail that a relay put off arrived after a restart, and was true by then.
- **Odd input:** weights at and past the limits, the years 0 and 9999, control characters in names and mail, and odd pasted lines.
- **The page:** dialogs and edits left open while the order changed, double clicks, sorting and searching, German and Arabic, far time zones, and phones down to 280 pixels.
- **Slips planted in a copy,** which all passed `stet prove`: a release from an old screen taking the order's newer bird, the wrong range in the rows of the list to ask, and no owner's check on changing a role. The committed code has none of them, and README.md now says that these aren't proved.
- Not tried: damaged data files, upgrades from an earlier release, and browsers other than Chromium.

## 2027-01-08, a second review, of 9128354
This looked where the first didn't, and found three more bugs, all small: two in the mail, and one in the butcher's tables. None was found in the saved orders and birds, or in accounts. The code hasn't changed, so the first review's two are still open.

### Bugs
**1. With a slow mail relay, a customer is told that a released bird is theirs.**
- Input: the relay takes 20 seconds to greet one connection, and is quick after that. Confirm bird A for Al, and release it as unfit 5 seconds later.
- Right: he gets only the release's mail, as he does if the relay is down. NOTES.md says that a mail "tells how things stand when it's sent", and README.md that it's true then, "even if it was held up".
- Seen: he first gets "bird A wasn't fit to sell". Some 15 seconds after the release, the server hands the relay "Your turkey is confirmed": "Your turkey is tagged A… Please pay when you collect it". So his newest mail sends him to collect a bird that has left the book. His order is rightly waiting.
- A question does the same. One was handed to the relay 15 seconds after a butcher had recorded a no, though NOTES.md says that one which has ended isn't mailed.

**2. A table that's left open overnight doesn't mark an order whose day has passed.**
- Input: Ann's waiting order is for March 4. A butcher opens Matching and Orders at 17:00 that day, and leaves them open. At 13:00 on March 5, another order comes in, and both tables show it.
- Right: Ann's row says "Was due Thu, Mar 4". NOTES.md says that the tables mark such an order "by the date on their device, and Confirm all counts those".
- Seen, in a scene: neither table marks her, so nothing warns a butcher who presses her Confirm. Confirm all says "The pickup day has passed for 1 of them", with no row to say which. A newly opened tab marks her.

**3. Upgrading from the first release drops a release's mail that's still waiting.**
- Input: on a build of bc6905c, confirm bird B for Bo, who is mailed. While the relay answers "451", release B as unfit. Stop the server, let the relay recover, and start today's build on the same data.
- Right: he's mailed that B wasn't fit to sell. NOTES.md says "Each release is explained by mail", and restarting the old build does send it.
- Seen: he's sent nothing, and the log says that the queue has recovered. His last mail says that B is his, though his page is right. This doesn't happen from e21b1e1, so it only matters to a shop that hasn't upgraded that far.

### For the owner to decide
Each of these was tried. They follow NOTES.md, or it doesn't say, but they could hurt someone.
- **Moving the shop's days leaves orders on a day with no pickup.** The days moved from January 8–15 to 20–22. Al's bird was then confirmed, and he was mailed to collect it on January 15. Orders doesn't mark him. When a butcher moved him to January 21, that wasn't mailed.
- **A mistyped price can't be put right.** A 14 lb bird was confirmed at $0.42 a pound, for $4.25. After the price was corrected and the bird released as a mistake, it still cost $5.88. Only a new order would end that, at the back of the queue.
- **Disabling an account doesn't free its birds.** One mailbox joined as z+0@, z+1@ and z+2@, and placed 15 orders. With all three disabled, they were still proposed all 15 birds, and a later customer was left over. Each order has to be canceled by hand.
- **The butcher isn't told when a mail fails.** One that the relay refuses as "no such user" is given up at once, which only the log says. With no mail settings, or no SITE_URL, the server starts, confirms birds and mails nobody. Confirm all promises that each customer will be told.
- **Closing right after the last day misses that day's orders.** At 11:00 UTC on March 5, Orders marked one for March 4 "Was due", but a closing would have canceled none. Such an order stays at the head of the next holiday's queue.
- **Counter finds a phone number only as it's punctuated.** "(555) 010-0012" is found by "555 010 0012", but not by "555-010-0012" or "5550100012".
- **An unfinished copy of the data can start as an older book.** After a kill, the journal was cut in half. The server started with 11 of 20 orders and no birds, even with DATA_THERE=1, and said so only in its log. That's Stet's store, and README.md already warns against cp.

### What was tried
- **Upgrades** from bc6905c, e21b1e1 and 89ba9cf, with sales, releases, a stretched range and open tabs. Every order came through, and an old tab is told to reload. Mail that the first two had left waiting was sent, but for bug 3. Going back either kept the data or refused to start.
- **Data files:** each one removed, emptied, cut short or with a bit flipped, after a kill and after a clean stop. Apart from the case above, the book was whole or the server refused to start. Also two servers on one folder, a linked folder, a folder moved while in use, and a stop during 800 writes.
- **Mail:** ten full, unknown or hanging mailboxes among twenty good ones, which held those up for a minute at most. Seven refusals for a quota or a limit were each tried again, and arrived.
- **Accounts:** two owners demoting each other at once, 60 times, a butcher acting on an invitation, joining with a taken address, used and disabled links, and restarts with another ADMIN_EMAIL. Also calls from another site's page, Back after signing out, and 16 orders at once against the limit of five.
- **The page in Chromium, with 2,000 orders and birds and 500 yeses.** Matching, Orders, Birds and Counter each opened within 0.4 s. Sending 1,084 questions and Confirm all each took under 0.6 s.
- **Typing:** birds entered without a pause on a line with up to 2 s of delay, odd numbers and pasted lists, markup in names, and an open editor across a stretch, a release and a yes.
- Not tried: `stet release`, Docker and out/backup, a relay with TLS or a login, a full disk, and browsers other than Chromium.
