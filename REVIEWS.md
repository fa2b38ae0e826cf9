# Reviews

## 2027-01-08, of 5bf150b
Two bugs, one in the order form and one in a mail. None was found in the matching, the prices or who may see what.

### Bugs
**1. Moving one end of the slider overwrites the weight that was typed for the other.**
- Input: in a new order, which starts at 12–16 lb, type 20 as Lightest. Move the slider's right thumb to 24, fill in the rest, and press Reserve. Then an 8 lb and a 22 lb bird arrive.
- Right: the order is for 20–24 lb, and is proposed the 22 lb bird. She gave 20 as the lightest that she'd accept (SPEC.md), and never touched that end again.
- Seen: Lightest turns into 6.00 as the right thumb moves. The form shows that, but gives no warning. The order is saved as 6–24 lb, and is proposed the 8 lb bird. With a mouse in Chromium, dragged to 21, it was saved as 6–21 lb, and Confirm all sold her the 8 lb bird.
- It's the same in Change and in Take an order, and the other way round. Typing 10 as Heaviest and moving the left thumb to 8 gives 8–16 lb, and not 8–10.

**2. A release after the pickup day doesn't ask the customer to call.**
- Input: Al's bird A1 is confirmed for March 4. On March 6, a butcher releases it as unfit, or as a mistake.
- Right: the mail asks him to call. NOTES.md says of the mails for confirming, releasing and canceling, "If the pickup day has passed, it asks them to call", and a confirmation on that day does.
- Seen: "We're sorry, but bird A1 wasn't fit to sell. You keep your place in the queue.", with nothing of the day or of calling. The next closing then cancels his order with no mail, so the last that he's sent is that he keeps his place.

### For the owner to decide
Each of these was tried. They follow NOTES.md or the ticket, but could hurt someone.
- **Swap starts on a bird in the extra room, and doesn't say so.** Ed went from 14–16 to 13–16 lb, and is proposed G (15 lb). Swap says "Asked for 13–16 lb" and has F (13.50 lb) chosen, as "in range", though H (15.50 lb) is spare. Should it show his first range?
- **Any other range ends a first range, without a word.** Ed raises only his heaviest to 17 lb, and is proposed F again while G is spare.
- **A first range gives way to the queue** (the first open question in NOTES.md). With F and G, Jo at 15–15 lb and then Ky at 13–14 lb, Ed stays on F and Ky is left over.
- **The price in a question isn't a promise.** Al said yes to "up to $72.25" at today's price. The shop went to $6 a pound, and his bird was confirmed at $102.00.
- **A butcher's edit needs no agreement, and isn't mailed.** Al's 12–16 lb was edited to 12–30, and he was confirmed a 28 lb bird at $119.00. His page shows 12–30 lb as what he asked for.
- **A collected bird can go back on sale.** After Undo and a release, it was proposed to the next customer.
- **An order that's past its day keeps its turn until a closing.** One for March 4 was proposed the only bird on March 6, ahead of one for March 20.
- **A closing can remove a bird that the owner hasn't seen.** One unconfirmed bird was removed and a new one entered after the figures were shown. They still matched, so the closing removed the new one.

### What was tried
- **The built server against a separate model,** over about 3,100 random books and 78,000 proposals with many ties: who is filled, who gets their first range, the lightest bird, whom to ask and both totals, confirming a part, and picking a spare. They always agreed.
- **Three books of 2,000 orders and birds,** with equal and overlapping ranges, and 500 and then 2,000 yeses. The proposal, the list to ask and Confirm all each took the server under 0.2 s.
- **Callers:** a visitor, another customer, a butcher acting on an owner, a demoted butcher, repeated calls, eight answers at once, and six Confirm alls at once.
- **Failures:** five kills during writes lost no order that had been acknowledged. Mail that a relay put off arrived after a restart, and was true by then.
- **Odd input:** weights at and past the limits, the years 0 and 9999, control characters in names and mail, and odd pasted lines.
- **The page:** dialogs and edits left open while the order changed, double clicks, sorting and searching, German and Arabic, far time zones, and phones down to 280 pixels.
- **Slips planted in a copy,** which all passed `stet prove`: a release from an old screen taking the order's newer bird, the wrong range in the rows of the list to ask, and no owner's check on changing a role. The committed code has none of them, and README.md now says that these aren't proved.
- Not tried: damaged data files, upgrades from an earlier release, and browsers other than Chromium.
