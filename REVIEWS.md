# Reviews

## 2027-01-08, after "Shift distances"
One bug was found, in telling whether two names are the same. None was found in the reach, the stars, approvals or shifts.

### Bug: a household goes in twice if a space in its name is left out, and then counts twice
- **Input.** Ash Road needs 1 signup a mile. Its only farm, "Van Wyk" at mile 2.00, has signed. The manager adds "VanWyk" at mile 2.00.
- **The right answer** is a refusal, since that farm is already in the book. NOTES.md says that no farm is in the book twice, and that two names are the same if they differ only in spacing, or in the kind of quotation mark or dash.
- **What it did.** It took the farm without a word, and starred it: "A yes carries the line to mile 2.00, and brings fiber to Van Wyk." Once that yes was recorded, mile 0 to 2.00 was approved, though one household justifies only one mile.
- **These pairs also go in as two:** `De Boer` and `DeBoer` in one pasted list, `Berg-Cole` and `Berg - Cole`, `J. R. Ott` and `J.R. Ott`, `Al & Jo` and `Al&Jo`, `Al "Bud" Ames` and `Al 'Bud' Ames`, and the roads `Oak Road` and `OakRoad`.
- src/look_alikes.tests expects "Al Bert" and "Albert" to be two names, so that test and NOTES.md disagree.

### For the owner to decide
README.md or NOTES.md names each of these gaps. Each was tried, and could hurt someone.
1. **A shift can bring a household whose stretch was withdrawn into what's approved.** A road needs 1 a mile, and Ott (1.50), Pratt (2.00) and Quinn (2.50) have signed. Mile 0 to 2.00 is approved, and 2.00 to 2.50 was withdrawn for "No easement to Quinn". After subtracting 0.50, Quinn reads "Approved to build", and the road's page has no warning and no word of the withdrawal. Should approvals and withdrawals move with a shift, or should the form name who would move in or out?
2. **A shift can take a household out of what's approved, with no warning afterward.** At 0.5 a mile, Ott (1.00) and Pratt (2.00) have signed, and mile 0 to 2.00 is approved. After adding 0.50, Pratt reads "Within reach", though the approval still lists Pratt. Approving the rest counts Pratt in both rows of "Households" under Approvals.
3. **An approved side road stops its feeder's shift, and the way round can lose an approval.** In the ticket's book, Pratt signs and both roads are approved. Subtracting 0.50 on Oak Road is refused until Mill Lane's approval is withdrawn. If Berg has backed out meanwhile, Mill Lane can then be approved only to mile 0.50, where mile 1.00 had stood.
4. **A correction that was made and undone can be made again from an old form.** One manager has the form open to subtract 0.25. Another subtracts 0.25, and then adds it back. The first form's warning goes away by itself, and Save is accepted. The ticket refuses a shift if anything has moved since the form showed it, while NOTES.md allows this one.
5. **Some slipped commas still move a farm or garble its phone number.** `Hansen, 1,25 mi` goes in at mile 1.00 with the address "25 mi", and is starred at 1 a mile. `Berg, 2, 12 Elm Rd, Apt 2` gets the phone number "Apt 2". Curly quotes, which a phone may type, don't hold an address together: `Berg, 2, “12 Elm Rd, Ames 50010”` gets the phone number `Ames 50010”`. Should a list be shown for checking before it's added?

### What was tried
- **The built server against a separate model** that tries every choice of yeses, on 60 random books of up to four roads. Reaches, waits, stars, neighbors, signups short, and which shifts, corners, approvals and withdrawals were accepted all agreed.
- **Callers:** a stranger, a canvasser, a manager who's demoted with a form open, 16 copies of one shift at once, two managers demoting each other at once, and repeated invitations.
- **Restarts:** eight kills while a road of 500 farms and 20 corners was being shifted, and none left it half moved or lost a shift. A book with look-alike farms, saved by the release at af480c7, opened and could be shifted.
- **The page in Chromium,** wide and at a phone's size: odd numbers and lists, a triple click, reload, Back, and the shift, edit, review and removal forms while someone else changed the road. Scenes cut the network during a shift and a visit.
- **Size:** a road of 500 farms with long names, and 300 joined roads of 25 farms. Each screen opened within two seconds.
- **Three slips, planted in a scratch copy,** left all 125 claims proved: refusing to shift a road that has farms but no corners, offering nothing on a side road whose feeder is approved exactly to the corner, and saving "Thinking it over" as "Not asked yet". The committed program gets all three right.

Real mail, a proxy, backups and browsers other than Chromium weren't tried.

## 2027-01-08, a second look at the same code
This went where the review above didn't: a canvasser's phone with a poor signal, accounts, mail, the tables, and the record of approvals. One small bug was found. The bug in names is still open, and it also lets in `O'Neil` with `O´Neil`, and a hyphen with a minus sign (U+2212).

### Bug: a refusal of one household's answer is shown as if it were about the next household
- **Input.** In the ticket's book, a canvasser opens Pratt on a phone and loses the signal. They choose "Yes, signed up", press "Save answer", and close the sheet while it's waiting. The manager records "Thinking it over" for Pratt. Ten seconds after the press the signal comes back, and the canvasser opens Quinn.
- **The right answer** is to refuse Pratt's yes, and to say that it was Pratt's, as the notice of a saved visit does. The canvasser has to know which answer to enter again.
- **What it did.** Quinn's sheet said "Someone else has just recorded an answer for this household. Check it, and save yours again if it's newer.", just below "Nobody has called on this household yet." Pratt's yes wasn't saved, and nothing named Pratt. Doing as it says would sign up Quinn.
- **With no second person,** and no signal for 40 seconds, Pratt's yes isn't saved either. Quinn's sheet then says only "The server can't be reached. Please try again.", though the signal is back.

### For the owner to decide
Each was tried, and could hurt someone. NOTES.md allows the first two, and doesn't settle the rest.
1. **A side road is approved with no word that its feeder has fallen short.** In the ticket's book, Pratt signs, Oak Road is approved to mile 2.00, and Pratt backs out. Neither Mill Lane's page nor its review warns of that. Once Mill Lane is approved, Oak Road's approval can't be withdrawn until Mill Lane's is. Should the review say so?
2. **Entering a road again hides its withdrawals from the review.** Ash Road's approval is withdrawn for "No easement". The road is removed, and entered again with the same name, farm and yes. Its review offers the same mile, with no word of the easement.
3. **A renamed road's approvals can't be found by its new name.** Mill Lane is approved, and renamed 240th Street. Withdrawing Oak Road's approval is refused with "This stretch feeds what's approved on 240th Street. Withdraw that first." But Approvals lists only "Mill Lane", and a search for "240th" finds nothing. Neither the road's page nor the approval's links to the other.
4. **A side road's approval doesn't say where its mile 0 is.** The review names the corner, but the approval's page, which is the one to print for the crew, says only "Mill Lane" and "Mile 0.00 to 1.00".
5. **A disabled manager's invitations still work.** Cy invites a second address as a manager, and is then disabled. The link still sets a password, and that account is a manager. People lists the invitation, but not who sent it. Should disabling someone end their invitations, or point them out?
6. **A manager isn't told that an invitation was never delivered.** The relay refused one address with 550, and another for not being ASCII. Both invitations succeeded, and only the server's log said that the mail was given up on.

### What was tried
All of it was on the built server, with the page in Chromium.
- **A poor signal:** a visit saved offline, followed by closing the sheet, the next door, a reload or a closed tab. A visit was never saved twice or on the wrong farm, and none was lost without some notice.
- **Forms:** Cancel, Escape, and Back to another road with a form or a removal open. A road or a farm edited during a shift, a chosen feeder removed meanwhile, and 14 odd lists with quotes, ditto marks and line breaks.
- **Accounts:** links that were replaced or belonged to someone disabled, a changed password, ADMIN_EMAIL set to each kind of existing account, a session that ends with a sheet open, Back after signing out, and an unsent note on a shared browser.
- **Screens:** sorting, searching and filtering tables, markup in names, a far time zone, long names on a phone and in print, and nine tabs following one road. With 40 roads, 4,000 farms and 16,000 visits, the roads, the doors and one road each opened within three seconds at a quarter of the processor's speed.
- **Running it:** mail through a local SMTP relay, including one that was down across a kill, and a proxy's headers with a wrong host or origin. With a data file that was cut short, emptied or altered, or a missing folder under DATA_THERE, the server refused to start.

Backups weren't tried, since this copy of Stet lacks the tool that `stet deploy docker` needs. Nor were a relay with TLS or a login, a real proxy, a clock that's set back, or other browsers.
