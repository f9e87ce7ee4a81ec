# Fiber Down the Gravel Road

This is a telephone cooperative's signup book. It shows how far down each rural road the households that have signed up can justify laying fiber.

A manager enters the roads, their farms and the *rate*, which is the number of signups that each mile needs. Canvassers record what each household says. The app draws each road's *reach*, which is the farthest signed farm where the signups up to it meet the rate over the whole distance. It puts a *star* on each undecided farm whose one yes would carry the line farther, and names the neighbors who would benefit. The manager then approves each new *stretch* of cable, and that approval *stands* until it's withdrawn.

## Starting it
You need Stet, and Node 22.15 or later. Run this in the project's folder:

    ADMIN_EMAIL=you@example.com ADMIN_PASSWORD='a long password' stet run --watch

When it's ready, open http://127.0.0.1:8081, and sign in with that address and password. You're the manager, and the book is saved in the folder data/.

Nobody can join by themselves, so invite your canvassers under People. On your own machine, `stet run` prints each invitation's link in place of mailing it.

## From a yes to an approved stretch
This example starts with an empty book.

1. Choose "Try it with sample roads", and open Prairie Creek Road. It reaches mile 1.30. Under "One yes away", Schroeder and Lindqvist are each starred with +2.05 mi. That's 1.30 miles on this road, and 0.75 on Schoolhouse Lane, which branches off it.
2. Choose Schroeder, then "Yes, signed up", and then "Save answer". A canvasser can do this step too, and finds the best doors to knock on under Doors.
3. "Ready to approve" now offers mile 0.00 to 2.60, and says why: "At 3 signups a mile, reaching mile 2.60 takes 8 signups, and it has 8."
4. Choose "Review and approve", read the eight signups, and choose "Approve". If one of them changes while you're reading, the review says so, and you have to look at the latest before you can approve.
5. Go back to Roads, which shows a reach of 5.25 mi in all, with 2.60 mi approved. The approved cable now passes Schoolhouse Lane's corner, so that road offers mile 0.00 to 0.75.

Each approval is kept under Approvals, where a manager can withdraw it. To enter a real road, choose "Add a road". Then add its farms one at a time, or choose "Paste a list of farms" in its menu.

## Side roads
A road starts at the existing line, or at a *corner* on another road, which is its *feeder*. To enter a side road, tick "It branches off another road" in its form, and measure its farms from the corner. It *waits* until its feeder's line gets to the corner, and can't be approved until the feeder is approved that far. Its review warns if a road on the way has since fallen short of its corner.

## Shifting a road's distances
If a whole road was measured from the wrong spot, choose "Shift distances" in its menu. That adds or subtracts the same miles for all of its farms, and for the corners on it. The road's own corner stays, and so do the farms on its side roads.

Approvals never move, so a road can't be shifted while one of its approvals stands. Withdraw them first, starting with any on its side roads.

## Names that count as one
No two roads share a name, and nor do two farms at the same mile of one road. In comparing names:
- Capitals, invisible characters and spaces don't count, so "Al Bert" is "Albert".
- All that Unicode calls quotation marks are one kind, single or double. So are apostrophes, and the acute and grave accents when they stand alone.
- All that it calls dashes are one kind, with the minus sign.

## Known limits
- Each road keeps its own rate, and a signup counts only on its own road. A crowded side road doesn't help to pay for its feeder, and the feeder's spare signups don't help the side road. So enter a road that merely turns as one road, measured round the bend.
- A reach never ends at a bare corner. A feeder needs a signed farm at the corner or past it, however many signups it has to spare.
- Nothing more is guessed about names. "Berg Cole" and "Berg-Cole" are two names, as are "Pena" and "Peña", or "Al & Jo" and "Al and Jo". A household that goes in under two such names, or at two distances, counts twice in every figure.
- Only some slipped commas in a typed list of farms are caught. `Hansen, 1,25` and `Berg, 2, 12 Elm Rd, Ames` are refused, but `Berg, 2, 12 Elm Rd, Ames 50010` goes in with the phone number "Ames 50010".
- "Edit farm" can move one household into or out of what's approved. That's allowed, since a manager must be able to correct one distance without withdrawing anything.
- Approvals lists a renamed road by its old name, and a side road's approval doesn't show its corner.
- A manager isn't told if an invitation was never delivered.
- A road that's removed and entered again lists none of the old one's withdrawals.
- A shift that was made and undone can be made again from an old form.
- Withdrawing in order to shift can lose an approval, if a household has backed out since.

## What's proved, and what's only tested
To check all of it, run `stet prove --thorough` and then `stet test --thorough --scripts`. The tests that measure the page need Chromium.

These things are **proved:**
- The reach of a road that isn't waiting is the one described above, and is never more cable than its signups justify. A side road waits exactly when its feeder's line falls short of the corner.
- On a road that isn't waiting, a farm is starred exactly when it's undecided and its one yes would carry the line farther. Each star's miles and neighbors are what its yes would add over all roads. The warning that signups fall short names just the farms whose yes would end it.
- "N signups short" is the fewest yeses on the household's own road, plus the fewest on each feeder that would get the line to the corner.
- An approval is accepted exactly when a manager sends the current stretch, having seen each withdrawal on that road that shares some length or a household with it. The roads that its review warns of are just those on the way that are short of their corner.
- In a new book, and after every change to it, approved stretches run end to end from the existing line, with no gap and no mile approved twice. The proofs about shifts, and about a star's side roads, rely on that. An approval is never removed or rewritten, except to mark it as withdrawn.
- A shift moves all of a road's farms and corners by the amount asked for, or moves none, and changes nothing else. It never moves a household into or out of what's approved.
- An answer changes only by a recorded visit, and a visit is accepted only if the answer is still the one that the canvasser saw.
- Only a manager changes a road, a farm's details or a person's name, or approves or withdraws a stretch. Each visit, approval and withdrawal says who made it, and when.

The proofs trust Stet's store, its clock and its sign-in, and say nothing of a call that panics, which saves nothing. What someone "saw" is whatever their page sends, and a new call that records answers or approves would need its own claim about that. An accepted call still has to pass the checks on saving, and reach the disk.

Some rules are **checked on every save,** but not proved. No farm or road is entered twice, no farm outlasts its road, every corner is on a road, no road feeds itself, and each invitation's known sender is an enabled manager. Approvals that an earlier release saved are checked for gaps when this one first starts.

These things are **only tested:**
- Tests try every call, an open screen and the page's HTML, to see that strangers and people who have left get nothing. They also cover invitations, roles and disabling an account.
- Tests cover adding, editing and removing roads and farms, reading a pasted list, and telling whether two names are the same.
- Tests cover noticing that a feeder is approved far enough, or that a road has anything to shift, and which roads or farm a refusal names.
- A slow model checks the order of the stars, and that on a waiting road a household is 1 signup short exactly when it's a star's neighbor.
- Everything on the page is only tested, including copying the proved figures into its lists, sending back what it showed, and naming each visit that wasn't saved.
- Tests also cover races, lost replies, crashes, roads of 500 farms, and 500 roads in a row.

## Reading the code
NOTES.md has the rules, and AGENTS.md says how to work here. After changing a saved type, run `stet accept`.

- share/ has the arithmetic. Start with reach.stet and outlook.stet for one road, and then corners.stet and network.stet for roads that corners join.
- src/ is the server. book.stet has the saved rows, state.stet has their tables, state/rule_list.stet lists the rules that every change has to pass, and access.stet says who may do what. The tests' shared roads and helpers are in src/helpers/.
- site/ is the page, which starts in site/src/app.stet.

## Stet's parts
The page uses the starter's look, data_table, zoomable, dialog, menus, toasts, icons and avatar. There's no part for charts, so the roads are drawn by hand. It leaves out tooltips, since a farm's details have to work by touch and are in its sheet; tabs and panes, since the drawing and its lists are read together on one page; shortcuts, since the tables have their own search; and combobox, since its field is for an optional text, and a corner has to have a feeder. That's picked from a plain list of the roads, in order of name.

## Putting it online
Stet's pages are experimental.

Run `stet release --verify --target x86_64-linux-gnu`, and ship everything in out/, where the server is out/main. For a hosting service, `stet deploy docker` then adds a Dockerfile and out/backup. That takes a full copy of Stet, and the one that this was written with lacks those two tools, so neither has been tried.

Give the server these settings:
- HOST=0.0.0.0 serves other machines, and PORT is 8080 by default. HOSTS lists the names that people call it by, separated by commas, such as fiber.example.com or a router's nas.lan or nas.fritz.box. The server refuses any other, apart from an address or a local name such as localhost.
- STET_BEHIND_PROXY=https says that a proxy in front of it handles TLS. With no proxy, as on a local network, set it to `none`. Passwords and cookies then travel unencrypted.
- DATA is the folder that it saves in, which has to be on a disk that lasts. After the first start, set DATA_THERE=1, so that it won't start empty if that disk is missing. Back it up with `out/backup --from FOLDER --to NEW_FOLDER`, and never with cp.
- ADMIN_EMAIL and ADMIN_PASSWORD add a manager. Use an address that's yours, since its mail can reset the password. Each new address adds another, which is the way back in if no manager can sign in. Each starts out called "Manager", which can be changed under People. Any manager can demote or disable the others, which ends the invitations that they sent.
- SMTP is the mail relay's HOST:PORT, and SMTP_LOGIN is user:password@HOST if it needs a login. MAIL_FROM is the sender's address, and SITE_URL is where a mail's links lead.

Back up before the first release that has side roads. It opens an older book as it is, with every road starting at the existing line, but an older release refuses what this one saves. The same goes for the first release that saves who sent each invitation. It doesn't know who sent the earlier ones, so look through those under People when a manager leaves.
