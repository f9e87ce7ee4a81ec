# Fiber Down the Gravel Road

A telephone cooperative's signup book. The manager enters roads, farms and the signups that each mile needs, and canvassers record what each household says. The app draws how far the fiber can reach today, and stars the undecided farms whose one yes would carry it farther, with the neighbors who would benefit. The manager then approves each stretch.

## Side roads
A road starts at the existing line, or at a corner on another road, its feeder. Tick "It branches off another road" in the road's form, and measure its farms from the corner. A side road waits until its feeder's line gets to the corner, and can't be approved until the feeder is approved that far. Its review warns if a road on the way has since fallen short of its corner. A star counts the side roads that its yes would open.

There are two limits:
- **Each road keeps its own rate, and a signup counts only on its own road.** A crowded side road doesn't help to pay for its feeder, and the feeder's spare signups don't help the side road.
- **A reach never ends at a bare corner.** It ends at a signed farm, so the feeder needs one at the corner or past it, however many signups it has to spare.

So enter a road that merely turns as one road, with its distances measured round the bend.

## Shifting a road's distances
If a whole road was measured from the wrong spot, choose "Shift distances" in its menu. That adds or subtracts the same miles for all of its farms, and for the corners on it. The road's own corner stays, and so do the farms on its side roads.

Approvals never move, so a road can't be shifted while one of its approvals stands. Withdraw them first, starting with any on its side roads.

## Names that count as one
No two roads share a name, and nor do two farms at the same mile of one road. In comparing names:
- Capitals, invisible characters and spaces don't count, so "Al Bert" is "Albert".
- All that Unicode calls quotation marks are one kind, single or double. So are apostrophes, and the acute and grave accents when they stand alone.
- All that it calls dashes are one kind, with the minus sign.

**Nothing more is guessed.** "Berg Cole" and "Berg-Cole" are two names, as are "Pena" and "Peña", or "Al & Jo" and "Al and Jo". A household that goes in under two such names, or at two distances, counts twice in every figure.

## Known limits
- "Edit farm" can move one household into or out of what's approved. That's allowed, since a manager must be able to correct one distance without withdrawing anything.
- Approvals lists a renamed road by its old name, and a side road's approval doesn't show its corner.
- A manager isn't told if an invitation was never delivered.
- A road that's removed and entered again lists none of the old one's withdrawals.
- A shift that was made and undone can be made again from an old form.
- Withdrawing in order to shift can lose an approval, if a household has backed out since.

## Starting it
It's written in Stet, and its tests and `stet run --watch` need Node 22.15 or later. The tests that measure the drawing need Chromium too.

    ADMIN_EMAIL=you@example.com ADMIN_PASSWORD='a long password' stet run --watch

Open http://127.0.0.1:8081 and sign in with those, as the manager. An empty book offers sample roads. Nobody can join by themselves, so invite your canvassers under People. `stet run` prints the mail that it would send them.

A typed list of farms is refused if a line seems to have a comma in its distance, as `Hansen, 1,25` does, or has a phone number with no digit, as `Berg, 2, 12 Elm Rd, Ames` does. Other slipped commas aren't caught: `Berg, 2, 12 Elm Rd, Ames 50010` goes in with the phone number "Ames 50010".

To check it, run `stet prove --thorough` and `stet test --thorough --scripts`. After changing a saved type, run `stet accept`.

## Reading it
NOTES.md has the rules.

- share/ has the arithmetic: reach.stet and outlook.stet for one road, network.stet for roads that corners join, and then stretch.stet, withdrawals.stet and shift.stet. The lemmas behind the claims are in share/proofs/.
- src/ is the server. book.stet has the saved rows, state/rule_list.stet lists the rules that every change has to pass, and access.stet says who may do what.
- site/ is the page, which starts in site/src/app.stet.

## What's proved, and what's tested
A *starred* farm is one that the app highlights. An approval *stands* until it's withdrawn.

**Proved** of a road that isn't waiting, for any farms and rate:
- The reach is the farthest signed farm where the signups up to it meet the rate over the whole distance. It's never more cable than all the road's signups could justify.
- A farm is starred exactly when it's undecided, and its one yes would carry the line past both the reach and what's approved. Its star gives the mile that the reach would move to. Its neighbors on that road are just the signed farms that the line would newly get to.
- A signed household is "Approved to build" exactly when it's within what's approved, and "Within reach" exactly when it's beyond that but within the reach.
- A farm that hasn't signed is told how far its yes would carry the line if it's starred, and otherwise whether the line would pass it. One that said no is never starred.
- When a household is N signups short, yeses from the road's nearest N undecided farms would bring the line to it, and no smaller choice of undecided farms would. A signed household beyond the reach and what's approved gets "Too few undecided farms" exactly when no choice of them would.
- A household is 1 signup short exactly when it's a neighbor of a starred farm.
- When the signups fall short of what's approved, the warning names a farm exactly when it's undecided, and its yes alone would end the warning. It names them nearest first.
- The next stretch runs from the end of what's approved to the reach. It has the road's rate and corner, and its signups are exactly the signed farms up to its end. A change to the rate, the corner, or one of those farms' names, distances or answers makes it a different stretch.

**Proved** of roads that corners join, however many and however deep:
- A side road waits exactly when its feeder's reach and what's approved there both fall short of the corner. It then has no reach and no stars, and is told how far its own signups would carry it. Otherwise it has the reach and stars that it would have from the existing line.
- A star's miles are just what the line would grow by over all those roads. The roads that it opens are just those whose wait would end, once each, with the signed households that the line would newly get to. This relies on each approved side road having approved cable to its corner, which is proved below.
- On a waiting road, "N signups short" is a sum: the fewest yeses on that road that would get the line to the household, plus the fewest on each feeder that would get it to the corner. If one of those roads hasn't enough undecided farms, it's "Too few undecided farms".

**Proved** of the server's calls, for any saved book:
- A road's figures are worked out from the saved book. Each road that corners join it to counts once, with its own rate, corner and farms, and its farthest approval that stands.
- A side road has a stretch to approve only once its feeder is approved to the corner or past it. It then has one whenever its signups reach past what's approved, though noticing that the feeder is approved far enough is only tested.
- The roads that a side road's review warns of are just those on the way to it whose own signups reach short of the corner, each with its name, that reach and the corner's mile. Showing them is only tested.
- Approving is accepted exactly when the caller is a manager, the stretch that they saw is the current one, and they saw each withdrawn approval of that road that shares some length or a household with it. It saves that stretch, and touches no other approval.
- The withdrawals listed for a stretch are just those of its road that share some length or a household with it, latest first. A stretch's households are its signups past its start, as saved for the withdrawn one. Each has its saved miles, time and reason, and its manager's present name.
- Withdrawing is accepted exactly when the caller is a manager and it's the road's farthest approved stretch, unless an approved side road has its corner past that stretch's start.
- A shift is refused unless the caller is a manager, the road's farms and corners are just where they saw them, all would stay within 0.01 to 100 miles, and no approval of the road stands. Otherwise it's accepted if the road has anything to move. Telling whether it has is only tested. This too relies on each approved side road having approved cable to its corner.
- No shift moves a household, on any road, into or out of what's approved.
- The same shift can't be made twice in a row from what one form showed.
- A shift moves every farm and corner on the road by just the amount asked for, and changes nothing else in the book: no name, address, phone, answer, visit or approval, and no other distance. One that's refused changes nothing.
- A visit is accepted exactly when the household's answer is still the very one that the canvasser saw. It's saved with its note, and changes no other household's answer. A yes is saved as a yes and a no as a no, "Thinking it over" leaves the household undecided, and "Nobody home" leaves its answer as it was.

**Proved** for every change that the server can make, including by calls that are added later:
- Only a manager changes roads, corners, rates or a farm's details, or approves or withdraws a stretch.
- Only a manager changes or removes a person's name.
- An answer changes only by a new visit that gave it, and hearing the same answer again doesn't count as a change. A visit says who recorded it and when, and stays as it is for as long as its farm does.
- An approval is for just the stretch that the book justifies when it's made. A later edit of one farm's distance can move it into or out of those miles.
- A road's approved stretches run end to end from mile 0, with no gap and no mile approved twice. Every approved road is joined to the existing line by approved cable. Both are true of a new book, and no change breaks them.
- A road isn't removed, and keeps its corner, while an approval of it stands.
- An approval or a withdrawal names the manager who made it, and has the time that it was made. An approval is never removed or rewritten, except to mark it as withdrawn, once.

**Where the proofs stop.** They trust Stet's store, its clock, and its sign-in to say who is calling and in which role. They say nothing of a call that panics, which saves nothing. A call that's accepted still has to pass the checks on saving, and reach the disk. What someone "saw" is whatever their page sends, and a new call that records answers or approves would need its own claim about that.

**Checked by the compiler:** only src/account.stet and src/reset.stet can have calls that are open to strangers, and src/main.stet serves them the page. Phone numbers, addresses and notes are opened only by the rules and by one function, which needs a signed-in user. No change may skip the proofs.

**Checked on every save,** but not proved: no farm is entered twice with the same name at the same mile, no farm outlasts its road, a farm's contact and visits go with it, no road takes another's name, every corner is on a road that's in the book, no road feeds itself, only a manager enters a name for someone else, and the saved sender of each unaccepted invitation is an enabled manager. Approvals that an earlier release saved are checked to run end to end, and to have cable to their corners, when this one first starts.

**Only tested:**
- That strangers and people who have left see nothing. Stet's sign-in has to turn them away, and the four calls that are open to them have to give nothing away. The tests try every call, a screen that's left open, and the page's HTML.
- Invitations, including saving who sent each and ending its link, roles and disabling an account, and that earlier visits and approvals show a changed name.
- That adding, editing or removing a road or a farm does what was asked, and that an edit or a removal from an out-of-date screen is refused.
- Reading a pasted list of farms, catching its slipped commas, and telling whether two names are the same.
- That on a waiting road, a household is 1 signup short exactly when it's a neighbor of a starred farm, and that stars are in order of their miles. share/network.tests compares those, and the rest of what corners do, with a slow model that tries every choice of yeses.
- Which roads or farm a refusal names, and a feeder's list of its corners.
- Copying the proved figures into the list of roads, and into the tables of households and doors.
- Everything on the page, including that it sends back the stretch, the withdrawals, the distances or the answer that it showed, and that it names each visit that wasn't saved.
- Races, lost replies, crashes, roads of 500 farms, and 500 roads in a row.

## Stet's parts
The page uses the starter's look, data_table, zoomable, dialog, menus, toasts, icons and avatar. There's no part for charts, so the roads are drawn by hand. It leaves out tooltips, since a farm's details have to work by touch and are in its sheet; tabs and panes, since the drawing and its lists are read together on one page; shortcuts, since the tables have their own search; and combobox, since its field is for an optional text, and a corner has to have a feeder. That's picked from a plain list of the roads, in order of name.

## Putting it online
Stet's pages are experimental, and `stet doc KNOWN.pages` lists their known bugs.

For a hosting service, run `stet release --verify --target x86_64-linux-gnu` and then `stet deploy docker`, which adds a Dockerfile and out/backup. Ship everything in out/, and give it these settings. `stet doc DEPLOY BACKUPS` has the rest.
- HOST=0.0.0.0 serves other machines, and PORT is 8080 by default. HOSTS lists the names that people call it by, separated by commas, such as fiber.example.com or a router's nas.lan or nas.fritz.box. The server refuses any other, apart from an address or a local name such as localhost.
- STET_BEHIND_PROXY=https says that a proxy in front of it handles TLS. With no proxy, as on a local network, set it to `none`. Passwords and cookies then travel unencrypted.
- DATA is the folder that it saves in, which has to be on a disk that lasts. After the first start, set DATA_THERE=1, so that it won't start empty if that disk is missing. Back it up with `out/backup --from FOLDER --to NEW_FOLDER`, and never with cp.
- ADMIN_EMAIL and ADMIN_PASSWORD add a manager. Use an address that's yours, since its mail can reset the password. Each new address adds another, which is the way back in if no manager can sign in. Each starts out called "Manager", which can be changed under People. Any manager can demote or disable the others, which ends the invitations that they sent.
- SMTP is the mail relay's HOST:PORT, and SMTP_LOGIN is user:password@HOST if it needs a login. MAIL_FROM is the sender's address, and SITE_URL is where a mail's links lead.

Back up before the first release that has side roads. It opens an older book as it is, with every road starting at the existing line, but an older release refuses what this one saves. The same goes for the first release that saves who sent each invitation. It doesn't know who sent the earlier ones, so look through those under People when a manager leaves.
