# Notes

## Open questions about the spec
- Should editing one farm's distance be refused if it would move that household into or out of what's approved? A shift can't do that, but "Edit farm" still can, since the owner asked that nothing else change.

## Rules that must always hold
Who may do what:
- Nobody sees any of the book without signing in, and nobody gets an account unless a manager invites them.
- A canvasser sees every road, farm and approval, and records any household's answer.
- Only a manager enters, changes or removes roads, corners, farms, distances and rates, or shifts a road's distances.
- Only a manager approves a stretch, or withdraws an approval.
- Only a manager sees the list of accounts, invites people, gives roles or disables someone.
- Only a manager changes a person's name. A canvasser can't change even their own.
- There may be several managers, and a manager can name others.
- No invitation can be accepted once whoever last sent it has stopped being an enabled manager. One that an earlier release sent has no known sender, and is left alone.

The reach:
- The reach is the farthest signed farm where all the signups up to it meet the rate over the whole distance. A thin patch on the way doesn't stop it. With no such farm, or while the road waits, it's mile 0.
- Nothing is rounded in anyone's favor, and meeting the rate exactly is enough. Farms at the same distance all count.
- An undecided farm is highlighted exactly when its yes alone would carry the line farther.
- A star's miles and neighbors are exactly what that one yes would add, over all roads. Its neighbors are the signed households that the line doesn't get to now, and would then.
- No farm is in the book twice, with the same road, name and distance.

Side roads:
- A road starts at the existing line, or at a corner: a mile on another road, its feeder. The corner is its mile 0.
- No road feeds itself, directly or through others, and a feeder isn't removed while it has side roads.
- A road's line ends at its reach, or at the end of what's approved if that's farther. A side road waits until its feeder's line gets to the corner or past it.
- A road that waits has no reach, no stars and nothing to approve. Its answers are recorded as usual.
- Each road has its own rate, and a signup counts only on its own road. A reach never ends at a bare corner.

Shifting a road's distances:
- A shift moves all of a road's farms and corners by exactly the same amount, or moves none. The road's own corner, and the farms on its side roads, stay where they are.
- No shift moves a household into or out of what's approved. So a road isn't shifted while it has an approval that stands.
- A shift changes no household's name, address, phone, answer or visits.
- It's refused unless the road has just the farms and corners that the form showed, at the same miles. So two managers don't make the same correction twice.

Signups short, for a signed household beyond both the reach and what's approved:
- When it's shown as N short, some N undecided farms' yeses would bring the line to it or past it, and no fewer would. Those farms may be nearer or farther out, on its own road or on those that lead to it. Farms that said no don't count.
- If all the undecided farms together wouldn't do it, it reads "Too few undecided farms", with no number.
- It's "1 signup short" exactly when it's named as a neighbor of a starred farm.

Answers:
- A household's answer changes only by a recorded visit, which says who recorded it and when.
- A visit is never rewritten. It goes only when its farm is removed.
- Hearing the same answer again isn't a change: a farm's `answer_id` stays until its answer changes.
- Nobody overwrites an answer that they haven't seen.
- While the app stays open, a visit that isn't saved is never passed over in silence, or reported as another household's.

Approvals:
- Every approved stretch is joined to the existing line by approved cable, with no gap. So a side road is approved only once its feeder is approved to the corner or past it, and no withdrawal may undo that.
- A road's corner isn't set, changed or cleared while the road has an approval that stands, even by a shift of its feeder.
- An approved stretch runs from the end of the last one to the reach, as it was at that moment. So no mile is approved twice, or without the signups to justify it.
- Approval is refused if the stretch's signups have changed since it was shown, even if their number and the reach are the same. It's also refused if where the road starts has changed.
- Approval doesn't move mile 0. Distances and the rate are always counted from there, so spare signups near town help the next stretch too.
- An approval stands when a household backs out. The road warns if its signups no longer justify all that's approved, and a manager may withdraw the approval.
- A farm is named in that warning exactly when it's undecided, and its yes alone would end the warning.
- A side road's "Ready to approve" and review warn of each road on the way whose reach today is short of the corner leading to it. That stops no approval.
- No manager approves miles or a household that were once withdrawn without having been shown each such withdrawal.
- An approval or a withdrawal says which manager made it, and when.
- An approval is never rewritten or removed. It can only be marked as withdrawn, farthest stretch first.

## Other rules that a user would notice
- "Undecided" means not asked yet, or thinking it over. A farm that said no isn't highlighted, but its answer can be changed.
- "Nobody home" is kept as a visit, and leaves the answer as it was.
- If a visit is refused or gets no reply after its sheet was closed, a notice gives the answer chosen, the household with its road and mile, and why. With no reply for 35 seconds, it says that the visit may not have been saved, and it's taken back if that very save then turns out to have worked.
- That notice shows on every screen until it's dismissed, even after a reload of the tab. It's hidden while the session has ended, and signing out erases it.
- A sheet that's still open shows its own error. If that was for no reply, closing the sheet without saving again leaves the notice too.
- Distances and corners run from 0.01 to 100 miles, and rates from 0.01 to 100 signups a mile, all in hundredths.
- No two roads have the same name, though a space still counts in the order that they're listed. A road holds up to 500 farms.
- README.md says when two names are the same. Such a pair that an earlier release saved stays, and both count, until a manager removes or renames one. A shift moves such a pair of farms together.
- A stretch's signups are all those from mile 0 to its end. Approval is also refused if the rate or either end has changed, or if one of those farms was renamed, moved, or backed out and signed again. A note, a phone number or an answer that leaves the stretch as it was doesn't stop it.
- Where more is approved than today's signups reach, a yes is highlighted only if it carries the line past what's approved.
- The warning that signups fall short names its farms nearest first, each with a link to its household. With none, it adds "No single yes would make it good." Being named there doesn't earn a star, which always means more line.
- Renaming a farm keeps its answer. Unless that's "Not asked yet", "Edit farm" says so, and that for new owners the farm should be removed and added.
- A changed answer stops a removal that's being confirmed, but a new note doesn't. The note goes with its farm or road. Removing a side road is also stopped by a change on the way to it that alters what its page shows.
- Removing a farm removes its visits, and removing a road removes its farms. A road can't be removed while it has an approval that stands.
- A road that's removed and entered again is a new road, so its review lists none of the old one's withdrawals. They stay under Approvals.
- A pasted list of farms goes in whole, or not at all. In a typed line, a part with a comma or a quotation mark goes in quotes. A line break in a spreadsheet's cell becomes a space.
- A list is refused, naming the line, if a typed line has a distance with no decimal point followed by a part that's all digits, or a phone number that isn't empty and has no digit. Nothing more is guessed at, and neither rule applies to a spreadsheet's row or the form for one farm.
- Withdrawing an approval takes a reason, and the stretch can then be approved again.
- "Ready to approve" and the review list each withdrawn approval of the road that shares some length or a household with the stretch, latest withdrawal first, with its miles as they were, who withdrew it, when and why. Touching an end isn't enough.
- A stretch's households are its signups past its start, as they were saved for a withdrawn one. A farm that's moved or renamed is still the same household, and one that's removed and added again isn't.
- If such a withdrawal is made after the review was shown, approval is refused. The review says so, and offers "Show the latest".
- A manager can change anyone's name under People, their own too. Earlier visits, approvals and withdrawals show the new name, and still belong to the same account.
- Disabling a manager, or making them a canvasser, deletes each unaccepted invitation that they were the last to send. A notice gives those people's names and addresses until it's dismissed. Restoring the manager brings none back, but they can be invited afresh.
- A road's drawing opens at a readable size however many farms it has, with the end of the line in view. That's the reach, or the end of what's approved if that's farther. "Show all" shows the whole road.
- The drawing stays readable as farms are added, unless someone has zoomed or dragged it. Their view is then left alone.
- Side roads can have side roads, and can share a corner. A corner can be past its feeder's last farm.
- A refusal to remove a feeder names the roads that branch straight off it. A refused withdrawal names those of them that it would cut off.
- "Where the road starts" is its feeder and the corner's mile. Renaming the feeder doesn't stop an approval, and nor does rewording "Where the existing line ends", which a side road keeps but doesn't show.
- Until its feeder is approved to the corner, a side road has no "Ready to approve" badge, and that section names the feeder and the mile. The review names the corner.
- The warning of a short road on the way gives its name, its reach and the corner's mile, starting from the side road's own feeder. It shows only while there's a stretch to approve, and comes and goes in an open review.
- A waiting road's page says what it waits for, and how far its own signups would carry it. Its reach counts as 0 in the totals.
- Stars are ranked by their miles over all roads. A star that would end a wait names the roads that it opens, and then gives each of its neighbors with their road.
- A feeder's drawing, and its list on a phone, mark each corner with the side road's name, a link, and whether it's waiting, even if the feeder has no farms. A side road's page, drawing and card name its feeder.
- "Shift distances" adds or subtracts 0.01 to 99.99 miles, in hundredths. A road with no farms and no corners doesn't offer it.
- Its form says how many farms and corners will move, counting a corner for each side road, and gives the old and new miles of the nearest and the farthest of them. On an approved road, it instead says at once that the approvals must be withdrawn first, and can't be saved.
- A shift that would put a farm or a corner outside 0.01 to 100 miles is refused, naming the farm or side road that would be farthest outside.
- If a farm or a corner is added, removed or moved while that form is open, it says so, and offers "Show the latest". A new answer, name, phone number or rate doesn't stop a shift, and nor does a change that has since been undone.
