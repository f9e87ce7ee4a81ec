# Notes

## Rules that must always hold
Who may do what:
- Nobody sees any of the book without signing in, and nobody gets an account unless a manager invites them.
- A canvasser sees every road, farm and approval, and records any household's answer.
- Only a manager enters, changes or removes roads, corners, farms, distances and rates, shifts a road's distances, approves a stretch or withdraws an approval.
- Only a manager sees the list of accounts, invites people, gives roles, disables someone or changes a name, even one's own. There may be several managers.
- No invitation can be accepted once its last known sender has stopped being an enabled manager.

The reach:
- The reach is the farthest signed farm where all the signups up to it meet the rate over the whole distance from mile 0, whatever has been approved. A thin patch on the way doesn't stop it. With no such farm, it's mile 0.
- Nothing is rounded in anyone's favor, and meeting the rate exactly is enough. Farms at the same distance all count.
- A road's line ends at its reach, or at the end of what's approved if that's farther.
- An undecided farm is starred exactly when its yes alone would carry the line farther. Its miles and neighbors are exactly what that yes would add, over all roads. Its neighbors are the signed households that the line doesn't get to now, and would then.
- A signed household beyond the line is N signups short when some N undecided farms' yeses would bring the line to it, and no fewer would. They may be nearer or farther out, on its own road or on those that lead to it. If all of them together wouldn't do, it reads "Too few undecided farms".
- A household is 1 signup short exactly when it's a neighbor of a starred farm.
- No farm is in the book twice, with the same road, name and distance.

Side roads:
- A road's mile 0 is the existing line, or a corner: a mile on another road, its feeder.
- No road feeds itself, directly or through others, and a feeder isn't removed while it has side roads.
- A side road waits until its feeder's line gets to the corner or past it. While it does, its reach is mile 0, and it has no stars and nothing to approve.
- Each road has its own rate, and a signup counts only on its own road. A reach never ends at a bare corner.

Shifts:
- A shift moves all of a road's farms and corners by exactly the same amount, or moves none, and it changes nothing else in the book.
- No shift moves a household into or out of what's approved. So a road isn't shifted while it has an approval that stands.
- A shift is refused unless the road has just the farms and corners that its form showed, at the same miles. So two managers don't make the same correction twice. A new answer, name, phone number or rate doesn't stop it.

Answers:
- A household's answer changes only by a recorded visit, which says who recorded it and when. A visit is never rewritten, and goes only when its farm is removed.
- Hearing the same answer again isn't a change: a farm's `answer_id` stays until its answer changes.
- Nobody overwrites an answer that they haven't seen.
- While the app stays open, a visit that isn't saved is never passed over in silence, or reported as another household's.

Approvals:
- An approved stretch runs from the end of the last one to the reach, as it was at that moment. So no mile is approved twice, or without the signups to justify it.
- Every approved stretch is joined to the existing line by approved cable, with no gap. So a side road is approved only once its feeder is approved to the corner or past it, and no withdrawal may undo that.
- While a road has an approval that stands, it isn't removed, and its corner isn't set, changed or cleared, even by a shift of its feeder.
- Approval is refused if the stretch has changed since it was shown: either end, the rate, the feeder or the corner's mile, or any signup from mile 0 to its end, even if their number and the reach are the same.
- No manager approves a stretch without having been shown each withdrawn approval of that road that shares some length or a household with it. Touching an end isn't enough.
- An approval stands when a household backs out. The road warns if its signups no longer justify all that's approved, and names a farm exactly when it's undecided and its yes alone would end the warning.
- A side road's "Ready to approve" and review warn of each road on the way whose reach today is short of the corner leading to it. That stops no approval.
- An approval is never rewritten or removed. It can only be marked as withdrawn, farthest stretch first. An approval or a withdrawal says which manager made it, and when.

## Other rules that a user would notice
Roads and farms:
- Distances and corners run from 0.01 to 100 miles, and rates from 0.01 to 100 signups a mile, all in hundredths. A road holds up to 500 farms.
- Roads are listed by name, word by word, so Oak Road comes before Oakland Road.
- If an earlier release saved two names that count as one, both stay, and both count, until a manager removes or renames one. A shift moves such a pair of farms together.
- Renaming a farm keeps its answer. Unless that's "Not asked yet", "Edit farm" says so, and that for new owners the farm should be removed and added.
- Removing a farm removes its visits, and removing a road removes its farms, but its withdrawn approvals stay under Approvals.
- A changed answer stops a removal that's being confirmed, but a new note doesn't. Removing a side road is also stopped by a change on the way to it that alters what its page shows.
- A pasted list of farms goes in whole, or not at all. In a typed line, a part with a comma or a quotation mark goes in quotes. A line break in a spreadsheet's cell becomes a space.
- A list is refused, naming the line, if a typed line has a distance with no decimal point followed by a part that's all digits, or a phone number that isn't empty and has no digit. Neither rule applies to a spreadsheet's row or the form for one farm.
- A road's drawing opens at a readable size, with the end of the line in view, and "Show all" shows the whole road. It stays readable as farms are added, unless someone has zoomed or dragged it.

Visits:
- "Undecided" means not asked yet, or thinking it over. A no can be changed later. "Nobody home" is kept as a visit, and leaves the answer as it was.
- A visit that's refused or gets no reply shows its error on its own sheet. If that sheet was closed first, or is closed after no reply without saving again, a notice gives the answer chosen, the household with its road and mile, and why. With no reply for 35 seconds, it says that the visit may not have been saved, and it's taken back if that very save turns out to have worked.
- That notice shows on every screen until it's dismissed, even after a reload of the tab. It's hidden while the session has ended, and signing out erases it.

Side roads:
- Side roads can have side roads, and can share a corner. A corner can be past its feeder's last farm.
- A side road keeps its "Where the existing line ends", but doesn't show it. Its page, drawing and card name its feeder, and its review names the corner.
- A waiting road's page says what it waits for, and how far its own signups would carry it. Its reach counts as 0 in the totals.
- Until its feeder is approved to the corner, a side road has no "Ready to approve" badge, and that section names the feeder and the mile.
- Stars are ranked by their miles over all roads. A star that would end a wait names the roads that it opens, and then gives each of its neighbors with their road.
- A feeder's drawing, and its list on a phone, mark each corner with the side road's name, a link, and whether it's waiting, even if the feeder has no farms.
- A refusal to remove a feeder names the roads that branch straight off it. A refused withdrawal names those of them that it would cut off.

Shifts:
- A shift is from 0.01 to 99.99 miles, in hundredths. One that would put a farm or a corner outside 0.01 to 100 miles is refused, naming the farm or side road that would be farthest outside. A road with no farms and no corners isn't offered one.
- Its form says how many farms and corners will move, counting a corner for each side road, and gives the old and new miles of the nearest and the farthest. It can't be saved on an approved road, and says so at once. If a farm or a corner is added, removed or moved while it's open, it says so, and offers "Show the latest".

Approvals:
- A signup has changed if its farm was renamed or moved, or backed out and signed again. A note, a phone number, an answer that leaves the stretch as it was, a feeder's new name or a reworded "Where the existing line ends" doesn't stop an approval.
- Withdrawing an approval takes a reason, and the stretch can then be approved again. "Ready to approve" and the review list the withdrawals that have to be shown, latest first, each with its miles as they were, who withdrew it, when and why. If another is made while the review is open, it says so, and offers "Show the latest".
- A stretch's households are its signups past its start, as they were saved for a withdrawn one. A farm that's moved or renamed is still the same household, and one that's removed and added again isn't.
- The warning that signups fall short names its farms nearest first, each with a link to its household, whether or not it's starred. With none, it adds "No single yes would make it good."
- The warning of a short road on the way gives its name, its reach and the corner's mile, starting from the side road's own feeder. It shows only while there's a stretch to approve, and comes and goes in an open review.

People:
- When a name is changed under People, earlier visits, approvals and withdrawals show the new name, and still belong to the same account.
- Disabling a manager, or making them a canvasser, deletes each unaccepted invitation that they were the last to send. A notice gives those people's names and addresses until it's dismissed. Restoring the manager brings none back, but they can be invited afresh.
