# Notes

## Open questions about the spec
- **Should a yes outlast a change of the household's name?** Today it does, so that a typo can be mended. But if a farm is sold and renamed, the new owners count as signed though nobody has asked them. A renaming could instead ask whether it's the same household.
- **Should a withdrawal stop a review that was already open?** Today it doesn't. If one manager approves a stretch and withdraws it, for want of a permit say, another who had the review open can still approve it, and isn't shown the reason. The review could show it, or be refused.
- **Should a yes that would make good an approved stretch be starred?** Today it isn't, since it adds no line. After a household backs out, the road warns, but doesn't point to the door that would mend it.
- **Should a new note stop a removal?** Today a changed answer does, but a visit that leaves the answer as it was doesn't. So a note that's saved while the manager is confirming goes with its farm or road, unread.
- **Should people be able to change their names?** Today nobody can, and everyone who is added by ADMIN_EMAIL is called "Manager". If there are two, the page doesn't tell their approvals apart, though the saved book does.
- **Should a typed list refuse a line that may have a comma too many?** Today every comma outside quotes starts a new part. So `Hansen, 1,25` is a farm at mile 1 with the address "25", and `Hansen, 1, 12 Elm Rd, Ames` has the phone number "Ames". The list could be shown for checking before it's added.

## Rules that must always hold
Who may do what:
- Nobody sees any of the book without signing in, and nobody gets an account unless a manager invites them.
- A canvasser sees every road, farm and approval, and records any household's answer.
- Only a manager enters, changes or removes roads, farms, distances and rates.
- Only a manager approves a stretch, or withdraws an approval.
- Only a manager sees the list of accounts, invites people, gives roles or disables someone.
- There may be several managers, and a manager can name others.

The reach:
- The reach is the farthest signed farm where all the signups up to it meet the rate over the whole distance. A thin patch on the way doesn't stop it. With no such farm, it's mile 0.
- Nothing is rounded in anyone's favor, and meeting the rate exactly is enough. Farms at the same distance all count.
- An undecided farm is highlighted exactly when its yes alone would carry the line farther.
- Its neighbors are the signed households that the line doesn't get to now, and would with that one yes.
- No farm is in the book twice, with the same road, name and distance.

Signups short, for a signed household beyond both the reach and what's approved:
- When it's shown as N short, some N of its road's undecided farms' yeses would bring the reach to it or past it, and no fewer would. Those farms may be nearer or farther out, and farms that said no don't count.
- If all the undecided farms together wouldn't do it, it reads "Too few undecided farms", with no number.
- It's "1 signup short" exactly when it's named as a neighbor of a starred farm.

Answers:
- A household's answer changes only by a recorded visit, which says who recorded it and when.
- A visit is never rewritten. It goes only when its farm is removed.
- Hearing the same answer again isn't a change: a farm's `answer_id` stays until its answer changes.
- Nobody overwrites an answer that they haven't seen.

Approvals:
- An approved stretch runs from the end of the last one to the reach, as it was at that moment. So no mile is approved twice, or without the signups to justify it.
- Approval is refused if the stretch's signups have changed since it was shown, even if their number and the reach are the same.
- Approval doesn't move mile 0. Distances and the rate are always counted from there, so spare signups near town help the next stretch too.
- An approval stands when a household backs out. The road warns if its signups no longer justify all that's approved, and a manager may withdraw the approval.
- An approval or a withdrawal says which manager made it, and when.
- An approval is never rewritten or removed. It can only be marked as withdrawn, farthest stretch first.

## Other rules that a user would notice
- "Undecided" means not asked yet, or thinking it over. A farm that said no isn't highlighted, but its answer can be changed.
- "Nobody home" is kept as a visit, and leaves the answer as it was.
- Distances run from 0.01 to 100 miles, and rates from 0.01 to 100 signups a mile, both in hundredths. Each road has its own rate.
- No two roads have the same name. A road holds up to 500 farms.
- Two names are the same if they differ only in capitals, spacing, invisible characters, or the kind of quotation mark or dash. Such a pair that an earlier release saved stays, and both count, until a manager removes or renames one.
- A stretch's signups are all those from mile 0 to its end. Approval is also refused if the rate or either end has changed, or if one of those farms was renamed, moved, or backed out and signed again. A note, a phone number or an answer that leaves the stretch as it was doesn't stop it.
- Where more is approved than today's signups reach, a yes is highlighted only if it carries the line past what's approved.
- Removing a farm removes its visits, and removing a road removes its farms. A road can't be removed while it has an approval that stands.
- A pasted list of farms goes in whole, or not at all. In a typed line, a part with a comma or a quotation mark goes in quotes. A line break in a spreadsheet's cell becomes a space.
- Withdrawing an approval takes a reason, and the stretch can then be approved again.
- A road's drawing opens at a readable size however many farms it has, with the end of the line in view. That's the reach, or the end of what's approved if that's farther. "Show all" shows the whole road.
- The drawing stays readable as farms are added, unless someone has zoomed or dragged it. Their view is then left alone.
