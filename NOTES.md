# Notes

## Open questions
- **Is a name with a vowel sign added to its last letter another word?** It can be: जेटी (jetty) isn't जेट (Jet). But বিমানের is just "Biman's". We treat both as a guess, so a lead can release the first, and the second doesn't get out unseen.
- **Is a raised or circled sign a letter style or a footnote?** Rule 23 would make "Corvus²" the one word "Corvus2", and let the name out. We read such a sign both ways, so it can only make the search find more: "GE⁹⁰" names GE, though "GE90" doesn't.

## Rules that must always hold
There are three kinds of people, and everyone joins by invitation.

| Who | Sees | Does |
|-|-|-|
| A bidder's people | Their own room: the planes that their firm is bidding on, the sheets released to it, and its own questions | Read those sheets, ask questions and take them back |
| The deal team | The whole sale | Add planes and bidders, invite bidders' people, write and release sheets, choose the sheet that answers a question, and record withdrawals |
| A deal lead | The whole sale | All that the team does. Only a lead closes bidding, confirms a mention, declines a question, sets a cut-off, or changes who is on the team |

1. Bidding on a plane doesn't close until all its remaining bidders have had the same sheets, and their released corrections, for the minimum number of days, counted from the latest release or the last of their arrivals, whichever is later.
2. A released sheet is never rewritten or deleted.
3. A release is never taken back or backdated, and only goes to a remaining bidder for that plane.
4. Bidders never see who their rivals are, how many there are, or what they've been told. A name in a sheet or a plane's details is for rule 16.
5. A bidder reads only the sheets that were released to it.
6. The releases that the app lists are enough to even things out, and each of them is needed.
7. Once a sheet about a plane has been released, nobody can shorten its minimum or change which aircraft it is.
8. Closing is final. After it, the plane's bidders, releases, questions and cut-off don't change.
9. Only the deal team changes the sale, apart from a firm's own questions, and only a lead closes bidding.
10. Someone who acts for a bidder never moves to another bidder or to the deal team.
11. A bidder that has a correction has the sheet that it corrects.
12. While a bidder remains, bidding stays open until at least the time that its room has shown, including its last time to ask.
13. A bidder leaves a plane only by withdrawal, unless the plane is removed.
14. Every entry, withdrawal and reinstatement has its line on the record.
15. A rename never changes an earlier line of the record.
16. No bidder is newly shown a rival's name that the search finds, unless a lead confirmed it. No release skips the search. A firm's own questions aren't searched, since they're its own words.
17. A bidder learns nothing of another's questions, and gets no reply but a sheet released to it or a fixed reason.
18. Bidding never closes before the cut-off, or while a remaining bidder's question is waiting.
19. A question is never reworded or deleted, and its outcome never changes.
20. A cut-off is never brought forward or removed.
21. Reinstating a firm never shortens its time to ask, and never moves the cut-off. Its rivals get no more time to ask, and no mail about it.
22. A lead's confirmation covers only the mentions in the warning that they answered.
23. A name's width, letter style or Unicode form never changes what the search finds, in the text or in the bidder's name. The one exception is a sign that may be a footnote, as above.
24. Editing a plane never changes an earlier line of the record.

## Other rules
- Only releases to remaining bidders, and their arrivals, start the wait.
- A day is a full 24 hours. Weekends and holidays count.
- Each plane has its own minimum, from 1 to 90 days.
- Bidding can't close on a plane that has no remaining bidders, or whose bidders have no sheets.
- The app records that bidding has closed, and holds no offers.
- The team records a withdrawal for one plane at a time, and can reinstate the bidder until that plane closes. A withdrawn bidder keeps the sheets that it has, and no longer sees the plane if it has none.
- At a withdrawal or a reinstatement, each of the bidder's people who can sign in is mailed which it was, on which plane and when. A withdrawal adds no wait, and ends that bidder's "open until at least". The question before a close lists the withdrawn bidders, and when each was withdrawn.
- A bidder that joins late or is reinstated is owed every sheet that a remaining rival has.
- Once a correction has been released to anyone, it's owed to each remaining bidder that has, or is owed, the sheet that it corrects. Any other sheet that only withdrawn bidders saw is owed to nobody.
- A firm arrives when its first person accepts their invitation, and adding or disabling people afterwards moves nothing. Until then the team is told so, and the earliest close supposes that it arrives now. Nobody has to open a sheet.
- A firm where someone accepted before arrivals were kept counts from its releases. A plane that an earlier build closed waits for no arrival or correction, and reads as it did.
- Releasing a sheet to a bidder that already has it does nothing, and doesn't restart the wait.
- A release to several bidders goes to all of them or to none. It's refused if the draft, or the list of needed releases, has changed since the person saw it.
- Closing is refused if the plane's bidders, its withdrawals, or which drafts it has, have changed since the lead saw them. Removing a plane is refused if its details or any of its drafts have.
- A draft can't be released while it has the current name or short name of any bidder in the sale, unless that's only a guess. A name in Latin letters has to be whole words, so "GE" isn't found in "GE90", and one in another script counts even inside a word.
- A name is also found wherever one or more whole words in a row spell it, ignoring spaces and punctuation in both, as "J.P. Morgan" spells JP Morgan and "an A check" spells ANA. A name that's found only that way is a guess. It's shown with "(or words that spell it)", and goes to a lead as a former name does.
- In a script that writes vowels or tones as marks, such as Hindi or Thai, those are part of the spelling, so टूटी isn't टाटा. The dot under a consonant, as in ज़, is ignored. A name with one more such mark on its last letter is a guess.
- The search ignores case, accents on Latin letters and what's invisible. Bold, italic, raised, enclosed and struck-through letters and small capitals count as plain ones. ™ is never part of a name.
- Before a release, evening out, an entry, a reinstatement or an edit would newly show a bidder a sheet or details with the current or former name of any other bidder in the sale, the team is shown the text and the name. Nothing changes unless a lead confirms just those mentions, and the record gets a line for each text and reader.
- A confirmation covers one step. Any edit of a plane's details asks again, but a new minimum doesn't. Reinstating a bidder only asks if it has no sheets, and so had lost sight of the plane.
- A warning about a name stays until it's answered or its screen is left. Others wait their turn, in the order that they came, and leaving the screen drops them all. Escape or a click outside counts as going back from just the one that's shown.
- Adding or renaming a bidder asks nothing. A plane's page points out its released sheets and details that name any bidder, even once they're confirmed.
- A mistake in a released sheet is put right by a correction, which is a new sheet. A bidder is only told of one once it has it.
- A bidder isn't shown the earliest close, which depends on its rivals. It's shown that bidding stays open for at least the minimum after its own latest sheet or its own arrival, whichever is later. It's shown no time until it has a sheet, since the minimum may still be lowered.
- At each release, the recipients' people who can sign in are mailed a link to their room, with nothing of the sheet in it.
- The team sees when a firm first opened each sheet, and its room says so.
- The earliest close is shown in the reader's time zone, rounded up to the minute.
- No two planes share a registration, and no two bidders a name or a short name. Only their letters and digits are compared, in any case or width.
- A plane can be removed until its first release, and its lines leave the record with it. A bidder can be renamed but not removed.
- Each rename gets a line with the old and new names, who made it and when. That line belongs to no plane. Every other line keeps the name that the firm had then, or, if it was saved before renames were kept, the name that the firm had when that began.
- Each edit of a plane's details gets a line under the new registration, with the old and new details, who made it and when. That step's other lines, for a confirmation or a new minimum, are under the new one too. A line that was saved before edits were kept has the registration that the plane had when that began.
- The record is filtered and sorted by each plane's current registration, and a search finds a line by that or by the one that it shows.
- Each arrival gets one line, with who accepted. It belongs to no plane, but shows in the record of each plane that the firm is or was entered on, even if it was entered later, with the registration that the plane had at the arrival. A firm that arrived before these lines were kept has none.
- "Download the whole record" always gives every line. While a filter or a search is on, it first says that the file has every bidder's name and questions, and isn't for sending to a bidder.
- An email address belongs to one account, so an adviser to two bidders needs two addresses.
- Escape or a click outside a dialog asks first if anything has been typed in it. Cancel doesn't ask.

### Questions
- Anyone at a remaining bidder can ask about an open plane once their firm has a sheet about it. A question has up to 1,000 characters, isn't blank, and may name anyone. A plane that isn't in the firm's room is refused just as one that doesn't exist.
- A firm's questions are numbered from 1 for each plane, up to 100, counting those that it took back.
- A question waits until it's answered, declined or taken back. Anyone at the firm can take back a waiting one, even after the cut-off.
- The only answer is a sheet about that plane. Anyone on the team chooses a released sheet or a draft, or writes a new draft, and one sheet may answer several questions. Choosing releases nothing. Another sheet can be chosen while the question waits, and deleting a draft clears the choice, even for a frozen question.
- A question is answered as soon as its firm has the chosen sheet, and its room then links to that. Until then the room shows nothing of the choice. The sheet is an ordinary one, and rivals see no sign that it answers anything.
- A lead declines with one of two reasons: "The seller doesn't have this information" or "The seller won't answer this".
- Choosing or declining is refused if the question's chosen sheet has changed since the person saw it, and setting a cut-off is if the cut-off has.
- A withdrawn bidder's waiting questions are frozen until it's reinstated. It still sees them, nobody can answer, decline or take them back, and they hold nothing up.
- The team's list has the waiting questions in the order that they were asked. Frozen ones are listed apart, until their plane closes. A plane's page has all of its own.
- A lead may set a plane's cut-off from 24 hours to 30 days ahead, and is warned that it can't be undone. Within those bounds it can be moved later, even once it has passed.
- From the cut-off on, asking is refused, except that a firm gets 24 hours from its first sheet about the plane, its arrival or its latest reinstatement on that plane, whichever is latest. With no cut-off, it can ask until the close. A room shows its own firm's last time to ask, and shows none while the firm has no sheet, has asked its 100 or is withdrawn.
- Every reinstatement counts, however short the absence, and even if an earlier build saved it. A new withdrawal ends the time at once. If the firm's room shows a last time to ask just after a reinstatement, the mail about that gives it too.
- On a plane with a cut-off, bidding doesn't close until 24 hours after a remaining bidder's latest reinstatement, even if that firm has asked its 100. It restarts no minimum. The earliest close allows for it, and the team is told when that's what sets the date.
- Asking, taking back and declining restart no wait. A plane isn't shown as ready before its cut-off or while a question holds it up, and the team is told why. The earliest close is never before the cut-off, and says that it supposes waiting questions need no further release.
- People who can sign in are mailed a link, with no question, answer or reason in it: the team at each question, the asking firm at an answer or a decline, and each remaining bidder that has a sheet about the plane when its cut-off is set or moved. An answer that comes with a release gets only the release's mail.
- A plane that's removed before its first release takes its cut-off with it, since no room has shown that.
- Each question, outcome and cut-off gets a line on the record, with the firm's name of that day. An answer's line is signed by whoever took the step that answered it, whether that was the choice or the release. A choice alone gets no line.
