# Notes

There are no open questions about the spec.

## Rules that must always hold
1. Bidding on a plane doesn't close until all its remaining bidders have had the same sheets, and their released corrections, for the minimum number of days, counted from the latest release or the last of their arrivals, whichever is later. Nor does it close before the cut-off, or while a remaining bidder's question is waiting.
2. While a bidder remains, bidding stays open until at least the time that its room has shown, including its last time to ask. So a cut-off is never brought forward or removed, and reinstating a firm never shortens its time to ask, moves the cut-off or gives a rival more time.
3. Closing is final. After it, the plane's bidders, releases, questions and cut-off don't change.
4. The releases that the app lists are enough to even things out, and each of them is needed.
5. A released sheet is never rewritten or deleted, and a release is never taken back or backdated. After a plane's first release, nobody can shorten its minimum or change which aircraft it is.
6. A release only goes to a remaining bidder for that plane, and a bidder that has a correction has the sheet that it corrects.
7. A bidder reads only the sheets that were released to it. It never learns who its rivals are, how many there are, what they've been told or asked, or that one has been reinstated. A name in a sheet or a plane's details is for rule 8.
8. No bidder is newly shown a rival's name that the search finds, unless a lead confirmed that mention in the warning that they answered. No release skips the search.
9. A name's width, letter style or Unicode form never changes what the search finds, in the text or in the bidder's name. The one exception is a raised or circled sign, which is read both as part of a word and as a footnote.
10. A question is never reworded or deleted, and its outcome never changes. Its only reply is a sheet released to its firm, or a fixed reason.
11. Only the deal team sees the whole sale or changes it, apart from a firm's own questions. Only a lead closes bidding, confirms a mention, declines a question, sets a cut-off or changes who is on the team.
12. Someone who acts for a bidder never moves to another bidder or to the deal team.
13. A bidder leaves a plane only by withdrawal, unless the plane is removed, and every entry, withdrawal and reinstatement has its line on the record.
14. Neither renaming a bidder nor editing a plane ever changes an earlier line of the record.

## Other rules

### The wait and the close
- Each plane has its own minimum, from 1 to 90 days. A day is a full 24 hours, and weekends and holidays count.
- Only releases to remaining bidders, and their arrivals, start the wait. Releasing a sheet to a bidder that already has it does nothing.
- A firm arrives when the first of its people accepts, whoever is added or disabled later. Until it arrives the team is told so, and the earliest close supposes that it arrives now.
- Bidding can't close on a plane that has no remaining bidders, or whose bidders have no sheets.
- A plane isn't shown as ready while its cut-off, a question or a reinstated bidder's day to ask holds it up, and the team is told why. The earliest close allows for the cut-off and that day, and says that it supposes waiting questions need no further release.
- A bidder isn't shown the earliest close, which depends on its rivals. It's shown that bidding stays open for at least the minimum after its own latest sheet or its own arrival, whichever is later. It's shown no time until it has a sheet, since the minimum may still be lowered, or while it's withdrawn.
- The question before a close lists the withdrawn bidders, and when each was withdrawn.

### Planes and bidders
- No two planes share a registration, and no two bidders a name or a short name. Only their letters and digits are compared, in any case or width.
- A plane can be removed until its first release, and takes its drafts, its cut-off and its lines of the record with it. A bidder can be renamed but not removed.
- The team records a withdrawal for one plane at a time, and can reinstate the bidder until that plane closes. A withdrawn bidder keeps the sheets that it has, and no longer sees the plane if it has none.
- An email address belongs to one account, so an adviser to two bidders needs two addresses.

### Sheets
- A bidder that joins late or is reinstated is owed every sheet that a remaining rival has.
- A bidder is only told of a correction once it has it. Once a correction has been released to anyone, it's owed to each remaining bidder that has, or is owed, the sheet that it corrects. Any other sheet that only withdrawn bidders saw is owed to nobody.
- A release to several bidders goes to all of them or to none.
- The team sees when a firm first opened each sheet, and its room says so.

### Rivals' names
- A draft can't be released while it has the current name or short name of any bidder in the sale, unless that's only a guess. A name in Latin letters has to be whole words, and one in another script counts even inside a word.
- A name is a guess if whole words in a row only spell it, ignoring spaces and punctuation in both, as "J.P. Morgan" spells JP Morgan. It's also a guess if it has one more vowel or tone sign on its last letter, as जेटी has for जेट. A guess is shown with "(or words that spell it)".
- In a script that writes vowels or tones as marks, such as Hindi or Thai, those are part of the spelling, so टूटी isn't टाटा. The dot under a consonant, as in ज़, is ignored.
- The search ignores case, accents on Latin letters and what's invisible. Bold, italic, raised, enclosed and struck-through letters and small capitals count as plain ones. ™ is never part of a name.
- Before a release, evening out, an entry, a reinstatement or an edit would newly show a bidder a sheet or details with another bidder's current or former name, or a guess at one, the team is shown the text and the name. A lead's confirmation gets a line on the record for each text and reader.
- A confirmation covers one step. Any edit of a plane's details asks again, but a new minimum doesn't. Reinstating a bidder only asks if it has no sheets, and so had lost sight of the plane.
- A warning stays until it's answered or its screen is left. Others wait their turn, in the order that they came, and leaving the screen drops them all. Escape or a click outside counts as going back from just the one that's shown.
- A plane's page points out its released sheets and details that name any bidder, even once they're confirmed.

### Questions
- Anyone at a remaining bidder can ask about an open plane once their firm has a sheet about it. A question has up to 1,000 characters and isn't blank. It isn't searched for names, since it's the firm's own words. A plane that isn't in the firm's room is refused just as one that doesn't exist.
- A firm's questions are numbered from 1 for each plane, up to 100, counting those that it took back.
- A question waits until it's answered, declined or taken back. Anyone at the firm can take back a waiting one, even after the cut-off.
- Anyone on the team chooses a released sheet or a draft about that plane as the answer, or writes a new draft, and one sheet may answer several questions. Choosing releases nothing. Another sheet can be chosen while the question waits, and deleting a draft clears the choice, even for a frozen question.
- A question is answered as soon as its firm has the chosen sheet, and its room then links to that. Until then the room shows nothing of the choice, and rivals never see that a sheet answers anything.
- A lead declines with one of two reasons: "The seller doesn't have this information" or "The seller won't answer this".
- A withdrawn bidder's waiting questions are frozen until it's reinstated. It still sees them, nobody can answer, decline or take them back, and they hold nothing up.
- The team's list has the waiting questions in the order that they were asked. Frozen ones are listed apart, until their plane closes. A plane's page has all of its own.

### The time to ask
- A lead may set a plane's cut-off from 24 hours to 30 days ahead, and is warned that it can't be undone. Within those bounds it can be moved later, even once it has passed.
- From the cut-off on, asking is refused, except that a firm gets 24 hours from its first sheet about the plane, its arrival or its latest reinstatement on that plane, whichever is latest. This is its *day to ask*. With no cut-off, it can ask until the close.
- A room shows its own firm's last time to ask, and shows none while the firm has no sheet, has asked its 100 or is withdrawn.
- Every reinstatement gives a day to ask, however short the absence, and a new withdrawal ends it at once. On a plane with a cut-off the close waits for that day, even if the firm has asked its 100.

### The record
- A line keeps the firm's name and the plane's registration of its day. The record is filtered and sorted by each plane's current registration, and a search finds a line by that or by the one that it shows.
- Each rename gets a line with the old and new names, who made it and when. It belongs to no plane.
- Each edit of a plane's details gets a line with the old and new details, who made it and when. It's under the new registration, and so are that step's lines for a confirmation or a new minimum.
- Each arrival gets one line, with who accepted. It belongs to no plane, but shows in the record of each plane that the firm is or was entered on, even if it was entered later, with the registration that the plane had at the arrival. In a filter of several planes, it shows under the first of those that is the firm's.
- Each question, outcome and cut-off gets a line, and choosing a sheet doesn't. An answer's line is signed by whoever took the step that answered it, whether that was the choice or the release.
- "Download the whole record" always gives every line. While a filter or a search is on, it first says that the file has every bidder's name and questions, and isn't for sending to a bidder.

### Mail
Mail only goes to people who can sign in. It has a link, and nothing of a sheet, a question or a reason.
- The recipients of a release are mailed. An answer that comes with a release gets only that mail.
- The team is mailed at each question, and the asking firm at an answer or a decline.
- When a cut-off is set or moved, each remaining bidder that has a sheet about the plane is mailed.
- At a withdrawal or a reinstatement, the firm is mailed which it was, on which plane and when. If its room then shows a last time to ask, the mail gives that too.

### Screens that are out of date, and dialogs
- A step is refused if what it depends on has changed since the person saw it. For a release that's the draft or the list of needed releases, and for a close it's the plane's bidders, its withdrawals and which drafts it has. For removing a plane it's the details and the drafts, for choosing or declining it's the question's chosen sheet, and for a cut-off it's the one before.
- Escape or a click outside a dialog asks first if anything has been typed in it. Cancel doesn't ask.

### What earlier builds saved
- A firm where someone accepted before arrivals were kept counts from its releases. One that arrived before arrivals had lines has no line.
- A plane that an earlier build closed waits for no arrival, correction or day to ask, and reads as it did. On an open plane, a reinstatement that an earlier build saved gives a day to ask like any other.
- A line that was saved before renames or edits were kept has the name and the registration from when that began.
