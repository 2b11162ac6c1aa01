# Even Footing

A deal room for selling aircraft. The deal team writes fact sheets about each plane and releases them to chosen bidders, who read them in their own private rooms. Bidders ask questions there, and the only answer is a sheet, which their rivals are then owed too. The team is shown where rivals have been told different things, which releases would even that out, and the earliest date when bidding on each plane can close. One server holds one sale. NOTES.md has its rules, and any open question.

    ADMIN_NAME=Ann ADMIN_EMAIL=ann@example.com ADMIN_PASSWORD=… stet run --watch

Open http://127.0.0.1:8081 and sign in as that deal lead. Everyone else joins by invitation, and `stet run` prints the mail. It needs Node 22.15 or later. `stet test` runs the tests, and `stet prove` the proofs.

## What's proved
These gaps apply to all of the proofs:
- They trust Stet's store, its sign-in and the server's clock.
- They don't rule out a panic, a timeout or a full disk. Nor do they rule out a refusal, unless a rule says that something is accepted.
- They end at the server's reply. The screen, the mail and making the record's lines from what's saved are only tested.

A bidder *remains* on a plane unless it's withdrawn. It *has* a sheet from the moment of its release, opened or not. It *arrives* when its first person accepts an invitation. That an arrival is saved with that time is checked, and not proved.

**Of every change that the server can make**
- Bidding on a plane only closes if every remaining bidder has every sheet that any of them has, and every released correction of those. Each has had them for the plane's minimum, and arrived at least that long ago. A saved arrival never moves.
- Bidding never closes before the plane's cut-off, or while a remaining bidder's question is waiting. On a plane with a cut-off, it also stays open for 24 hours after a remaining bidder's latest reinstatement.
- Only a lead closes bidding. After that the plane, its cut-off, its sheets, its releases, its questions and who was bidding never change.
- A question is never reworded or deleted. It's only answered, declined or taken back while its firm remains, and that outcome never changes. An answer is a sheet about that plane which the firm has, and only a lead declines.
- Only a lead sets a cut-off, from 24 hours to 30 days ahead. It only moves later, and only goes if its plane is removed before any release.
- Each rename of a bidder is saved for good, with the old names, its time and who made it. Earlier lines of the record keep the name that the bidder had then.
- Each edit of a plane's details is saved for as long as the plane is, with the old details, its time and who made it. No edit changes the details that an earlier line refers to.
- A released sheet is never rewritten or deleted. A release is never taken back, has its true time and sender, and only goes to a remaining bidder.
- A bidder that has a correction has the sheet that it corrects.
- After a plane's first release, its details are fixed and its minimum never goes down.
- Only the team changes planes, bidders, sheets, releases and the sheet that's chosen for a question. A withdrawal or other event stays on the record for as long as its plane does.
- A bidder leaves a plane only by withdrawal, unless the plane is removed.
- Someone who acts for a bidder acts for that one for as long as they have an account. Only a lead changes a role, and never that of someone who acts for a bidder.
- No release lacks its sheet, plane or bidder. A new build checks that, and the rule about corrections, on all the saved rows, and doesn't start if either fails. The proofs below rely on both.

**Of what the team is sent and does**
- The listed releases would even the bidders out, and each of them is needed. They have the right titles and bidders' names. Who is said to have those sheets already is only tested.
- Every plane is listed, and is shown as uneven, ready or closed just when it is. The bidders that it names as having a question waiting are just the remaining ones that do.
- Evening out an open plane is accepted if the list is up to date, and a lead has confirmed any rivals' names that the search finds. It makes just the listed releases, and leaves the plane even.
- The earliest close is never before the cut-off. It's exact if the bidders have all arrived, are even and have no question waiting. If all that's missing is evening out, the date holds if that's done within the same minute and nothing else changes. The date while a bidder hasn't arrived, and the count of days so far, are only tested.
- Once a plane may close, a lead's close is accepted if their page's lists of its bidders, withdrawals and drafts are up to date.
- A plane isn't closed if it has a draft or a withdrawn bidder that the lead's page didn't have. Nor is it removed, which deletes its drafts, if it has one that the page didn't have.
- Choosing an existing sheet for a question releases nothing, and ends the question's wait just if its firm already has that sheet. Writing a new draft for one is only tested.
- A withdrawal or a reinstatement is saved with its true time. It moves no cut-off, leaves the firm's entries on other planes alone, and changes nothing in a rival's room, including its time to ask.
- A release sends the wording that the person read to all the bidders that they chose, and to no others. That a draft's first release is accepted is only tested.

**Of what a bidder is sent**
- Its room has every sheet that was released to it and no others, each under its plane, with the saved wording, date and number. Opening a sheet by its number gives the bidder's own sheet of that number, and is refused just if it has none. The order of the sheets is only tested.
- Under each plane, its room has each of its own questions and no others, with the saved text, date and outcome. An answer has the number of the right sheet.
- Unless the bidder is withdrawn, the plane can't close before an "open until at least" time, or a last time to ask, that its room has shown.
- A last time to ask that its room shows is the latest of four: the cut-off, 24 hours after the firm's first sheet about the plane, 24 hours after its arrival, and 24 hours after it was last entered or reinstated. That the room shows each time when it should, and that "open until at least" gives the whole minimum, are only tested.
- Reading its room, opening a sheet, asking and taking back tell it nothing beyond its own part of the sale. That part is its name and count of renames, its arrival, its entries and those planes, its sheets and their releases and openings, and its questions and their outcomes. Any two sales that agree on those give it the same replies and refusals (src/privacy.stet), whatever its rivals, the drafts and the sheets chosen for questions are, and whether or not a plane may close.
- That last proof doesn't cover a rival's trace in the bidder's own part, such as a name in a sheet or in its own firm's name, or the date of a release or a close. Nor does it cover mail, timing or any other route, so that a bidder can't read the team's screens is only tested.

The compiler checks that a saved sheet, question or bidder's name can only be unlocked through `State.rules` and five functions in src/access.stet, and that no change skips its proof. People's names and addresses, and who is bidding on what, have no such lock.

## What's checked as each change is saved
These aren't proved, but a change that breaks one saves nothing. Evening out, closing and the other steps have to pass them too, and that they do is only tested.
- No bidder is newly shown a sheet or a plane's details in which the search finds another bidder's current or former name, unless a lead's confirmation of that mention goes on the record in the same change. A draft in which it finds a current name isn't released at all, unless that's only a guess.
- A firm's arrival is saved only as one of its people sets a password, with that time, or undated at a start if one of them had accepted before.
- A question is asked by someone at its own firm, which remains, has a sheet about the plane, is within its time to ask and hasn't had its 100. It has its true time and asker, and only that firm takes it back.
- A question is answered by just the sheet that was chosen for it, in the same change that leaves its firm with that sheet.
- Each cut-off, and each new arrival, has its line on the record.
- A new line of the record refers to its bidder's current name and its plane's current details.
- Every entry, withdrawal and reinstatement has its line on the record, with its true time and who made it.
- Nobody on the team is given a bidder to act for.
- A release's number counts only its own bidder's releases, and no two of those have the same one.
- Only a sheet's recipient marks it as opened, and only once. Only the team sets someone else's name.

## What's only tested
- **That no route tells a bidder anything of its rivals.** Tests play a sale twice and compare every reply that a bidder gets. The sales differ in a rival, its name, its releases, a correction, its arrival, its opening a sheet, its questions, its withdrawal or its reinstatement, in the draft that's chosen for the bidder's own question, or in whether the plane may close as the days pass. They don't compare how long replies take.
- **That the search finds a name** in any width, letter style or Unicode form, or in whole words that spell it, and that it tells vowels apart. Its limits are below.
- **That a lead confirms only what they were shown.** Each warning has the text and the name, stays until it's answered, and decides its own step alone. src/warnings.tests overlaps four steps in drawn orders.
- That a filtered record asks before it's downloaded. The tests follow the page as far as the link to the file, and fetch the file apart.
- That a question, a decline or a cut-off is accepted when it should be, that deleting a draft clears it from its questions, and the team's lists of questions.
- That a firm's first acceptance is saved as its arrival, and that a plane which an earlier build closed reads as it did.
- That the team is told when a reinstated bidder's day to ask is what holds up a close.
- That no plane or bidder is added twice under another spelling. The exceptions are below.
- That the steps of a sale add up. src/whole_sale.tests runs generated steps on the server and on a plain model, and compares what's accepted, the team's outlook and each room.
- Email, the lines of the record, and everything on the page.
- People acting at once, screens that are out of date, lost replies, crashes and restarts. test/large_sale.py runs 7,200 releases and 1,200 questions through the built server. With ASKED_ABOUT=20 it asks 24,000 of the longest kind, and the team's list of them and the record then each take 0.2 s, and are over 24 MB. The time that a plane takes grows with the square of its releases, and is about half a second at 8,000. Evening out several thousand releases that each need a confirmation makes too large a request, so release those a sheet at a time.

## What it can't do
- **The search for names only finds a bidder's name or short name, current or former.** It can't find a hint, a misspelling, a translation, a look-alike from another alphabet, or a firm that hasn't been added yet. Nor does it know a name that was replaced before renames were kept.
- **It misses a name that's only part of a word,** as in "exCorvus", unless the name is in another script and has its usual spaces. So for 대한항공 it finds "대한항공의" and "대한 항공", but not "대한 항공의".
- **It can take other words for a name.** A lead can confirm a guess, such as "an A check" for ANA. But a draft has to be reworded if it has the name's own words, as "by air. Lease ends" has Air Lease. A raised or circled sign may be a footnote, so "GE⁹⁰" counts as naming GE, though "GE90" doesn't.
- **A bidder's own name isn't searched.** Renaming Tern to "Tern (with Corvus)" shows that in its room at once.
- **What a bidder can already read stays in its room.** If a firm is added or renamed afterwards, the plane's page points out the sheets and details that name it, but nothing is taken back. Whether a mention is harmless is the lead's judgment.
- **It can't judge a reply.** A sheet's wording may show rivals that someone asked, and the choice of a reason may itself hint at an answer, as to "Is Corvus bidding?". Nor can it see a reply that's sent outside the app.
- **"Not opened" doesn't prove that a sheet is unread.** A room's reply has the text of all its sheets, so a script can read one without opening it.
- **The team isn't told of mail that isn't delivered,** whether it's an invitation or any other notice.
- **A firm's days can run without it.** They start even if the wrong person accepted its invitation. A plane can close straight after a mistaken withdrawal, or after a reinstatement if it has no cut-off.
- **Corrections are the team's to watch.** One that's still a draft doesn't hold up a close, and a question can be answered for good with a sheet that has been corrected, with no warning.
- **A late sheet gives little time to ask.** After the cut-off it gives none, unless it's the firm's first, and then the mail doesn't say that there are only 24 hours.
- **Some twins get in,** which could split a plane's rivals: one aircraft under two registrations, a look-alike Cyrillic letter, a Turkish name in capitals, or a firm with its name and short name swapped.
- **The record can mislead.** Two sheets with one title read the same, and filtering by a renamed bidder leaves out its lines under the old name. The file is always the whole sale's, so there's none to send to a bidder.
- **The page has two small faults.** Dates can be garbled for the first seconds of a first visit. And Escape on a warning over an edited plane offers to discard the typing, but keeps it.

## Finding your way
- src/footing.stet decides what's even and when bidding can close. Start there.
- src/state.stet has the saved data, src/rules.stet what every change has to pass, src/consistency.stet how the rows agree, and src/access.stet who may see what. Most other files in src/ export what a screen calls.
- src/mentions.stet searches for names, src/disclosures.stet has a lead confirm them, and site/src/mention_check.stet shows each warning in turn.
- src/asking.stet has the bidders' side of questions, src/questions.stet the team's, and src/cut_offs.stet the cut-off. src/reinstatement.tests follows a reinstated bidder's day to ask.
- site/ is the page, and share/ has the types that both sides use.
- src/busy_sale.tests builds a realistic sale, for tests and screenshots.

The page uses Stet's look, data table, dialogs, menus, toasts, icons, avatars, relative times and MultiSelect. A sheet's recipients are plain checkboxes and not a MultiSelect, so that those who are left out stay in view. The sheet that answers a question is picked from a plain select and not a combobox, since a plane has few enough to scroll through. It leaves out tabs, so that a plane's gaps, sheets, questions and bidders are seen together, and tooltips, since the grid has a key that also works on a phone.

## Putting it online
Stet's pages are experimental.

For a hosting service, run `stet release --verify --target x86_64-linux-gnu` and then `stet deploy docker`, which adds a Dockerfile and out/backup. Ship everything in out/, and give it these settings. `stet doc DEPLOY BACKUPS` has the rest.
- HOST=0.0.0.0 serves other machines, and PORT is 8080 by default. HOSTS lists the names that people call it by, separated by commas, such as deals.example.com. The server refuses any other, apart from an address or a local name such as localhost.
- STET_BEHIND_PROXY=https says that a proxy in front of it handles TLS. With no proxy, as on a local network, set it to `none`. Passwords and cookies then travel unencrypted.
- DATA is the folder that it saves in, which has to be on a disk that lasts. After the first start, set DATA_THERE=1, so that it won't start empty if that disk is missing. Back it up with `out/backup --from FOLDER --to NEW_FOLDER`, and never with cp.
- ADMIN_EMAIL and ADMIN_PASSWORD add a deal lead, whom ADMIN_NAME names. Use an address that's yours, since its mail can reset the password. If no lead can sign in, a new address adds another. Any lead can demote or disable the others.
- SMTP is the mail relay's HOST:PORT, and SMTP_LOGIN is user:password@HOST if it needs a login. MAIL_FROM is the sender's address, and SITE_URL is where a mail's links lead.
