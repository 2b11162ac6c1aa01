# Even Footing

Even Footing is a deal room for a firm that's selling aircraft. It keeps the sale fair by noticing when one bidder has been told more than its rivals.

The seller's deal team writes short fact sheets about each plane, and releases them to chosen bidders. Each bidder reads them in a private room, and is never told who else is bidding. The app shows the team which releases would even things out, and the earliest date when bidding on each plane can close. It records the close, but the offers themselves are made elsewhere. One server holds one sale.

## Running a sale
You need Stet, and Node 22.15 or later. Start the server from this folder:

    ADMIN_NAME=Ann ADMIN_EMAIL=ann@example.com ADMIN_PASSWORD=try-even-footing stet run

Open http://127.0.0.1:8080 and sign in with that address and password. You're now a *deal lead*, and everyone else joins by invitation. The server saves the sale in data/, and prints its mail in the terminal instead of sending it.

1. **Add a plane.** Click "Add a plane". Enter the registration EI-GXA, the model Airbus A320-214, the serial number 6021 and the year 2014. Leave the minimum at 5 days, and click "Add to the sale".
2. **Add two bidders.** Under "Bidders", click "Add a bidder". Enter the firm Tern Air Cargo and the short name Tern, and click "Add to the sale". Do the same for Corvus Leasing, whose short name is Corvus.
3. **Invite their people.** Under "Bidders", open Tern Air Cargo, enter Tia and tia@example.com, and click "Invite". The terminal prints her link between quotes. Open it in a private window, and set a password, such as a-room-of-my-own. Tern has now *arrived*. Do the same for Cy, cy@example.com, at Corvus Leasing.
4. **Say who is bidding on the plane.** Back in Ann's window, open EI-GXA under "Planes". Choose both firms in "Add bidders…", and click "Add".
5. **Release a sheet to one of them.** Click "Write a sheet". Enter the title Engines and the facts "Both were overhauled in 2024.", and click "Save as a draft". Untick Corvus Leasing, click "Release to 1 bidder", and then "Release it". If Tia signs in, she can now read it, and Cy can't.
6. **Even things out.** Open EI-GXA again. It says "Rivals have been told different things", and lists the release that Corvus is owed. Click "Make 1 release", and then "Even it out".
7. **Read the earliest close.** The page now says "The bidders are on an even footing". Its "Earliest close" is five days after that last release, in your time zone and rounded up to the minute. From then on, a lead is offered "Close bidding".

A real sale has a few more steps. A released sheet can't be rewritten, so a mistake is put right by a *correction*, which is a new sheet. Bidders can ask questions in their rooms, and the only answer is a sheet, which their rivals are then owed too. A lead can decline a question, or set a *cut-off* for asking. If a bidder drops out, the team records its withdrawal, and it no longer *remains* on that plane. The app searches sheets and planes' details for bidders' names before a rival reads them, and "Record" shows who was told what and when. A lead invites colleagues under "Team". NOTES.md has the exact rules.

## What's proved
The proofs trust Stet's store, its sign-in and the server's clock, and they end at the server's reply. They also rely on the saved rows agreeing with one another, which a new build checks before it starts. They don't rule out a crash, a timeout or a full disk, or a refusal unless that's said below. A bidder *has* a sheet from its release, opened or not.

- **A close is fair.** Bidding only closes if each remaining bidder has every sheet that any of them has, and every released correction of those. Each has had them for the plane's minimum, and arrived at least that long ago. None of them has a question waiting. If there's a cut-off, it has passed, and each has had 24 hours since it was last reinstated.
- **A close is final,** and only a lead makes it. Once a plane may close, a lead whose page is up to date isn't refused.
- **What's done stays done.** A released sheet, a release, a question, its outcome and an arrival never change. A plane's first release fixes its details, and its minimum then never goes down. A cut-off only moves later. A bidder only leaves a plane by withdrawal, and a rename or an edit leaves the earlier names and details saved. The exception is a plane that's removed before any release, which takes its own rows with it.
- **Each step is taken by the right people.** Only the team changes planes, bidders, sheets and releases, and only a lead declines a question, sets a cut-off or changes a role. No account moves from one bidder to another.
- **A release is what was asked for.** It sends the wording that was read to just the bidders that were chosen, and only to ones that remain. A bidder that has a correction has the sheet that it corrects, and a question is only answered by a sheet that its firm has.
- **The listed releases are right.** Together they'd even the bidders out, and each is needed. Evening out an open plane makes just those, and is accepted if the list is up to date and a lead has confirmed any rivals' names that the search finds. A plane is reported as uneven, ready or closed just when it is.
- **The earliest close is exact** once the bidders have all arrived, are even and have no question waiting. If only evening out is missing, the date holds if that's done within the same minute and nothing else changes.
- **A room has just its own firm's sheets and questions,** and all of them. While the firm remains, bidding can't close before an "open until at least" time, or a last time to ask, that its room has shown.
- **A room tells nothing of rivals.** Reading it, opening a sheet, asking and taking a question back give the same replies in any two sales that agree on that firm's own part. This doesn't cover a rival's trace in that part, such as a name in a sheet or the date of a release. Nor does it cover mail, timing or any other route.

Some rules aren't proved, but are checked as each change is saved, and a change that breaks one saves nothing. The main ones are that no bidder is newly shown a rival's name that the search finds unless a lead confirms it, that a firm only asks within its time and its 100 questions, and that an arrival is saved with its true time. Another is that each entry, withdrawal, reinstatement, cut-off and new arrival gets a line on the record. src/rules/ has them all. That a close or an evening out passes these checks is only tested.

## What's only tested
- Everything on the page is only tested, and so are the mail, the record's lines and its file. That includes that a lead confirms only the warning that they were shown.
- That the search finds a name is only tested, and so is refusing a plane or a bidder that's added twice under another spelling.
- That no other route tells a bidder anything is only tested. The tests play a sale twice with one secret changed, and compare every reply that the bidder gets, but not how long it takes.
- That a draft's first release, a question, a decline or a cut-off is accepted when it should be is only tested. So are the earliest close while a bidder hasn't arrived, and that a room shows each time when it should. src/whole_sale.tests compares generated sales with a plain model.
- Tests also cover people acting at once, screens that are out of date, lost replies, crashes and restarts. test/large_sale.py runs 7,200 releases and 1,200 questions through the built server.

## What it can't do
- **The search only finds a bidder's name or short name, current or former.** It can't find a hint, a misspelling, a translation, a look-alike from another alphabet, or a firm that hasn't been added yet. Nor does it know a name that was replaced before renames were kept.
- **It misses a name that's only part of a word,** as in "exCorvus", unless the name is in another script and has its usual spaces. So for 대한항공 it finds "대한항공의" and "대한 항공", but not "대한 항공의".
- **It can take other words for a name.** A lead can confirm a guess, such as "an A check" for ANA. But nobody can release a draft that has the name's own words, as "by air. Lease ends" has Air Lease, until it's reworded. A raised or circled sign may be a footnote, so "GE⁹⁰" counts as naming GE, though "GE90" doesn't.
- **Adding or renaming a bidder gives no warning.** Renaming Tern to "Tern (with Corvus)" shows that in its room at once. If a sheet that's already released names the new firm, the plane's page points that out, but nothing is taken back.
- **It can't judge a reply or a mention.** A sheet's wording may show rivals that someone asked, and the choice of a reason may itself hint at an answer, as to "Is Corvus bidding?". Nor can it see a reply that's sent outside the app.
- **"Not opened" doesn't prove that a sheet is unread.** A room's reply has the text of all its sheets, so a script can read one without opening it.
- **The team isn't told of mail that isn't delivered,** even an invitation. Only the server's log says so.
- **A firm's days can run without it.** They start even if the wrong person accepted its invitation. A plane can close straight after a mistaken withdrawal, before the firm has read its mail, or straight after a reinstatement if it has no cut-off.
- **Corrections are the team's to watch.** One that's still a draft doesn't hold up a close, and a question can be answered for good with a sheet that has been corrected, with no warning.
- **A late sheet gives little time to ask.** After the cut-off it gives none, unless it's the firm's first, and then the mail doesn't say that there are only 24 hours.
- **Some twins get in,** which could split a plane's rivals. They are one aircraft under two registrations, a look-alike Cyrillic letter, a Turkish name in capitals, and a firm with its name and short name swapped.
- **The record can mislead.** Two sheets with one title read the same, and filtering by a renamed bidder leaves out its lines under the old name. An arrival can show the wrong registration if the server's clock was set back before an edit. The file is always the whole sale's, so there's none to send to a bidder.
- **A very large sale is slow.** The time that a plane takes grows with the square of its releases, and is about half a second at 8,000. With 24,000 of the longest questions, the team's list and the record are each over 24 MB. Evening out several thousand releases that each need a confirmation makes too large a request, so release those a sheet at a time.
- **The page has two small faults.** Dates can be garbled for the first seconds of a first visit. And Escape on a warning over an edited plane offers to discard the typing, but keeps it.

## Putting it online
Stet's pages are experimental.

For a hosting service, run `stet release --verify --target x86_64-linux-gnu` and then `stet deploy docker`, which adds a Dockerfile and out/backup. Ship everything in out/, and give it these settings. `stet doc DEPLOY BACKUPS` has the rest.
- HOST=0.0.0.0 serves other machines, and PORT is 8080 by default. HOSTS lists the names that people call it by, separated by commas, such as deals.example.com. The server refuses any other, apart from an address or a local name such as localhost.
- STET_BEHIND_PROXY=https says that a proxy in front of it handles TLS. With no proxy, as on a local network, set it to `none`. Passwords and cookies then travel unencrypted.
- DATA is the folder that it saves in, which has to be on a disk that lasts. After the first start, set DATA_THERE=1, so that it won't start empty if that disk is missing. Back it up with `out/backup --from FOLDER --to NEW_FOLDER`, and never with cp. That command hasn't been tried on this app, so try a restore before you rely on it.
- ADMIN_EMAIL and ADMIN_PASSWORD add a deal lead, whom ADMIN_NAME names. Use an address that's yours, since its mail can reset the password. If no lead can sign in, a new address adds another. Any lead can demote or disable the others.
- SMTP is the mail relay's HOST:PORT, and SMTP_LOGIN is user:password@HOST if it needs a login. MAIL_FROM is the sender's address, and SITE_URL is where a mail's links lead.

## Working on it
`stet test` runs the tests, and `stet prove` runs the proofs. `stet run --watch` takes each edit as you make it, and serves the app on port 8081. AGENTS.md says where things are.

The page uses Stet's look, data table, dialogs, menus, toasts, icons, avatars, relative times and MultiSelect. A sheet's recipients are plain checkboxes and not a MultiSelect, so that those who are left out stay in view. The sheet that answers a question is picked from a plain select and not a combobox, since a plane has few enough to scroll through. It leaves out tabs, so that a plane's gaps, sheets, questions and bidders are seen together, and tooltips, since the grid has a key that also works on a phone.
