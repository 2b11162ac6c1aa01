# Even Footing

A deal room for selling aircraft. The deal team writes fact sheets about each plane and releases them to chosen bidders, who read them in their own private rooms. The team is shown where rivals have been told different things, which releases would even that out, and the earliest date when bidding on each plane can close. One server holds one sale. NOTES.md has its rules, and the questions that the brief left open.

    ADMIN_NAME=Ann ADMIN_EMAIL=ann@example.com ADMIN_PASSWORD=… stet run --watch

Open http://127.0.0.1:8081 and sign in as that deal lead. Everyone else joins by invitation, and `stet run` prints the mail. It needs Node 22.15 or later. `stet test` runs the tests, and `stet prove` the proofs.

## What's proved
These hold for every change that the server can make, and are also checked as each is saved. The proofs trust Stet's store and its sign-in.
- Bidding on a plane only closes if every remaining bidder has every sheet that any of them has, and each has had it for the plane's minimum, by the server's clock.
- Only a lead closes bidding. After that the plane, its sheets, its releases and who was bidding never change.
- A released sheet is never rewritten or deleted. A release is never taken back, has its true time and sender, and only goes to a remaining bidder.
- After a plane's first release, its details are fixed and its minimum never goes down.
- Only the team changes planes, bidders, sheets and releases.

These are proved of the functions that work them out. Putting their answers on the screen is only tested.
- The releases that are listed would even the bidders out, and each of them is needed.
- For bidders who are even, the earliest close is exact: closing counts as fair from that moment on, and not before. The date for uneven bidders, and that a lead's close then succeeds, are only tested.
- The function through which a room reads sheets only gives one that was released to that room's bidder. The compiler checks that only it and two other functions in src/access.stet can unlock a saved sheet or a bidder's name.

## What's only tested
- **That a bidder learns nothing of its rivals.** Tests play a sale twice, with and without a rival, its releases, its withdrawal or its new name, and compare every reply that a bidder gets. They don't compare how long replies take.
- **That a draft which names a bidder isn't released.** The search finds either of a bidder's names. It can't find a hint, a misspelling, or a firm that hasn't been added yet.
- That nobody changes sides, corrections, email, the record, and everything on the page.
- People acting at once, screens that are out of date, lost replies, crashes and restarts. test/large_sale.py runs 7,200 releases through the built server.

## Finding your way
- src/footing.stet decides what's even and when bidding can close. Start there.
- src/state.stet has the saved data, src/rules.stet what every change has to pass, and src/access.stet who may see what. Most other files in src/ export what a screen calls.
- site/ is the page, and share/ has the types that both sides use.
- src/busy_sale.tests builds a realistic sale, for tests and screenshots.

The page uses Stet's look, data table, dialogs, menus, toasts, icons, avatars and MultiSelect. A sheet's recipients are plain checkboxes and not a MultiSelect, so that those who are left out stay in view. It leaves out tabs, so that a plane's gaps, sheets and bidders are seen together, and tooltips, since the grid has a key that also works on a phone.

## Putting it online
Stet's pages are experimental.

For a hosting service, run `stet release --verify --target x86_64-linux-gnu` and then `stet deploy docker`, which adds a Dockerfile and out/backup. Ship everything in out/, and give it these settings. `stet doc DEPLOY BACKUPS` has the rest.
- HOST=0.0.0.0 serves other machines, and PORT is 8080 by default. HOSTS lists the names that people call it by, separated by commas, such as deals.example.com. The server refuses any other, apart from an address or a local name such as localhost.
- STET_BEHIND_PROXY=https says that a proxy in front of it handles TLS. With no proxy, as on a local network, set it to `none`. Passwords and cookies then travel unencrypted.
- DATA is the folder that it saves in, which has to be on a disk that lasts. After the first start, set DATA_THERE=1, so that it won't start empty if that disk is missing. Back it up with `out/backup --from FOLDER --to NEW_FOLDER`, and never with cp.
- ADMIN_EMAIL and ADMIN_PASSWORD add a deal lead, whom ADMIN_NAME names. Use an address that's yours, since its mail can reset the password. If no lead can sign in, a new address adds another. Any lead can demote or disable the others.
- SMTP is the mail relay's HOST:PORT, and SMTP_LOGIN is user:password@HOST if it needs a login. MAIL_FROM is the sender's address, and SITE_URL is where a mail's links lead.
