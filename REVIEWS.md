# Reviews

## 2027-01-09, at fcf3dd8
I found three small bugs, and none in closing, evening out, questions or the time to ask.

**Tried on the built server:** strangers and the wrong role, repeated calls, 130 questions at once, two leads disabling each other, a kill and restart, data from two earlier builds, a mail relay that's down or refuses one address, names in many scripts, and a plane with 6,000 releases. **Tried on the page:** dialogs left open during a teammate's change, lost replies, a reload while typing, cut-offs at both bounds and across a change of clocks, tabs left for days, odd registrations in the record's filter, random clicks and a phone's width. A bidder's open tab was sent nothing while its rival asked, was sent a sheet and withdrew.

### Bugs
1. **A rival's name in half-width katakana reaches a bidder with no warning.**
   - Input: Tern and ソラシドエア (short name ソラシド) are bidding on EI-GXA. A member of the team who isn't a lead releases a draft that says "ｿﾗｼﾄﾞからの質問について" to Tern.
   - Right answer: it's refused, as it is with "ソラシド", or with a full-width "Ｃｏｒｖｕｓ". Bidders never see who their rivals are (SPEC.md), and a draft with a bidder's current name can't be released (NOTES.md). This isn't among README.md's limits of the search, and the app itself refuses a second bidder called ｿﾗｼﾄﾞ as the same name.
   - What it did: it released the sheet, Tern's room has the name, and the plane's page points out nothing. "As 𝐂𝐨𝐫𝐯𝐮𝐬 asked", in the bold letters that get pasted from social media, does the same.
2. **A Turkish firm can be added twice, by typing its name in capitals.**
   - Input: add the bidder "Işık Havacılık" (Işık), and then "IŞIK HAVACILIK" (IŞIK).
   - Right answer: the second is refused, as "TERN AIR CARGO" is after "Tern Air Cargo". NOTES.md says that names are compared "in any case".
   - What it did: it added both. It also added "TÜRK HAVA YOLLARI" after "Türk Hava Yolları", and "İZMİR HAVA" after "İzmir Hava".
3. **Escape on the warning about a rival's name offers to discard typing, and then doesn't.**
   - Input: on a plane that Tern and Corvus are bidding on, with no releases, click Edit, change the model to "A320 ex Corvus" and save. At the warning, press Escape and then "Discard it".
   - Right answer: Escape just goes back to the form, since nothing was typed in the warning (the last of NOTES.md's "Other rules").
   - What it did: it asked "Discard what you've typed?". After "Discard it" the form was still open, with the rival's name still in it.

### For the owner to decide
I saw each of these. They look deliberate, or are gaps that README.md or NOTES.md names, but each could hurt someone.

- **Should the search ignore dots and spaces inside a name?** With JP Morgan bidding, "As J.P. Morgan asked" went to a rival with no warning, though the app refuses "J.P. Morgan" as a second bidder. So did "S.M.B.C." for SMBC, and "AirLease" for Air Lease. This is a likelier leak than bug 1.
- **Should a bidder's own name be searched?** Anyone on the team can rename Tern to "Tern Air Cargo (with Corvus Leasing)", and that heads Tern's room at once. Nothing is asked, despite rule 16.
- **Should a mistaken arrival start a firm's days?** The wrong person accepted Halcyon's invitation and was disabled at once. Five days after its release the right person first got in, and the plane closed straight away. By then the plane's page showed no warning.
- **Should the close wait after a withdrawal?** Corvus's room said "open until at least March 10". It was withdrawn on March 6 and the plane closed in the same second, so its mail ("If that's a mistake, tell the seller's deal team at once") came too late. Likewise, with no cut-off, a plane can close the moment that a firm is reinstated.
- **Should an unreleased correction hold up a close, or be named at it?** The lead is only told "1 draft will never be released", and bidding closes on a sheet that the team knows is wrong.
- **Should a sheet that's released after the cut-off allow a question?** Bidders get the whole minimum again for a late correction, but can't ask about it unless a lead moves the cut-off.
- **Should a latecomer's mail give its last time to ask?** A firm whose first sheet comes after the cut-off has 24 hours, as a reinstated one does, but its mail gives no time.
- **Should an edit of a plane go on the record?** Before the first release, anyone on the team can turn EI-GXA into EI-ZZZ, an ATR 72. No line is added, and earlier ones then say that Corvus was added to and withdrew from EI-ZZZ. The record's page says "Nobody can edit it".
- **Should the team be told of mail that's refused?** A release's mail to an address that the relay refused was given up, and only the server's log says so.
- **Are these limits acceptable?** "ЕI-GXA" with a Cyrillic Е is listed beside EI-GXA. A sheet that names a firm before it's added stays in a rival's room. A sheet that was read from the room's reply still shows as not opened. Evening out 7,800 releases that each need a confirmation fails with "the request is too large".

## 2027-01-09, at d1af8b4
A second review, of what the first didn't try. I found four more bugs. The first lets a rival's name past the lead.

**Tried in Chromium, on the built server:** overlapping steps on a slow connection, a teammate's change during a save or under the warning about a name, a first visit from several time zones and languages, markup and control characters in questions, odd addresses for the record, signing out and going Back, two firms in one browser, an account disabled under an open dialog, and the lists and rooms of a sale with 200 people and 21,000 lines on its record. **Tried on the server alone:** 50 more spellings of names, telling a rival's address by the replies to a sign-in or a reset or by their timing, odd email addresses, ADMIN_EMAIL set to someone who already has an account, two servers on one folder, and a data file that's cut short, damaged or missing. I couldn't try README.md's backup, since this copy of Stet lacks the tools for `stet deploy`.

### Bugs
1. **On a slow connection, confirming one mention also confirms another that the lead never answered.**
   - Input: Tern and Corvus are bidding on EI-GXA and EI-GXB. Corvus alone has "Osprey, which is also bidding, inspected it in May." about the first, and "The Boeing manuals are complete." about the second. Osprey Capital (Osprey) and Boeing Capital (Boeing) are then added as bidders. With each reply taking 4 seconds, a lead on the Planes screen clicks "Make 1 release" and "Even it out" for EI-GXA, and straight away does the same for EI-GXB. The warning about Osprey shows for a second or so, and the one about Boeing replaces it. The lead confirms that one.
   - Right answer: only EI-GXB is evened out, and the lead is still asked about Osprey. "Nothing changes unless a lead confirms just those mentions", and "A confirmation covers one step" (NOTES.md, and its rule 16).
   - What it did: it evened out both. Tern has the sheet that names Osprey for good, and the record says that the lead confirmed it. Replies that take 1 second are slow enough for two clicks on "Reinstate": with two withdrawn firms that have no sheets and the model "A320 (ex Corvus)", one confirmation reinstated both.
2. **A rival's name in decomposed Korean or Japanese reaches a bidder with no warning.**
   - Input: Tern and 대한항공 are bidding on EI-GXA. A member of the team who isn't a lead releases "대한항공의 질문" to Tern, with the text in Unicode's decomposed form (NFD), as when it's pasted from a Mac's file name. The two forms are the same text to a reader.
   - Right answer: it's refused, as the same words are when typed (NOTES.md). It isn't a misspelling or any other of README.md's limits, and the app refuses a second bidder of that name in that form.
   - What it did: it released the sheet, and the plane's page points out nothing. "ソラシドから" in that form does the same for ソラシド. The first review's bug 1 is like it, but is about other characters.
3. **A draft in Hindi is refused for a name that isn't in it.**
   - Input: with the bidder टाटा समूह (short name टाटा, Tata), a lead releases a draft that says "सीट टूटी है" (the seat is broken).
   - Right answer: it's released. A name in another script counts inside a word (NOTES.md), but टाटा is nowhere in this text: टूटी has other vowels.
   - What it did: it said "This sheet names टाटा, which is a bidder. Take the name out, and then release it." There's no name to take out, and a lead can't overrule it. "छोटा टायर" (small tyre) is refused too.
4. **Dates are garbled for the first seconds of a first visit.**
   - Input: a bidder in Dublin opens its room for the first time, in January, on a slow connection (50 KB/s).
   - Right answer: "Open until at least Thu, Jan 14, 2:53 AM", with the zone at most once.
   - What it did: for about two seconds it said "Open until at least Thu UTC, Jan 14 UTC, 2:53 AM UTC", and each sheet had "Jan 9 UTC, 2:53 AM UTC". It then put itself right. A browser in New York didn't show it.

### For the owner to decide
I saw each of these. An owner could have wanted them, but each could hurt someone.

- **Should "Download" follow the record's filter?** With the record filtered to Tern, it's still the whole sale's, with every rival's name and questions, and nothing says so. Someone who sends a losing bidder "its" record gives its rivals away.
- **Should the team be warned before it answers with a sheet that has been corrected?** Corvus had the correction "4,800 cycles left". Tern's question was answered, for good, with the old "8,400 cycles left", and nothing on the question's screen said that it was corrected. Tern is still owed the correction before a close.
- **Should the record tell two sheets of one title apart?** A sheet and its correction were both called "Engines". Their lines read the same, so the record doesn't show which one a bidder was sent or opened.
- **Should the record's filter follow a rename?** After Corvus became Raven, filtering by Raven Leasing showed only the rename, and none of the sheets that the firm had been sent.
- **Should a lead be able to overrule the search on a draft?** With Air Lease bidding, "It was delivered by air. Lease ends in May." can't be released by anyone until it's reworded.
- **Are these twins acceptable?** EI-GXA and 9H-GXA were both listed with one model and serial number, as a re-registered plane would be, so its rivals could be split between the two. "Avolon" (Avolon Holdings) was added beside "Avolon Holdings" (Avolon).
