# Reviews

## 2027-01-09, at fcf3dd8
I found three small bugs, and none in closing, evening out, questions or the time to ask.

**Tried on the built server:** strangers and the wrong role, repeated calls, 130 questions at once, two leads disabling each other, a kill and restart, data from two earlier builds, a mail relay that's down or refuses one address, names in many scripts, and a plane with 6,000 releases. **Tried on the page:** dialogs left open during a teammate's change, lost replies, a reload while typing, cut-offs at both bounds and across a change of clocks, tabs left for days, odd registrations in the record's filter, random clicks and a phone's width. A bidder's open tab was sent nothing while its rival asked, was sent a sheet and withdrew.

### Bugs
1. **A rival's name in half-width katakana reaches a bidder with no warning.**
   - Input: Tern and ソラシドエア (short name ソラシド) are bidding on EI-GXA. A member of the team who isn't a lead releases a draft that says "ｿﾗｼﾄﾞからの質問について" to Tern.
   - Right answer: it's refused, as it is with "ソラシド", or with a full-width "Ｃｏｒｖｕｓ". Bidders never see who their rivals are (SPEC.md), and a draft with a bidder's current name can't be released (NOTES.md). This isn't among README.md's limits of the search, and the app itself refuses a second bidder called ｿﾗｼﾄﾞ as the same name.
   - What it did: it released the sheet, Tern's room has the name, and the plane's page points out nothing. "As 𝐂𝐨𝐫𝐯𝐮𝐬 asked", in the bold letters that get pasted from social media, does the same.
2. **A Turkish firm can be added twice, by typing its name in capitals.**
   - Input: add the bidder "Işık Havacılık" (Işık), and then "IŞIK HAVACILIK" (IŞIK).
   - Right answer: the second is refused, as "TERN AIR CARGO" is after "Tern Air Cargo". NOTES.md says that names are compared "in any case".
   - What it did: it added both. It also added "TÜRK HAVA YOLLARI" after "Türk Hava Yolları", and "İZMİR HAVA" after "İzmir Hava".
3. **Escape on the warning about a rival's name offers to discard typing, and then doesn't.**
   - Input: on a plane that Tern and Corvus are bidding on, with no releases, click Edit, change the model to "A320 ex Corvus" and save. At the warning, press Escape and then "Discard it".
   - Right answer: Escape just goes back to the form, since nothing was typed in the warning (the last of NOTES.md's "Other rules").
   - What it did: it asked "Discard what you've typed?". After "Discard it" the form was still open, with the rival's name still in it.

### For the owner to decide
I saw each of these. They look deliberate, or are gaps that README.md or NOTES.md names, but each could hurt someone.

- **Should the search ignore dots and spaces inside a name?** With JP Morgan bidding, "As J.P. Morgan asked" went to a rival with no warning, though the app refuses "J.P. Morgan" as a second bidder. So did "S.M.B.C." for SMBC, and "AirLease" for Air Lease. This is a likelier leak than bug 1.
- **Should a bidder's own name be searched?** Anyone on the team can rename Tern to "Tern Air Cargo (with Corvus Leasing)", and that heads Tern's room at once. Nothing is asked, despite rule 16.
- **Should a mistaken arrival start a firm's days?** The wrong person accepted Halcyon's invitation and was disabled at once. Five days after its release the right person first got in, and the plane closed straight away. By then the plane's page showed no warning.
- **Should the close wait after a withdrawal?** Corvus's room said "open until at least March 10". It was withdrawn on March 6 and the plane closed in the same second, so its mail ("If that's a mistake, tell the seller's deal team at once") came too late. Likewise, with no cut-off, a plane can close the moment that a firm is reinstated.
- **Should an unreleased correction hold up a close, or be named at it?** The lead is only told "1 draft will never be released", and bidding closes on a sheet that the team knows is wrong.
- **Should a sheet that's released after the cut-off allow a question?** Bidders get the whole minimum again for a late correction, but can't ask about it unless a lead moves the cut-off.
- **Should a latecomer's mail give its last time to ask?** A firm whose first sheet comes after the cut-off has 24 hours, as a reinstated one does, but its mail gives no time.
- **Should an edit of a plane go on the record?** Before the first release, anyone on the team can turn EI-GXA into EI-ZZZ, an ATR 72. No line is added, and earlier ones then say that Corvus was added to and withdrew from EI-ZZZ. The record's page says "Nobody can edit it".
- **Should the team be told of mail that's refused?** A release's mail to an address that the relay refused was given up, and only the server's log says so.
- **Are these limits acceptable?** "ЕI-GXA" with a Cyrillic Е is listed beside EI-GXA. A sheet that names a firm before it's added stays in a rival's room. A sheet that was read from the room's reply still shows as not opened. Evening out 7,800 releases that each need a confirmation fails with "the request is too large".
