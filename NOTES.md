# Notes

## Open questions
- **Does a release to a bidder who has since withdrawn count as "the latest release"?** We say no. The days are counted from the latest release to a remaining bidder, since the wait is there to protect them.
- **What is a day?** We say a full 24 hours, so that it's the same in every time zone. Weekends and holidays count.
- **Is there one minimum for the whole sale?** We give each plane its own, from 1 to 90 days.
- **Can bidding close on a plane that has no remaining bidders, or whose bidders have no sheets?** We say no, since there's no release to count from.
- **Are bids made here?** We say no. The app records that bidding has closed, and holds no offers.

## Rules that must always hold
There are three kinds of people, and everyone joins by invitation.

| Who | Sees | Does |
|-|-|-|
| A bidder's people | Their own room: the planes that their firm is bidding on, and the sheets released to it | Read those sheets |
| The deal team | The whole sale | Add planes and bidders, invite bidders' people, write and release sheets, and record withdrawals |
| A deal lead | The whole sale | All that the team does. Only a lead closes bidding, or changes who is on the team |

1. Bidding on a plane doesn't close until all its remaining bidders have had the same sheets for the minimum number of days, counted from the latest release.
2. A released sheet is never rewritten or deleted.
3. A release is never taken back or backdated, and only goes to a remaining bidder for that plane.
4. Bidders never see who their rivals are, how many there are, or what they've been told.
5. A bidder reads only the sheets that were released to it.
6. The releases that the app lists are enough to even things out, and each of them is needed.
7. Once a sheet about a plane has been released, nobody can shorten its minimum or change which aircraft it is.
8. Closing is final. After it, the plane's bidders and releases don't change.
9. Only the deal team changes the sale, and only a lead closes bidding.
10. Someone who acts for a bidder never moves to another bidder or to the deal team.
