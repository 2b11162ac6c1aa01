// The kinds of line in the record.

pub table Happening | label: Str {
  minimum_set       | "Minimum set"
  edited            | "Plane edited"
  entered           | "Bidder added"
  arrived           | "Bidder arrived"
  withdrew          | "Bidder withdrew"
  reinstated        | "Bidder reinstated"
  renamed           | "Bidder renamed"
  confirmed         | "Mention confirmed"
  released          | "Sheet released"
  opened            | "Sheet opened"
  asked             | "Question asked"
  answered          | "Question answered"
  declined          | "Question declined"
  taken_back        | "Question taken back"
  cut_off_set       | "Cut-off set"
  closed            | "Bidding closed"
}
