// How far a plane is from closing.

// `tone` is one of the look's classes.
pub table Stage    | label: Str         | tone: Literal {
  no_bidders       | "No bidders"       | "plain-tone"
  nothing_released | "Nothing released" | "plain-tone"
  uneven           | "Uneven"           | "warning"
  waiting          | "Even"             | "primary"
  ready            | "Ready to close"   | "success"
  closed           | "Closed"           | "plain-tone"
}
