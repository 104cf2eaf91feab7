// The words for how far a request has got. `tone` is the class that colors each.

// The request as a whole.
pub table Stage | label: Str         | tone: Literal {
  in_review     | "In review"        | "neutral"
  sent_back     | "Sent back"        | "warning"
  ready         | "Ready to release" | "primary"
  released      | "Released"         | "success"
  withdrawn     | "Withdrawn"        | "muted"
}

// The request at one desk.
pub table Standing | label: Str           | tone: Literal {
  not_needed       | "Not needed"         | "muted"
  waiting          | "Waiting"            | "primary"
  not_yet          | "Signs last"         | "muted"
  approved         | "Approved"           | "success"
  cancelled        | "Approval cancelled" | "warning"
  sent_back        | "Sent back"          | "warning"
  released         | "Released"           | "success"
  unsigned         | "Not signed"         | "muted"
}

// The lists on the first screen.
pub table Tray | label: Str  | when_empty: Str {
  open         | "Open"      | "There are no open requests."
  your_turn    | "Your turn" | "Nothing is waiting for you."
  released     | "Released"  | "Nothing has been released yet."
  withdrawn    | "Withdrawn" | "Nothing has been withdrawn."
}
