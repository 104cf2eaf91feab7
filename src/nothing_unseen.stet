// Proves that the harm that all this is meant to prevent can't happen: an ebook goes out with
// words, columns, rows or a kind that weren't printed, and that no reviewer was shown. Nothing
// calls this code, since it's only there to be proved.
import ../share/lines { words }
import ../share/passage { Departure, Kind, Passage }
import ../share/places { Gap, columns, gaps, has_a_seam, row_breaks }
import ../share/route { route_for, route_since }
import ./request { Proposal, Request }

// Both reviewers approve, and the converter then revises any number of times before the manager
// releases. Either original may be what was printed.
pub fn releases_nothing_unseen(shown: Proposal, revisions: [Proposal], now: Moment) -> Bool {
  claim result

  (first, seen) = (shown.departure.original, Reading(shown.departure.replacement))
  var request = Request("book", shown, now), latest = seen
  request.approve(:editor, "editor", now) catch _ {}  // Either desk may be off the route.
  request.approve(:accessibility, "reviewer", now) catch _ {}
  for proposal in revisions {
    invariant request.route == route_since(first, request.proposal.departure)
    invariant latest.kind == request.proposal.departure.replacement.kind
    invariant latest.words == words(request.proposal.departure.replacement.text)
    invariant latest.columns == columns(request.proposal.departure.replacement.text)
    invariant latest.gaps == gaps(request.proposal.departure.replacement.text)
    invariant if request.editor is :approved(_) { latest.has_nothing_new_since(seen) }
    invariant if request.accessibility is :approved(_) { latest.kind == seen.kind }

    (previous, was_approved) = (copy latest, request.editor is :approved(_))
    request.revise(proposal, first, now) catch _ { return true }
    latest = Reading(request.proposal.departure.replacement)

    // Her approval outlasts only a revision with nothing new, so no run of them has anything new.
    prove if request.editor is :approved(_) {
      was_approved and latest.has_nothing_new_since(previous)
    }
  }

  departure = copy request.proposal.departure
  (printed, current) = (Reading(first), Reading(departure.original))
  first_route = route_for(Departure { ..departure, original: first })
  current_route = route_for(departure)

  // The saved route has each desk that either original calls for.
  prove request.route.needs(:editor) == (first_route.needs(:editor) or current_route.needs(:editor))
  prove request.route.needs(:accessibility) or not first_route.needs(:accessibility)

  // So with no accessibility reviewer, the kind is that of both originals.
  prove request.route.has_changed_kind or latest.kind == printed.kind
  prove request.route.has_changed_kind or latest.kind == current.kind

  // Where an original doesn't call for the editor, none of its rows was joined or split.
  prove first_route.needs(:editor) or not has_a_seam(printed.gaps, latest.gaps)
  prove current_route.needs(:editor) or not has_a_seam(current.gaps, latest.gaps)

  // Nor was a word changed or moved, so the replacement reads as that original does.
  prove first_route.needs(:editor) or latest.is_worded_as(printed)
  prove current_route.needs(:editor) or latest.is_worded_as(current)

  // For the other desks, a release needs approvals, which the invariants tie to what was seen.
  request.approve(:production, "manager", now) catch _ { return true }
  latest.is_printed_or_seen(printed, seen) and latest.is_printed_or_seen(current, seen)
}

// What a reader takes from a passage.
data Reading { kind: Kind, words: List<Text>, columns: List<Int>, gaps: List<Gap> }

fn Reading.new(of: Passage) -> Reading {
  claim if result.columns.is_empty() { result.gaps.is_empty() }

  Reading { kind: of.kind, words: words(of.text), columns: columns(of.text), gaps: gaps(of.text) }
}

fn Reading.is_printed_or_seen(self, printed: Reading, seen: Reading) -> Bool {
  (@is_worded_as(printed) or (@has_nothing_new_since(seen) and @has_the_rows_of(seen)))
    and (@kind == printed.kind or @kind == seen.kind)
}

fn Reading.is_worded_as(self, printed: Reading) -> Bool {
  @words == printed.words
    and (@columns.is_empty() or printed.columns.is_empty() or @columns == printed.columns)
    and @has_the_rows_of(printed)
}

fn Reading.has_nothing_new_since(self, seen: Reading) -> Bool {
  @words == seen.words
    and (@columns.is_empty()
      or (@columns == seen.columns and row_breaks(@gaps) == row_breaks(seen.gaps)))
}

// Two neighboring words that have to do with a row in either passage share a line in both, or in
// neither.
fn Reading.has_the_rows_of(self, other: Reading) -> Bool {
  claim result != has_a_seam(other.gaps, @gaps)
  claim if row_breaks(@gaps) == row_breaks(other.gaps) { result }

  every at in 0..min(@gaps.size, other.gaps.size) {
    @gaps[at].breaks_the_line == other.gaps[at].breaks_the_line
      or not (@gaps[at].touches_a_row or other.gaps[at].touches_a_row)
  }
}
