// One request, and each thing that can happen to it. These are plain functions on values. They
// don't ask who is calling, which is up to access.stet.
import ../share/lines { words }
import ../share/passage { Departure, Passage }
import ../share/places { Gap, columns, gaps, has_a_seam, row_breaks }
import ../share/route { Desk, Route, is_revised_for, route_for, route_since }

// A form shows the message that follows each `where`.
pub type Title = Text
  where not it.is_blank() and it.char_count() <= 120, "Enter a title of up to 120 characters."

pub type PrintPage = Text
  where not it.is_blank() and it.char_count() <= 20, "Enter a page such as 42, xiv or 88–89."

pub type Reason = Text where it.char_count() <= 2_000, "Keep the reason to 2,000 characters."

pub type Note = Text
  where not it.is_blank() and it.char_count() <= 2_000, "Write a note of up to 2,000 characters."

// All that a converter writes, and can revise.
pub data Proposal { title: Title, page: PrintPage, reason: Reason, departure: Departure }

pub data Signature { signer_id: Text, at: Moment, revision: Int }

// Where a request stands with one desk. A cancelled approval is kept, to show what became of it.
pub type Verdict = pending | approved(Signature) | cancelled(Signature) | sent_back(Signature, Note)

pub fn Verdict.signature(self) -> Signature? {
  match self {
    :pending => none
    :approved(signature) | :cancelled(signature) | :sent_back(signature, _) => signature
  }
}

pub data Request {
  book_id: Text,
  proposal: Proposal,
  route: Route,
  revision: Int = 1,
  revised_at: Moment,
  editor: Verdict = :pending,
  accessibility: Verdict = :pending,
  production: Verdict = :pending,  // This desk's approval is the release.
  is_withdrawn: Bool = false,
}

// Why a request can't take a step, whoever asks.
pub table Obstacle  | message: Str {
  released          | "This request has been released, so it's frozen."
  withdrawn         | "This request has been withdrawn."
  off_route         | "This request doesn't need that approval."
  approvals_missing | "This request can't be released until every approval it needs is current."
}

pub fn Request.new(book_id: Str, take proposal: Proposal, now: Moment) -> Request {
  route = route_for(proposal.departure)
  Request { book_id, proposal, route, revised_at: now }
}

pub fn Request.verdict(self, desk: Desk) -> Verdict {
  match desk {
    :editor => @editor
    :accessibility => @accessibility
    :production => @production
  }
}

pub fn Request.is_released(self) -> Bool { @production is :approved(_) }

pub fn Request.is_open(self) -> Bool {
  // The claims below rest on this, and would all hold if no request were ever open.
  claim result != (@production is :approved(_) or @is_withdrawn)

  not @is_released() and not @is_withdrawn
}

pub fn Request.has_its_approvals(self) -> Bool {
  (@editor is :approved(_) or not @route.needs(:editor))
    and (@accessibility is :approved(_) or not @route.needs(:accessibility))
}

pub fn Request.check_open(self) {
  if @is_released() { fail Obstacle.released }
  if @is_withdrawn { fail Obstacle.withdrawn }
}

pub fn Request.approve(edit self, desk: Desk, signer_id: Str, now: Moment) {
  // The manager can release exactly when every approval that the request needs is current.
  claim if desk is :production {
    succeeds
      == (old @is_open()
        and (if old @route.has_changed_words { old @editor is :approved(_) })
        and (if old @route.has_changed_kind { old @accessibility is :approved(_) }))
  }

  claim if desk is not :production { succeeds == (old @is_open() and old @route.needs(desk)) }
  claim if succeeds { @verdict(desk) is :approved(_) }

  @check_open()
  if desk is :production and not @has_its_approvals() { fail Obstacle.approvals_missing }
  @decide(desk, :approved(Signature { signer_id, at: now, revision: @revision }))
}

pub fn Request.send_back(edit self, desk: Desk, signer_id: Str, now: Moment, note: Note) {
  @check_open()
  @decide(desk, :sent_back(Signature { signer_id, at: now, revision: @revision }, note))
}

fn Request.decide(edit self, desk: Desk, take verdict: Verdict) {
  if not @route.needs(desk) { fail Obstacle.off_route }
  match desk {
    :editor => @editor = verdict
    :accessibility => @accessibility = verdict
    :production => @production = verdict
  }
}

pub fn Request.revise(edit self, proposal: Proposal, first_original: Passage, now: Moment) {
  spec keeps_words = both_words(proposal.departure) == both_words(old @proposal.departure)
    and has_no_new_cells(old @proposal.departure.original, proposal.departure.original)
    and has_no_new_cells(old @proposal.departure.replacement, proposal.departure.replacement)
  spec keeps_kinds = both_kinds(proposal.departure) == both_kinds(old @proposal.departure)
  claim succeeds == old @is_open()
  claim if succeeds {
    identical(@proposal, proposal) and @route == route_since(first_original, proposal.departure)
  }

  claim if succeeds {
    (@editor is :approved(_)) == (old @editor is :approved(_) and keeps_words)
  }

  claim if succeeds {
    (@accessibility is :approved(_)) == (old @accessibility is :approved(_) and keeps_kinds)
  }

  // Revising only a kind leaves the editor's approval standing, whatever the columns.
  claim if old @editor is :approved(_)
      and proposal.departure.original.text == old @proposal.departure.original.text
      and proposal.departure.replacement.text == old @proposal.departure.replacement.text {
    @editor == old @editor
  }

  @check_open()
  (before, after) = (@proposal.departure, proposal.departure)
  @editor = @editor.after_revision(is_revised_for(:editor, before, after))
  @accessibility = @accessibility.after_revision(is_revised_for(:accessibility, before, after))
  @production = :pending
  @route = route_since(first_original, after)
  @proposal = proposal
  @revision += 1
  @revised_at = now
}

spec fn both_words(departure: Departure) -> (List<Text>, List<Text>) {
  (words(departure.original.text), words(departure.replacement.text))
}

spec fn has_no_new_cells(before: Passage, after: Passage) -> Bool {
  columns(after.text).is_empty()
    or (columns(after.text) == columns(before.text)
      and row_breaks(gaps(after.text)) == row_breaks(gaps(before.text)))
}

spec fn both_kinds(departure: Departure) -> (passage.Kind, passage.Kind) {
  (departure.original.kind, departure.replacement.kind)
}

// Any revision answers a sending back, even one that only gives a better reason.
fn Verdict.after_revision(self, alters_what_was_signed: Bool) -> Verdict {
  match self {
    :approved(signature) if alters_what_was_signed => :cancelled(signature)
    :sent_back(_, _) => :pending
    else => self
  }
}

pub fn Request.withdraw(edit self) {
  @check_open()
  @is_withdrawn = true
}

// The harm that all this is meant to prevent: an ebook goes out with words, columns, rows or a kind
// that weren't printed, and that no reviewer was shown. Here both reviewers approve, and the
// converter then revises any number of times before the manager releases. Either original may be
// what was printed. Nothing calls this, since it's only there to be proved.
pub fn releases_nothing_unseen(shown: Proposal, revisions: [Proposal], now: Moment) -> Bool {
  claim result

  (first, seen) = (shown.departure.original, Reading(shown.departure.replacement))
  var request = Request("book", shown, now), latest = seen
  request.approve(:editor, "editor", now) catch _ {}  // Either desk may be off the route.
  request.approve(:accessibility, "reviewer", now) catch _ {}
  for proposal in revisions {
    invariant request.route == route_since(first, request.proposal.departure)
    invariant latest.kind == request.proposal.departure.replacement.kind
    invariant latest.words == words(request.proposal.departure.replacement.text)
    invariant latest.columns == columns(request.proposal.departure.replacement.text)
    invariant latest.gaps == gaps(request.proposal.departure.replacement.text)
    invariant if request.editor is :approved(_) { latest.has_nothing_new_since(seen) }
    invariant if request.accessibility is :approved(_) { latest.kind == seen.kind }

    request.revise(proposal, first, now) catch _ { return true }
    latest = Reading(request.proposal.departure.replacement)
  }

  departure = copy request.proposal.departure
  (printed, current) = (Reading(first), Reading(departure.original))
  first_route = route_for(Departure { ..departure, original: first })
  current_route = route_for(departure)
  prove request.route.needs(:editor) == (first_route.needs(:editor) or current_route.needs(:editor))
  prove request.route.needs(:accessibility) or not first_route.needs(:accessibility)
  prove request.route.has_changed_kind or latest.kind == printed.kind
  prove request.route.has_changed_kind or latest.kind == current.kind
  prove first_route.needs(:editor) or not has_a_seam(printed.gaps, latest.gaps)
  prove current_route.needs(:editor) or not has_a_seam(current.gaps, latest.gaps)
  prove first_route.needs(:editor) or latest.is_worded_as(printed)
  prove current_route.needs(:editor) or latest.is_worded_as(current)
  request.approve(:production, "manager", now) catch _ { return true }
  latest.is_printed_or_seen(printed, seen) and latest.is_printed_or_seen(current, seen)
}

// What a reader takes from a passage.
data Reading { kind: passage.Kind, words: List<Text>, columns: List<Int>, gaps: List<Gap> }

fn Reading.new(of: Passage) -> Reading {
  claim if result.columns.is_empty() { result.gaps.is_empty() }

  Reading { kind: of.kind, words: words(of.text), columns: columns(of.text), gaps: gaps(of.text) }
}

fn Reading.is_printed_or_seen(self, printed: Reading, seen: Reading) -> Bool {
  (@is_worded_as(printed) or (@has_nothing_new_since(seen) and @has_the_rows_of(seen)))
    and (@kind == printed.kind or @kind == seen.kind)
}

fn Reading.is_worded_as(self, printed: Reading) -> Bool {
  @words == printed.words
    and (@columns.is_empty() or printed.columns.is_empty() or @columns == printed.columns)
    and @has_the_rows_of(printed)
}

fn Reading.has_nothing_new_since(self, seen: Reading) -> Bool {
  @words == seen.words
    and (@columns.is_empty()
      or (@columns == seen.columns and row_breaks(@gaps) == row_breaks(seen.gaps)))
}

// Two neighboring words that have to do with a row in either passage share a line in both, or in
// neither.
fn Reading.has_the_rows_of(self, other: Reading) -> Bool {
  claim result != has_a_seam(other.gaps, @gaps)
  claim if row_breaks(@gaps) == row_breaks(other.gaps) { result }

  every at in 0..min(@gaps.size, other.gaps.size) {
    @gaps[at].breaks_the_line == other.gaps[at].breaks_the_line
      or not (@gaps[at].touches_a_row or other.gaps[at].touches_a_row)
  }
}
