// One request, and each thing that can happen to it. These are plain functions on values. They
// don't ask who is calling, which is up to access.stet.
import ../share/lines { words }
import ../share/passage { Departure, Passage }
import ../share/places { columns, gaps, row_breaks }
import ../share/route { Desk, Route, is_revised_for, route_for, route_since }

// A form shows the message that follows each `where`.
pub type Title = Text
  where not it.is_blank() and it.char_count() <= 120, "Enter a title of up to 120 characters."

pub type PrintPage = Text
  where not it.is_blank() and it.char_count() <= 20, "Enter a page such as 42, xiv or 88–89."

pub type Reason = Text where it.char_count() <= 2_000, "Keep the reason to 2,000 characters."

pub type Note = Text
  where not it.is_blank() and it.char_count() <= 2_000, "Write a note of up to 2,000 characters."

// All that a converter writes, and can revise.
pub data Proposal { title: Title, page: PrintPage, reason: Reason, departure: Departure }

pub data Signature { signer_id: Text, at: Moment, revision: Int }

// Where a request stands with one desk. A cancelled approval is kept, to show what became of it.
pub type Verdict = pending | approved(Signature) | cancelled(Signature) | sent_back(Signature, Note)

pub fn Verdict.signature(self) -> Signature? {
  match self {
    :pending => none
    :approved(signature) | :cancelled(signature) | :sent_back(signature, _) => signature
  }
}

pub data Request {
  book_id: Text,
  proposal: Proposal,
  route: Route,
  revision: Int = 1,
  revised_at: Moment,
  editor: Verdict = :pending,
  accessibility: Verdict = :pending,
  production: Verdict = :pending,  // This desk's approval is the release.
  is_withdrawn: Bool = false,
}

// Why a request can't take a step, whoever asks.
pub table Obstacle  | message: Str {
  released          | "This request has been released, so it's frozen."
  withdrawn         | "This request has been withdrawn."
  off_route         | "This request doesn't need that approval."
  approvals_missing | "This request can't be released until every approval it needs is current."
}

pub fn Request.new(book_id: Str, take proposal: Proposal, now: Moment) -> Request {
  route = route_for(proposal.departure)
  Request { book_id, proposal, route, revised_at: now }
}

pub fn Request.verdict(self, desk: Desk) -> Verdict {
  match desk {
    :editor => @editor
    :accessibility => @accessibility
    :production => @production
  }
}

pub fn Request.is_released(self) -> Bool { @production is :approved(_) }

pub fn Request.is_open(self) -> Bool {
  // The claims below rest on this, and would all hold if no request were ever open.
  claim result != (@production is :approved(_) or @is_withdrawn)

  not @is_released() and not @is_withdrawn
}

pub fn Request.has_its_approvals(self) -> Bool {
  (@editor is :approved(_) or not @route.needs(:editor))
    and (@accessibility is :approved(_) or not @route.needs(:accessibility))
}

pub fn Request.check_open(self) {
  if @is_released() { fail Obstacle.released }
  if @is_withdrawn { fail Obstacle.withdrawn }
}

pub fn Request.approve(edit self, desk: Desk, signer_id: Str, now: Moment) {
  // The manager can release exactly when every approval that the request needs is current.
  claim if desk is :production {
    succeeds
      == (old @is_open()
        and (if old @route.has_changed_words { old @editor is :approved(_) })
        and (if old @route.has_changed_kind { old @accessibility is :approved(_) }))
  }

  claim if desk is not :production { succeeds == (old @is_open() and old @route.needs(desk)) }
  claim if succeeds { @verdict(desk) is :approved(_) }

  @check_open()
  if desk is :production and not @has_its_approvals() { fail Obstacle.approvals_missing }
  @decide(desk, :approved(Signature { signer_id, at: now, revision: @revision }))
}

pub fn Request.send_back(edit self, desk: Desk, signer_id: Str, now: Moment, note: Note) {
  @check_open()
  @decide(desk, :sent_back(Signature { signer_id, at: now, revision: @revision }, note))
}

fn Request.decide(edit self, desk: Desk, take verdict: Verdict) {
  if not @route.needs(desk) { fail Obstacle.off_route }
  match desk {
    :editor => @editor = verdict
    :accessibility => @accessibility = verdict
    :production => @production = verdict
  }
}

pub fn Request.revise(edit self, proposal: Proposal, first_original: Passage, now: Moment) {
  spec keeps_words = both_words(proposal.departure) == both_words(old @proposal.departure)
    and has_no_new_columns_or_row_breaks(
      old @proposal.departure.original,
      proposal.departure.original,
    )
    and has_no_new_columns_or_row_breaks(
      old @proposal.departure.replacement,
      proposal.departure.replacement,
    )
  spec keeps_kinds = both_kinds(proposal.departure) == both_kinds(old @proposal.departure)
  claim succeeds == old @is_open()
  claim if succeeds {
    identical(@proposal, proposal) and @route == route_since(first_original, proposal.departure)
  }

  claim if succeeds {
    (@editor is :approved(_)) == (old @editor is :approved(_) and keeps_words)
  }

  claim if succeeds {
    (@accessibility is :approved(_)) == (old @accessibility is :approved(_) and keeps_kinds)
  }

  // Revising only a kind leaves the editor's approval standing, whatever the columns.
  claim if old @editor is :approved(_)
      and proposal.departure.original.text == old @proposal.departure.original.text
      and proposal.departure.replacement.text == old @proposal.departure.replacement.text {
    @editor == old @editor
  }

  @check_open()
  (before, after) = (@proposal.departure, proposal.departure)
  @editor = @editor.after_revision(is_revised_for(:editor, before, after))
  @accessibility = @accessibility.after_revision(is_revised_for(:accessibility, before, after))
  @production = :pending
  @route = route_since(first_original, after)
  @proposal = proposal
  @revision += 1
  @revised_at = now
}

spec fn both_words(departure: Departure) -> (List<Text>, List<Text>) {
  (words(departure.original.text), words(departure.replacement.text))
}

// A passage whose cells were all taken away has neither.
spec fn has_no_new_columns_or_row_breaks(before: Passage, after: Passage) -> Bool {
  columns(after.text).is_empty()
    or (columns(after.text) == columns(before.text)
      and row_breaks(gaps(after.text)) == row_breaks(gaps(before.text)))
}

spec fn both_kinds(departure: Departure) -> (passage.Kind, passage.Kind) {
  (departure.original.kind, departure.replacement.kind)
}

// Any revision answers a sending back, even one that only gives a better reason.
fn Verdict.after_revision(self, alters_what_was_signed: Bool) -> Verdict {
  match self {
    :approved(signature) if alters_what_was_signed => :cancelled(signature)
    :sent_back(_, _) => :pending
    else => self
  }
}

pub fn Request.withdraw(edit self) {
  @check_open()
  @is_withdrawn = true
}
