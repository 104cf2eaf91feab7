// The rules that every saved change to a request has to follow. `State.rules` applies them. They
// don't share code with the mutations or with access.stet, apart from how passages are compared, so
// a slip there breaks a rule here.
import ../share/passage { Passage }
import ../share/roles { Role }
import ../share/route { Desk, is_revised_for, route_for, route_since }
import ./request { Request, Verdict }

// One change to one request. `before` is none for a new one.
pub data Change {
  id: Text,
  before: Request?,
  after: Request,
  author_id: Text,
  book_editor_id: Text?,
  user_id: Text,
  user_rank: Int,
}

// The route is chosen whenever the proposal is written, and stays until that's next revised.
pub fn Change.has_the_right_route(self, first_original: Passage?) -> Bool {
  departure = @after.proposal.departure
  before = @before else return @after.route == route_for(departure)
  if not @is_revision() { return @after.route == before.route }
  first_original is some(first) and @after.route == route_since(first, departure)
}

pub fn Change.is_proposed_by_its_author(self) -> Bool {
  is_same = @before is some(before)
    and before.proposal == @after.proposal
    and before.is_withdrawn == @after.is_withdrawn

  is_same or @user_id == @author_id
}

fn Change.is_revision(self) -> Bool {
  @before is some(before) and before.proposal != @after.proposal
}

// A signer's screen sends back only the number, so two proposals must never share one.
pub fn Change.numbers_its_revision(self) -> Bool {
  before = @before else return @after.revision == 1
  @after.revision == if @is_revision() { before.revision + 1 } else { before.revision }
}

pub fn Change.signs_the_current_revision(self) -> Bool {
  @at_every_desk((before, after) => {
    not is_newly_signed(before, after) or after.signature()?.revision == @after.revision
  })
}

pub fn Change.has_no_signature_by_its_author(self) -> Bool {
  @user_id != @author_id or @at_every_desk((before, after) => not is_newly_signed(before, after))
}

pub fn Change.has_the_right_signers(self) -> Bool {
  is_its_editor = @user_rank == Role.editor.rank and @book_editor_id == @user_id
  @is_signed_rightly(@before?.editor, @after.editor, is_its_editor)
    and @is_signed_rightly(
      @before?.accessibility,
      @after.accessibility,
      @user_rank == Role.accessibility.rank,
    )
    and @is_signed_rightly(@before?.production, @after.production, @user_rank == Role.manager.rank)
}

fn Change.is_signed_rightly(self, before: Verdict?, after: Verdict, is_their_desk: Bool) -> Bool {
  if before == after { return true }
  match after {
    :approved(signature) | :sent_back(signature, _) => {
      is_their_desk and signature.signer_id == @user_id and @before?.proposal == @after.proposal
    }
    :cancelled(signature) => before == Verdict.approved(signature)
    :pending => true
  }
}

// An approval never outlives what it was given for, and the author's changes cancel no other.
// Nobody else can take one away, except by signing that desk's sending back.
pub fn Change.cancels_just_what_it_revises(self) -> Bool {
  before = @before else return true
  (was, now) = (before.proposal.departure, @after.proposal.departure)
  @follows_revision(before.editor, @after.editor, is_revised_for(Desk.editor, was, now))
    and @follows_revision(
      before.accessibility,
      @after.accessibility,
      is_revised_for(Desk.accessibility, was, now),
    )
}

fn Change.follows_revision(self, before: Verdict, after: Verdict, is_revised: Bool) -> Bool {
  if is_revised { return after is not :approved(_) }
  is_signed_again = @user_id != @author_id and after is :approved(_) | :sent_back(_, _)
  before is not :approved(_) or after == before or is_signed_again
}

// A revision puts the request before that desk again. Otherwise only the desk can change its mind.
pub fn Change.respects_each_sending_back(self) -> Bool {
  @at_every_desk((before, after) => {
    if before is not some(:sent_back(_, _)) { return true }
    if @is_revision() {
      after is :pending
    } else {
      before == after or is_newly_signed(before, after)
    }
  })
}

pub fn Change.releases_only_what_is_approved(self) -> Bool {
  if @after.production is not :approved(_) { return true }
  (@after.editor is :approved(_) or not @after.route.has_changed_words)
    and (@after.accessibility is :approved(_) or not @after.route.has_changed_kind)
}

// Tests each desk's verdict before and after. A new request starts with none.
fn Change.at_every_desk(self, is_fine: fn(Verdict?, Verdict) -> Bool) -> Bool {
  is_fine(@before?.editor, @after.editor)
    and is_fine(@before?.accessibility, @after.accessibility)
    and is_fine(@before?.production, @after.production)
}

fn is_newly_signed(before: Verdict?, after: Verdict) -> Bool {
  after is :approved(_) | :sent_back(_, _) and before != after
}

pub fn is_frozen(request: Request) -> Bool {
  request.production is :approved(_) or request.is_withdrawn
}
