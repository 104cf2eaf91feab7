// What a new line of history has to say. `State.rules` applies this, and like request_rules.stet,
// it shares no code with the mutations.
import ../share/route { Desk }
import ./request { Request, Signature, Verdict }
import ./state { Event }

// Whether the line tells all that happened to its request, and nothing that didn't. `before` is
// none for a new one.
pub fn tells_the_step(event: Event, before: Request?, after: Request) -> Bool {
  if event.revision != after.revision { return false }
  was = before
    else return event.happening == :proposed(after.proposal, []) and not after.is_withdrawn

  signature = Signature { signer_id: event.user_id, at: event.at, revision: event.revision }
  match event.happening {
    :proposed(proposal, cancelled) => {
      proposal == after.proposal
        and proposal != was.proposal
        and not after.is_withdrawn
        and cancelled.has(:editor) == is_lost(was.editor, after.editor)
        and cancelled.has(:accessibility) == is_lost(was.accessibility, after.accessibility)
        and not cancelled.has(:production)
    }
    :approved(desk) => after == with_verdict(was, desk, :approved(signature))
    :sent_back(desk, note) => after == with_verdict(was, desk, :sent_back(signature, note))
    :withdrawn => after == Request { ..was, is_withdrawn: true }
    :noted(_) => after == was
  }
}

fn is_lost(before: Verdict, after: Verdict) -> Bool {
  before is :approved(_) and after is not :approved(_)
}

pub fn with_verdict(request: Request, desk: Desk, verdict: Verdict) -> Request {
  match desk {
    :editor => Request { ..request, editor: verdict }
    :accessibility => Request { ..request, accessibility: verdict }
    :production => Request { ..request, production: verdict }
  }
}
