// How far a request has got, as the screens describe it.
import ../share/status { Stage, Standing }
import ../share/route { Desk }
import ./request { Request }

pub fn stage(request: Request) -> Stage {
  if request.is_released() { return :released }
  if request.is_withdrawn { return :withdrawn }
  if Desk.all.any(desk => request.verdict(desk) is :sent_back(_, _)) { return :sent_back }
  if request.has_its_approvals() { :ready } else { :in_review }
}

pub fn standing(request: Request, desk: Desk) -> Standing {
  if not request.route.needs(desk) { return :not_needed }
  match request.verdict(desk) {
    :approved(_) => if desk is :production { :released } else { :approved }
    :cancelled(_) => :cancelled
    :sent_back(_, _) => :sent_back
    :pending if request.is_withdrawn => :unsigned
    :pending if desk is :production and not request.has_its_approvals() => :not_yet
    :pending => :waiting
  }
}
