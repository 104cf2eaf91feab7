import ../share/fixtures { fewer_words, other_words, passage_of, rye_table, same_words }
import ./proposals { proposing, replacing }

const now = Moment.epoch()

fn fully_approved() -> Request {
  var request = Request("bread", proposing(:list, fewer_words), now)
  request.approve(:editor, "ed", now)
  request.approve(:accessibility, "ada", now)
  request
}

fn approvals(request: Request) -> List<Desk> {
  Desk.all.filter(desk => request.verdict(desk) is :approved(_))
}

fn approvals_after(revisions: [Proposal]) -> List<Desk> {
  var request = fully_approved()
  for proposal in revisions { request.revise(proposal, rye_table, now) }
  approvals(request)
}

test "a revision cancels just the approvals of what it alters" {
  expect approvals_after([proposing(:list, other_words)]) == [:accessibility]
  expect approvals_after([proposing(:paragraph, fewer_words)]) == [:editor]
  expect approvals_after([proposing(:paragraph, other_words)]) == []
  expect approvals_after([proposing(:list, "- Rye 300 g\n- Salt 9 g")]) == [:editor, :accessibility]
}

test "putting the old words or kind back doesn't bring an approval back" {
  expect approvals_after([proposing(:paragraph, other_words), proposing(:list, fewer_words)]) == []
}

test "a revision can take a desk off the route, or put one on it" {
  var request = fully_approved()
  request.revise(proposing(:list, same_words), rye_table, now)
  expect request.has_its_approvals()
  expect request.approve(:editor, "ed", now) fails Obstacle.off_route

  request.revise(proposing(:list, other_words), rye_table, now)
  expect request.approve(:production, "max", now) fails Obstacle.approvals_missing
}

test "sending back takes an approval away, and any revision asks for it again" {
  var request = fully_approved()
  request.send_back(:editor, "ed", now, "Where's the footnote?")
  expect request.approve(:production, "max", now) fails Obstacle.approvals_missing
  request.revise(
    Proposal { ..request.proposal, reason: "The footnote is in the endnotes." },
    rye_table,
    now,
  )
  expect request.editor is :pending and approvals(request) == [:accessibility]
}

test "nothing happens to a request once it's released or withdrawn" {
  var request = fully_approved()
  why = each(Obstacle.released, Obstacle.withdrawn)
  if why is :released { request.approve(:production, "max", now) } else { request.withdraw() }

  expect request.revise(proposing(:list, other_words), rye_table, now) fails e and e == why
  expect request.withdraw() fails e and e == why
  for desk in Desk.all {
    expect request.approve(desk, "max", now) fails e and e == why
    expect request.send_back(desk, "max", now, "Wait.") fails e and e == why
  }
}

// ## Whatever steps a request takes

// Each puts the dose at the _. The columns were counted by hand.
table Layout | pattern: Str                              | column: Int? {
  adult      | "Drug | Adult | Child\nAspirin | _ |"     | 2
  child      | "Drug | Adult | Child\nAspirin | | _"     | 3
  adult_tabs | "Drug\tAdult\tChild\nAspirin\t_"          | 2
  child_tabs | "Drug\tAdult\tChild\nAspirin\t\t_"        | 3
  indented   | "Drug | Adult | Child\nAspirin\n\t\t_"    | 3
  run_in     | "Drug | Adult | Child\nAspirin _"         | 1
  flat       | "Drug Adult Child\nAspirin _"             | none
  bulleted   | "•\tDrug Adult Child\n•\tAspirin\n\t•\t_" | none
}

data Sketch { layout: Layout, is_table: Bool, is_doubled: Bool }

fn Sketch.passage(self) -> Passage {
  text = @layout.pattern.replace("_", if @is_doubled { "10 mg" } else { "5 mg" })
  passage_of(if @is_table { :table } else { :list }, text)
}

type Alteration = layout(Layout) | kind | dose

fn Sketch.alter(edit self, alteration: Alteration) {
  match alteration {
    :layout(layout) => @layout = layout
    :kind => @is_table = not @is_table
    :dose => @is_doubled = not @is_doubled
  }
}

fn is_moved(printed: Sketch, proposed: Sketch) -> Bool {
  printed.layout.column is some(from) and proposed.layout.column is some(to) and from != to
}

type Step = approve(Desk) | send_back(Desk) | correct(Alteration) | rework(Alteration)

test "whatever differs from the first or the current original is released only as it was approved" (
  first: Sketch,
  steps: List<Step>,
) {
  var printed = first, proposed = first, approved = Map<Desk, Sketch>()
  var request = Request("drugs", replacing(first.passage(), first.passage()), now)
  for step in steps {
    match step {
      :approve(desk) | :send_back(desk) if not request.route.needs(desk) => continue
      :approve(:production) => continue  // Nothing could follow that.
      :approve(desk) => request.approve(desk, "signer", now)
      :send_back(desk) => request.send_back(desk, "signer", now, "No.")
      :correct(alteration) => printed.alter(alteration)
      :rework(alteration) => proposed.alter(alteration)
    }

    match step {
      :approve(desk) => approved[desk] = proposed
      :send_back(desk) => _ = approved.swap_remove(desk)
      :correct(_) | :rework(_) =>
        request.revise(replacing(printed.passage(), proposed.passage()), first.passage(), now)
      else => {}
    }

    if not request.has_its_approvals() { continue }
    for original in [first, printed] {
      if is_moved(original, proposed) {
        expect approved.get(:editor) is some(seen) and seen.layout.column == proposed.layout.column
      }

      if original.is_doubled != proposed.is_doubled {
        expect approved.get(:editor)?.is_doubled == proposed.is_doubled
      }

      if original.is_table != proposed.is_table {
        expect approved.get(:accessibility)?.is_table == proposed.is_table
      }
    }
  }
}
