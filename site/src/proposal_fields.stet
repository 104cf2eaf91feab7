// The fields that a new request and a revision share, and a preview of what reviewers would see.
import editing { Draft }
import icons { Icon }
import ../../share/passage { Departure, Kind, Passage }
import ../../share/route { Route }
import ../../src/request { PrintPage, Proposal }
import ./cell_check_view { CellCheckView }
import ./draft_button { DraftButton }
import ./figures { ChangedOriginal, Plate }
import ./layout { Field }

// `notice` draws what there is to say about the page that has been entered.
pub view ProposalFields(edit proposal: Draft<Proposal>, children: view(), notice: view(PrintPage)) {
  <div class="about">
    children()
    <Field
      label="Title"
      placeholder="Table 3, Oven temperatures"
      value={edit @proposal.title}
      required
    />
    <div class="page"><Field label="Page in print" value={edit @proposal.page} required/></div>
  </div>
  if @proposal.page.value() is some(page) { notice(page) }
  <div class="passages">
    <div class="stack">
      <PassageFields side="Original" passage={edit @proposal.departure.original}/>
    </div>
    <div class="stack">
      <PassageFields side="Replacement" passage={edit @proposal.departure.replacement}/>
      <div class="row starters">
        if @proposal.departure.replacement.text.text().is_blank()
            and @proposal.departure.original.text.value() is some(printed) {
          <button
            type="button"
            class="small"
            on.click={@proposal.departure.replacement.text.set(printed)}
          >
            <Icon name={icons.clipboard_copy}/>"Start from the original"
          </button>
        }
        if @proposal.departure.original.kind.value() is some(:table) {
          <DraftButton
            printed={@proposal.departure.original.text.text()}
            replacement={edit @proposal.departure.replacement}
          />
        }
      </div>
    </div>
  </div>
  <small class="muted">
    "Give each row or item a line, and put a tab or | between cells. Those don't count as words, but moving a word to another column is a change of words, and so is joining or splitting a row. Bullets don't count either, unless a row of cells opens without one. A dash before a number may be a minus, so start such an item with •. A numbered list numbers itself."
  </small>
  <div>
    <label>
      "Why won't it work on a small screen? (optional)"
      <textarea rows="2" value={edit @proposal.reason}></textarea>
    </label>
  </div>
}

view PassageFields(side: Str, edit passage: Draft<Passage>) {
  <div>
    <label>
      "{side} kind"
      <select value={edit @passage.kind} required>
        <option value="">"Choose a kind"</option>
        for kind in Kind.all { <option value={kind.name}>{kind.label}</option> }
      </select>
    </label>
  </div>
  <div>
    <label>
      "{side} text"
      <textarea class="passage" dir="auto" rows="8" value={edit @passage.text} required></textarea>
    </label>
  </div>
}

pub view RouteForecast(forecast: Route?) {
  <p class="forecast" role="status">
    <Icon name={icons.route}/>
    if forecast is some(route) {
      {describe_route(route.has_changed_words, route.has_changed_kind)}
    } else {
      "Fill in both passages to see who will sign."
    }
  </p>
}

table describe_route(has_changed_words: Bool, has_changed_kind: Bool) -> Str {
  true  | true  => "Words and kind changed: the editor and accessibility sign, then production."
  true  | false => "Words changed: the editor signs, then production."
  false | true  => "Kind changed: accessibility signs, then production."
  false | false => "Same words, same kind: only production signs."
}

pub view Preview(departure: Departure?, first_original: Passage? = none) {
  shown = departure else return

  <section>
    <h2>"What reviewers will see"</h2>
    if first_original is some(first) {
      <ChangedOriginal first={first} current={shown.original}/>
    }
    <CellCheckView first_original={first_original else shown.original} departure={shown}/>
    <Plate first={shown.original} second={shown.replacement}/>
  </section>
}
