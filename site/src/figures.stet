// Two passages as numbered figures in a workshop manual. Each change has a balloon on a leader
// line, and an entry in the key under its figure.
import ../../share/comparison { Callout, Figure, Line, Span, compare, without_callouts }
import ../../share/difference { is_changed_original }
import ../../share/passage { Departure, Passage }

pub view Plate(
  first: Passage,
  second: Passage,
  first_caption: Str = "As printed",
  second_caption: Str = "As proposed",
  first_number: Int = 1,
) {
  live figures = compare(Departure { original: first, replacement: second })

  <div class="plate">
    <FigureWithKey
      figure={@figures.original}
      change="lost"
      number={first_number}
      caption={first_caption}
    />
    <FigureWithKey
      figure={@figures.replacement}
      change="added"
      number={first_number + 1}
      caption={second_caption}
    />
  </div>
}

// Tells a reviewer that the figures don't start from the original that was first submitted.
pub view ChangedOriginal(first: Passage, current: Passage) {
  var is_shown = false

  if not is_changed_original(first, current) { return }
  <div class="changed-original stack">
    <div class="alert warning row">
      <strong>"The original was changed after this request was first submitted."</strong>
      <button
        type="button"
        class="small end screen-only"
        aria-expanded={@is_shown}
        on.click={@is_shown = not @is_shown}
      >
        if @is_shown { "Hide the first original" } else { "Show the first original" }
      </button>
    </div>
    if @is_shown {
      <figure>
        <div class="drawing kind-{first.kind.name}" dir="auto">
          <Drawing figure={without_callouts(first)} lit={none}/>
        </div>
        <figcaption>"The original as first submitted: {first.kind.label.lower_ascii()}"</figcaption>
      </figure>
    }
  </div>
}

// `change` is what has happened to the words that only this figure has.
view FigureWithKey(figure: Figure, change: Literal, number: Int, caption: Str) {
  var pointed_at: Int? = none

  <div class="column {change}">
    <figure>
      <div class="drawing kind-{figure.kind.name}" dir="auto">
        <Drawing figure={figure} lit={@pointed_at}/>
      </div>
      <figcaption><b>"Fig. {number}"</b>" {caption}: {figure.kind.label.lower_ascii()}"</figcaption>
    </figure>
    <div class="key">
      <h3>{count_line(figure, change)}</h3>
      <ol>
        for callout in figure.callouts {
          <li
            class.rearranged={callout.change is not some(:lost | :added)}
            on.pointerenter={@pointed_at = callout.number}
            on.pointerleave={@pointed_at = none}
          >
            <KeyEntry callout={callout}/>
          </li>
        }
      </ol>
    </div>
  </div>
}

fn count_line(figure: Figure, change: Str) -> Text {
  (count, moved) = (figure.lost_or_added_count(), figure.moved_count())
  amount = if count == 0 { "No words" } else { count.with_noun("word or mark", "words and marks") }
  (joins, splits) = (figure.seam_count(:joined), figure.seam_count(:split))
  var line = "{amount} {change}"
  if moved > 0 { line.add(", {moved.with_commas()} moved") }
  if joins > 0 { line.add(", {joins.with_noun("join", "joins")}") }
  if splits > 0 { line.add(", {splits.with_noun("split", "splits")}") }
  line
}

view KeyEntry(callout: Callout) {
  <span class="balloon">"{callout.number}"</span>
  <q>{callout.text}</q>
  if callout.seam is some(:joined) {
    <small class="rearrangement">"joined to the line before"</small>
  }
  if callout.seam is some(:split) { <small class="rearrangement">"split onto a new line"</small> }
  if callout.change is some(:moved(from, to)) {
    <small class="rearrangement">"moved from column {from} to column {to}"</small>
  }
  if callout.has_footnote_mark() { <small class="badge warning">"Footnote"</small> }
}

view Drawing(figure: Figure, lit: Int?) {
  live column_count = figure.lines.map(line => line.cells.size).max() else 1

  match figure.kind {
    :table => {
      <table style.--columns="{@column_count}">
        <tbody>
          for row, line in figure.lines key row {
            <tr>
              for at, cell in line.cells key at {
                // A short row, such as a footnote, runs to the table's edge.
                span = if at == line.cells.size - 1 { @column_count - at } else { 1 }
                <td colspan={span}><Words spans={cell} lit={lit}/></td>
              }
            </tr>
          }
        </tbody>
      </table>
    }
    :list => <Bulleted lines={figure.lines} lit={lit}/>
    :numbered_list => <ol><Items lines={figure.lines} lit={lit}/></ol>
    else => <Paragraphs lines={figure.lines} lit={lit}/>
  }
}

// Where only some lines open with a bullet, the others are a title or a footnote, and not items.
view Bulleted(lines: [Line], lit: Int?) {
  runs = lines.chunks_by(line => line.has_bullet)

  for at, run in runs key at {
    if runs.size == 1 or run[0].has_bullet {
      <ul><Items lines={run} lit={lit}/></ul>
    } else {
      <Paragraphs lines={run} lit={lit}/>
    }
  }
}

view Items(lines: [Line], lit: Int?) {
  for row, line in lines key row {
    <li><Words spans={line.cells[0]} lit={lit}/></li>
  }
}

view Paragraphs(lines: [Line], lit: Int?) {
  for row, line in lines key row {
    <p><Words spans={line.cells[0]} lit={lit}/></p>
  }
}

view Words(spans: [Span], lit: Int?) {
  for at, span in spans key at {
    if span.follows_space { " " }
    if span.callout is some(callout) {
      is_lit = lit == callout.number
      match callout.change {
        some(:lost) => <del class.lit={is_lit}><CalledOut callout={callout}/></del>
        some(:added) => <ins class.lit={is_lit}><CalledOut callout={callout}/></ins>
        else => <mark class="rearranged" class.lit={is_lit}><CalledOut callout={callout}/></mark>
      }
    } else {
      {span.text}
    }
  }
}

// The balloon is tied to the first few letters, so a line can't break between them.
view CalledOut(callout: Callout) {
  Callout { number, text, .. } = callout
  start = text.first_bytes(4)

  <span class="leader"><span class="balloon">"{number}"</span>{start}</span>
  {text.strip_prefix(start) else ""}
}
