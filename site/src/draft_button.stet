// Fills in the replacement with a list that's drafted from the original table.
import editing { Draft }
import icons { Icon }
import widgets/dialog
import ../../share/list_draft { draft_list }
import ../../share/passage { Passage }

data Refused { printed: Text, reason: Text }

pub view DraftButton(printed: Str, edit replacement: Draft<Passage>) {
  var refused: Refused? = none

  <button
    type="button"
    class="small"
    on.click={
      text = draft_list(printed) catch refusal {
        @refused = Refused { printed, reason: refusal.reason() }
        return
      }

      if @replacement.text.text().is_blank() or await confirm_overwriting() {
        @replacement.set(Passage { kind: :list, text })
      }
    }
  >
    <Icon name={icons.list}/>"Draft a list"
  </button>

  // The reason goes once the table is edited, since it may no longer be true.
  if @refused is some(last) and last.printed == printed {
    <p class="alert warning" role="alert">"A list can't be drafted. {last.reason}"</p>
  }
}

fn confirm_overwriting() -> Bool {
  await dialog.confirm(
    "Overwrite the replacement?",
    detail: "Its text and kind will be replaced by a list that's drafted from the table.",
    accept: "Overwrite",
  )
}
