// What a visitor sees: the sign-in form, beside a small example of what the app does.
import ../../share/passage { Passage }
import ./figures { Plate }
import ./sign_in { SignInForm }

const printed = Passage { kind: :table, text: "Rye* | 70 min\nSpelt | 40 min" }
const proposed = Passage { kind: :list, text: "Rye 70 min\nSpelt about 40 min" }

pub view FrontDoor() {
  <main class="door">
    <hgroup>
      <h1>"Print Departures"</h1>
      <p>
        "Ask to rework a printed passage for the small screen. It goes to whoever needs to sign, with a callout on every word added or lost."
      </p>
    </hgroup>
    <div class="form"><SignInForm/></div>
    <div class="example wide-only" aria-hidden="true">
      <Plate first={printed} second={proposed}/>
    </div>
  </main>
}
