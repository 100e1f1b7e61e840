// The rules, in a dialog.
import widgets/dialog
import ./cards { CardButton }
import ./input
import ./tremor { Region, Tremor }

pub view Help() {
  <dialog.Dialog
    class="help"
    aria-label="How to play"
    on.close={input.close_help()}
    on.keydown={input.hear_help_key(event)}
    on.pointerdown={input.hear_pointer(event)}
  >
    <h2>"How to play"</h2>
    <p>
      "Each press takes the thief one foothold further, and sets the giant wobbling. All the wobbles add together."
    </p>
    <div class="examples">
      <Example
        gap={Region.belly.wobble / 2}
        caption="Half a wobble later, a step cancels the last."
      />
      <Example gap={Region.belly.wobble} caption="A whole wobble later, it doubles it."/>
    </div>
    <ul>
      <li>
        <b>"The dial"</b>
        " goes round once a wobble. Step as its bead crosses the green. When it says “still”, take your time."
      </li>
      <li>
        <b>"Belly, ribs and collarbone"</b>
        " each ring at their own rate, so quiet one before you leave it."
      </li>
      <li>
        <b>"The meter"</b>
        " shows the motion that reaches his head. He stirs while the needle is in the red, settles while it's in the green, and wakes at 100%."
      </li>
      <li><b>"The loot"</b> " makes every step back heavier."</li>
      <li>
        <b>"The Hoard"</b>
        " is up to five trips in one night. Each treasure is worth more than the last and adds 20 s to the candle, but makes every later step heavier. Back at the rope, a step commits her to a whole new trip, while Climb or "
        <kbd>"C"</kbd>
        " takes her out. The gold is yours only if she gets away."
      </li>
      <li>
        <b>"Show me"</b>
        " plays the night until you take over with a step of your own, and you then carry on from there for practice, with no stars or gold kept."
      </li>
    </ul>
    <p><kbd>"Space"</kbd> " or a tap steps, and " <kbd>"R"</kbd> " starts over."</p>
    <CardButton
      class="primary"
      on.work={input.close_help()}
      on.keydown.space={input.stop_held_space(event)}
    >
      "Got it"
    </CardButton>
  </dialog.Dialog>
}

// Plots two steps on the belly, and their sum, by the game's own rules.
view Example(gap: Int, caption: Str) {
  live steps = [0, gap].map(at => Tremor { region: :belly, at, force: 1000 })

  <figure>
    <svg viewBox="0 -42 200 84" aria-hidden="true">
      for step in @steps key step.at { <polyline class="part" points={curve([step])}/> }
      <polyline class="sum" points={curve(@steps)}/>
    </svg>
    <figcaption>{caption}</figcaption>
  </figure>
}

fn curve(steps: [Tremor]) -> Text {
  List.filled_by(201, x => "{x},{F64(steps.sum(step => step.swing(x * 25))) / 48.0}").join(" ")
}
