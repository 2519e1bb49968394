// The keyboard shortcuts, and the handbook that lists them.
import icons { Icon }
import widgets/dialog
import widgets/shortcuts { Command }

import ./courier
import ./planner

type Shortcut = toss | play | skip | help

const commands: List<Command<Shortcut>> = [
  Command { id: :toss, label: "Toss the suitcase", keys: "t" },
  Command { id: :play, label: "Play or pause", keys: "p" },
  Command { id: :skip, label: "Skip to the end", keys: "s" },
  Command { id: :help, label: "Open this handbook", keys: "?" },
]

var listener = shortcuts.Listener()
var is_open = false

pub fn press(event: KeyEvent) {
  shortcut = @listener.press(event, commands) else return

  // A key that's held would otherwise toss again as soon as each flight ended.
  if event.repeat { return }
  match shortcut {
    :toss => planner.toss()
    :play => courier.play_or_pause()
    :skip => courier.skip_to_end()
    :help => @is_open = true
  }
}

pub view HelpButton() {
  <button class="ghost small" on.click={@is_open = true}>
    <Icon name={icons.book_open}/>"How to play"
  </button>
  if @is_open { <Handbook/> }
}

view Handbook() {
  <dialog.Dialog aria-label="The courier's handbook" class="handbook" on.close={@is_open = false}>
    <h2 tabindex="-1" autofocus>"The courier's handbook"</h2>
    <p>
      "Your suitcase opens into a mirror sail. It has no engine, and once it's tossed, nothing on it can be changed."
    </p>
    <ul>
      <li>
        <b>"Shape the orbit. "</b>
        "Sunlight only ever pushes. A positive tilt leans the push ahead and winds you outward. A negative one brakes, and gravity draws you in. Both work fastest at 35°."
      </li>
      <li><b>"Mind the dark. "</b>"A folded sail gets no push, and nor does one in a shadow."</li>
      <li>
        <b>"Find a launch window. "</b>
        "Slide the day under the chart to look ahead along the pencil line, until the pencil suitcase is on the green orbit. Then slide “Leaves day” until the world comes to it. Only a toss can tell whether you'll be gentle enough."
      </li>
      <li>
        <b>"Watch the calendar. "</b>
        "The timer counts from the toss, but leaving later doesn't move the last day or the day for gold. If you arrive a little ahead or behind, you can also move both ends of the timer together."
      </li>
      <li>
        <b>"Arrive gently. "</b>
        "You have to be inside the green ring, and nearly match the world's speed and direction, on the same day. While that lasts and you're still drawing nearer, the recipient waits."
      </li>
      <li>
        <b>"Go for gold. "</b>
        "Be close and gentle on any day up to and including the label's day for gold, and the gold stamp is yours. A wait that has begun by that day ends on it at the latest."
      </li>
    </ul>
    <shortcuts.Sheet commands={commands}/>
    <button class="primary" on.click={@is_open = false}>"Back to the station"</button>
  </dialog.Dialog>
}
