import widgets/tabs
import widgets/toasts

import ./courier
import ./desk { Desk }
import ./gauges { Gauges }
import ./help { HelpButton }
import ./logbook { Logbook }
import ./note { Note }
import ./planner { Planner }
import ./sharing { ShareButton }
import ./shelf
import ./stage { Stage }
import ./stamps { Stamps }
import ./touch
import ./travel_label { TravelLabel }
import ./unit_switch { UnitSwitch }

// Only recording a finished toss changes the stamps and logbooks. Nothing else saves but the shelf
// and the switch, which can't reach them, and `record` is only given a voyage that the desk has
// given back.
claim never uses Storage.set except [courier.record, shelf.change, unit_switch.choose]

claim before courier.record(ended) {
  any Desk.make returned some(given) { identical(given, ended) }
}

// Only setting or tossing the suitcase saves its settings, and looking ahead never does.
claim before courier.keep_settings(_, _) {
  any Desk.make(_, move, _) returned _ { move is :adopt(_) | :toss }
}

// Nor can a handler make a move by some other way, and drop what's given back.
claim never uses Desk.make except [courier.make]

// Only the switch changes the units, so a link or another parcel can't.
claim never uses unit_switch.choose except [UnitSwitch]

// Every way of tossing brings the chart into view.
claim never uses courier.toss except [planner.toss]

view Page() {
  <div class="page dark" on.mount={touch.watch()} on.keydown={help.press(event)}>
    <header>
      <hgroup>
        <h1>"The Suitcase Solar Sail"</h1>
        <p>"Set it, toss it, and leave the rest to sunlight."</p>
      </hgroup>
      <Stamps/>
      if courier.are_histories_lost {
        <p class="warning" role="alert">
          "Your saved stamps and logbooks couldn't be read, so the round starts afresh."
        </p>
      }
    </header>
    <main>
      <tabs.Panel id="parcels" class="desk">
        <div class="controls">
          <Planner/>
          <div class="extras"><UnitSwitch/><HelpButton/><ShareButton/></div>
        </div>
        <div class="stage" id="stage"><Stage/></div>
        <div class="papers"><TravelLabel/><Note/><Gauges/></div>
        <div class="log"><Logbook/></div>
      </tabs.Panel>
    </main>
    <toasts.ToastList/>
  </div>
}
