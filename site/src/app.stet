import widgets/tabs
import widgets/toasts

import ./gauges { Gauges }
import ./help { HelpButton }
import ./logbook { Logbook }
import ./note { Note }
import ./planner { Planner }
import ./sharing { ShareButton }
import ./stage { Stage }
import ./stamps { Stamps }
import ./travel_label { TravelLabel }

view Page() {
  <div class="page dark" on.keydown={help.press(event)}>
    <header>
      <hgroup>
        <h1>"The Suitcase Solar Sail"</h1>
        <p>"Set it, toss it, and leave the rest to sunlight."</p>
      </hgroup>
      <Stamps/>
    </header>
    <main>
      <tabs.Panel id="parcels" class="desk">
        <div class="controls">
          <Planner/>
          <div class="extras"><HelpButton/><ShareButton/></div>
        </div>
        <div class="stage" id="stage"><Stage/></div>
        <div class="papers"><TravelLabel/><Note/><Gauges/></div>
        <div class="log"><Logbook/></div>
      </tabs.Panel>
    </main>
    <toasts.ToastList/>
  </div>
}
