import ./courier
import ./orrery { Orrery }
import ./planner { Planner }
import ./route { PencilLine }

view Page() {
  <div class="page dark">
    <header>
      <hgroup>
        <h1>"The Suitcase Solar Sail"</h1>
        <p>"Set it, toss it, and leave the rest to sunlight."</p>
      </hgroup>
    </header>
    <main>
      <div class="controls"><Planner/></div>
      <div class="stage">
        <svg viewBox="-390 -390 780 780" role="img" aria-label="A chart of the solar system">
          <Orrery parcel={courier.parcel} time={0.0}/>
          <PencilLine plan={courier.plan} chart={courier.chart}/>
        </svg>
      </div>
    </main>
  </div>
}
