import ./orrery { Orrery }

view Page() {
  <main class="dark">
    <h1>"The Suitcase Solar Sail"</h1>
    <svg viewBox="-390 -390 780 780" role="img" aria-label="A chart of the solar system">
      <Orrery parcel={:marmalade} time={0.0}/>
    </svg>
  </main>
}
