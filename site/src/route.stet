// The suitcase's way across the chart.
import ./craft { Craft }
import ./drawing { Scale, moved_to }
import ./flight { Chart }
import ./legs { Leg, legs_of }
import ./parcels { Parcel }
import ./pencil { Look, Pencil }
import ./portraits { Portrait }
import ./sail { Tilt }
import ./units { km_per_au }
import ./vector { Vector }
import ./voyage { Voyage }

// Where a plan would take the suitcase. Whether that delivers it is left for the toss to show.
pub view PencilLine(pencil: Frozen<Pencil>, chart: Chart) {
  live scale = Scale(chart)

  <g class="pencil">
    for leg in legs_of(pencil.log, pencil.log.size) {
      <polyline class={leg.light.name} points={@scale.points(leg.positions(pencil.log))}/>
    }
  </g>
  if pencil.plan.opens < pencil.plan.folds {
    if pencil.log.get(pencil.plan.opens) is some(entry) {
      <Pin word="opens" point={@scale.point(entry.position)}/>
    }
    if pencil.log.get(pencil.plan.folds) is some(entry) {
      <Pin word="folds" point={@scale.point(entry.position)}/>
    }
  }
  if pencil.log.last() is some(entry) and chart.mishap_at(entry.position) is some(mishap) {
    <Pin word={mishap.name} point={@scale.point(entry.position)}/>
  }
}

// The suitcase in pencil, where it would be on the day that's looked at. The dot is the exact spot.
pub view Sketch(look: Look, tilt: Tilt, chart: Chart) {
  <g class="sketch" transform="{Scale(chart).placement(look.entry.position)} scale(1.35)">
    <Craft tilt={tilt} light={look.entry.light} is_penciled={true}/>
    <circle r="1.8"/>
  </g>
}

view Pin(word: Literal, point: Vector) {
  // The word goes on the side toward the middle, where the rim can't cut it off.
  live is_on_right = point.x > 0.0

  <g class="pin {word}" transform={moved_to(point)}>
    <circle r="4.5"/>
    <text
      x={if @is_on_right { -10 } else { 10 }}
      y="4"
      text-anchor={if @is_on_right { "end" } else { "start" }}
    >
      {word}
    </text>
  </g>
}

// The way that the suitcase has come by `time`, with the suitcase at its head.
pub view Trail(voyage: Frozen<Voyage>, day: Size, time: F64) {
  live scale = Scale(parcels.chart(voyage.parcel))

  // The legs are short, so that each frame only has to redraw the last few days.
  live legs = legs_of(voyage.log, 60)
  live lines = @legs.map(leg => @scale.points(leg.positions(voyage.log)))
  live elapsed = day - voyage.plan.leaves
  live finished = @legs.count(leg => leg.to <= @elapsed)
  live position = voyage.position(time)

  <g class="trail">
    for i in 0..@finished {
      <polyline class={@legs[i].light.name} points={@lines[i]}/>
    }
    if @legs.get(@finished) is some(leg) {
      <polyline
        class={leg.light.name}
        points={@scale.points(Leg { ..leg, to: @elapsed }.positions(voyage.log) + [@position])}
      />
    }
  </g>
  <g class="traveler" transform="{@scale.placement(@position)} scale(1.35)">
    <Craft tilt={voyage.plan.tilt} light={voyage.entry_on(day).light}/>
  </g>
}

// How near to its destination the suitcase has to come.
pub view Doorstep(parcel: Parcel, time: F64) {
  live scale = Scale(parcels.chart(parcel))

  <circle
    class="doorstep"
    r={@scale.length(F64(parcels.terms(parcel).km) / km_per_au)}
    transform={moved_to(@scale.point(parcel.world.position(time)))}
  />
}

// Where the suitcase and its destination were at the closest approach.
pub view NearMiss(voyage: Frozen<Voyage>) {
  live scale = Scale(parcels.chart(voyage.parcel))
  live day = voyage.label.closest_day
  live here = voyage.entry_on(@day).position
  live there = voyage.parcel.world.motion(@day).position

  <g class="near-miss">
    <Doorstep parcel={voyage.parcel} time={F64(@day)}/>
    <polyline points={@scale.points([@here, @there])}/>
    <g class="ghost" transform="{@scale.placement(@there)} scale(0.7)">
      <Portrait world={voyage.parcel.world}/>
    </g>
    <Pin word="closest" point={@scale.point(@here)}/>
  </g>
}

pub view Fireworks(voyage: Frozen<Voyage>) {
  live scale = Scale(parcels.chart(voyage.parcel))

  <g
    class="fireworks"
    transform={moved_to(@scale.point(voyage.entry_on(voyage.last_day()).position))}
  >
    <circle r="130"/>
    <g>
      for degrees in 180..=360 by 15 {
        <path d="M30 0h{if degrees % 30 == 0 { 16 } else { 7 }}" transform="rotate({degrees})"/>
      }
    </g>
  </g>
}
