// The chart's backdrop: the sun, the worlds and their shadows.
import random

import ./drawing { Scale, moved_to, rim }
import ./flight { scorch_radius }
import ./orbit { Orbit }
import ./parcels { Parcel }
import ./portraits { Portrait }
import ./shadows { parasol }
import ./vector { Vector, polar }
import ./worlds { World, planets }

data Star { point: Vector, radius: F64 }

const stars = scatter_stars(170)

fn scatter_stars(count: Size) -> List<Star> {
  var rng = random.new(7)
  List.filled_by(count, _ => Star {
    point: polar(rim * rng.float().sqrt(), 360.0 * rng.float()),
    radius: 0.4 + rng.float().powi(3),
  })
}

// `time` is a day of the calendar.
pub view Orrery(parcel: Parcel, time: F64) {
  live chart = parcels.chart(parcel)
  live scale = Scale(@chart)
  live shown = World.all.filter(
    world => world.orbit().size < @chart.radius
      and (planets.has(world) or world == :station or world == parcel.world)
  )

  <Daylight/>
  <g clip-path="url(#porthole)">
    for i, shadow in @chart.sky.shadows(time) key i {
      <polygon class="shadow" points={@scale.points(shadow.corners())}/>
    }
  </g>
  for i, star in stars key i {
    <circle class="star" cx={star.point.x} cy={star.point.y} r={star.radius}/>
  }
  for world in @shown {
    if world != :station {
      <Track orbit={world.orbit()} scale={@scale} is_destination={world == parcel.world}/>
    }
  }
  <Sun radius={@scale.length(scorch_radius)}/>
  if @chart.sky == :under_parasol { <Parasol scale={@scale}/> }
  for world in @shown {
    <Globe
      world={world}
      position={world.position(time)}
      scale={@scale}
      is_destination={world == parcel.world}
    />
  }
  <Bezel/>
}

view Daylight() {
  <defs>
    <radialGradient id="daylight">
      <stop offset="0" stop-color="#6b5a63"/>
      <stop offset="0.25" stop-color="#343c68"/>
      <stop offset="1" stop-color="#17224a"/>
    </radialGradient>
    <clipPath id="porthole"><circle r={rim}/></clipPath>
  </defs>
  <circle r={rim} fill="url(#daylight)"/>
}

view Bezel() {
  <circle class="bezel" r={rim + 7.0}/>
  for degrees in 0..360 by 3 {
    <path
      class="graduation"
      d="M{rim} 0h{if degrees % 30 == 0 { 14 } else { 5 }}"
      transform="rotate({degrees})"
    />
  }
}

// The glow reaches as far as the sun scorches.
view Sun(radius: F64) {
  <defs>
    <radialGradient id="corona">
      <stop offset="0.4" stop-color="#ffcf5c" stop-opacity="0.9"/>
      <stop offset="1" stop-color="#ff8a3c" stop-opacity="0.08"/>
    </radialGradient>
  </defs>
  <circle r={radius} fill="url(#corona)"/>
  <circle r={radius * 0.5} fill="#fff0b8"/>
}

// It's drawn twenty units wide, and scaled to the width of its shadow.
view Parasol(scale: Scale) {
  <g
    class="parasol"
    transform="{scale.placement(parasol.source)} scale({scale.length(parasol.near_half_width) / 10.0})"
  >
    <path d="M0 0H9q2 0 2 1.5t-2 1.5" fill="none" stroke="#e4eaf5" stroke-width="0.6"/>
    <path
      d="M0 -10Q-8 0 0 10q-1.5 -2.5 0 -5q-1.5 -2.5 0 -5q-1.5 -2.5 0 -5q-1.5 -2.5 0 -5"
      fill="#e8697d"
    />
  </g>
}

view Track(orbit: Orbit, scale: Scale, is_destination: Bool) {
  <ellipse
    class="track"
    class.destination={is_destination}
    rx={scale.length(orbit.size)}
    ry={scale.length(orbit.half_width())}
    transform="{moved_to(scale.point(orbit.center()))} rotate({-orbit.perihelion})"
  />
}

view Globe(world: World, position: Vector, scale: Scale, is_destination: Bool) {
  live radius = if planets.has(world) { scale.length(world.radius) } else { 8.0 }

  // On a wide chart, the inner planets are too crowded to name.
  live has_room = is_destination or world == :station or scale.length(world.orbit().size) > 130.0

  <g class="world {world.name}" transform="{scale.placement(position)} scale({@radius / 10.0})">
    <Portrait world={world}/>
  </g>
  if @has_room {
    <text
      class="name"
      class.destination={is_destination}
      transform={moved_to(scale.point(position))}
      y={if is_destination { 36.0 } else { @radius + 16.0 }}
    >
      {world.title}
    </text>
  }
}
