// Turns places in the solar system into coordinates on the chart.
import ./flight { Chart }
import ./vector { Vector }

// The chart's radius in SVG units. The sun is at the origin.
pub const rim = 370.0

pub data Scale { units_per_au: F64 }

pub fn Scale.new(chart: Chart) -> Scale { Scale { units_per_au: rim / chart.radius } }

pub fn Scale.length(self, au: F64) -> F64 { au * @units_per_au }

// In SVG, y points down.
pub fn flipped(vector: Vector) -> Vector { Vector { x: vector.x, y: -vector.y } }

pub fn Scale.point(self, position: Vector) -> Vector { flipped(position) * @units_per_au }

pub fn Scale.points(self, positions: [Vector]) -> Text {
  positions.map(position => coordinates(@point(position))).join(" ")
}

pub fn coordinates(point: Vector) -> Text { "{point.x.to_fixed(1)},{point.y.to_fixed(1)}" }

pub fn moved_to(point: Vector) -> Text { "translate({coordinates(point)})" }

// A transform for something that's drawn at the origin with the sun to its left. Up is then ahead.
pub fn Scale.placement(self, position: Vector) -> Text {
  "{moved_to(@point(position))} rotate({(-position.degrees()).to_fixed(1)})"
}
