// Draws the orbit over the glass.
import ../rules/geometry { nearest }
import ../rules/orbit { Orbit }
import ../rules/steering { Grip, stalk_length }

pub type Ring = orbit | destination | passing

pub view Track(orbit: Orbit, ring: Ring = :orbit) {
  <g class="{ring.name}" transform="translate({orbit.x} {orbit.y}) rotate({orbit.tilt})">
    <ellipse class="shadow" rx={orbit.short_radius()} ry={orbit.radius}/>
    <ellipse class="track" rx={orbit.short_radius()} ry={orbit.radius}/>
  </g>
}

pub view Handles(orbit: Orbit) {
  <circle class="hub" cx={orbit.x} cy={orbit.y} r="9"/>
  <g class="handle" transform={placement(orbit, :tip, orbit.tilt)}>
    <line y2={stalk_length}/>
    <circle r="27"/>
  </g>
  <g class="handle" transform={placement(orbit, :side, orbit.tilt + 90)}>
    <line y2={stalk_length}/>
    <path d="M 0 -34 L 34 0 L 0 34 L -34 0 Z"/>
  </g>
}

fn placement(orbit: Orbit, grip: Grip, degrees: Int) -> Text {
  place = grip.place(orbit)
  "translate({nearest(place.x)} {nearest(place.y)}) rotate({degrees})"
}

// The racing point. Its tail is three lines of different lengths, which add up to a taper.
pub view Comet(orbit: Orbit, share: F64) {
  live head = orbit.point_at(share)

  for part in 1..=3 {
    <polyline
      class="tail"
      stroke-width={42 - 10 * part}
      points={trail(orbit, share, 0.045 * F64(part))}
    />
  }
  <circle fill="url(#halo)" cx={@head.x} cy={@head.y} r="85"/>
  <circle class="comet" cx={@head.x} cy={@head.y} r="23"/>
}

fn trail(orbit: Orbit, share: F64, length: F64) -> Text {
  points = List.filled_by(13, i => orbit.point_at(share - length * F64(i) / 12.0))
  points.map(point => "{point.x.to_fixed(1)},{point.y.to_fixed(1)}").join(" ")
}
