// Draws the orbit over the glass.
import ../rules/orbit { Orbit }

pub view Track(orbit: Orbit) {
  <g class="orbit" transform="translate({orbit.x} {orbit.y}) rotate({orbit.tilt})">
    <ellipse class="shadow" rx={orbit.short_radius()} ry={orbit.radius}/>
    <ellipse class="track" rx={orbit.short_radius()} ry={orbit.radius}/>
  </g>
}
