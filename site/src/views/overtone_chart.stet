// A bar for each overtone of the lap.
import ../rules/spectrum { Bar, bars }
import ../rules/wave { Wave }
import ../state/voice

const chart_width = 372.0
const slot_height = 80.0

// The strongest harmonic that glass can make is a square wave's first, which is just under this.
const full_strength = 1.28

pub view OvertoneChart() {
  live cycles = voice.wave.cycles_per_lap()
  live all_bars = bars(voice.wave, voice.harmonics)
  live spacing = chart_width / F64(@all_bars.size)

  // Only allowed bars are numbered, and no more than twelve of them.
  live numbered_every = @cycles * @all_bars.size.ceil_div(12 * @cycles)

  <section class="panel" aria-label="Overtones">
    <header><h2>"Overtones"</h2><p class="overtone-summary">{summary(voice.wave)}</p></header>
    <svg
      class="chart"
      viewBox="-9 -87 390 105"
      role="img"
      aria-label="The strength of each overtone of the lap"
    >
      for bar in @all_bars {
        <g
          class="overtone"
          class.pitch={bar.is_allowed and bar.number == @cycles}
          transform="translate({F64(bar.number - 1) * @spacing} 0)"
        >
          <Column bar={bar} width={@spacing * 0.8}/>
          if bar.is_allowed and (bar.number == @cycles or bar.number % @numbered_every == 0) {
            <text x={@spacing * 0.4} y="13">{bar.number}</text>
          }
        </g>
      }
    </svg>
    <ul class="key">
      <li class="for-pitch">"The key's pitch"</li>
      <li class="for-allowed">"Allowed"</li>
      <li class="for-canceled">"Canceled by symmetry"</li>
    </ul>
  </section>
}

// A bar's height goes by the square root of its strength, since faint overtones are easily heard.
view Column(bar: Bar, width: F64) {
  if bar.is_allowed {
    height = (slot_height * (bar.strength / full_strength).sqrt()).round_to(1)
    <rect class="slot" y={-slot_height} width={width} height={slot_height} rx="2"/>
    <rect class="bar" y={-height} width={width} height={height} rx="2"/>
  } else {
    <circle class="canceled" cx={width / 2.0} cy="-2" r="1.3"/>
  }
}

fn summary(wave: Wave) -> Text {
  if wave.is_silent() { return "Cross another color to hear some" }
  if wave.cycles_per_lap() == 1 { return "With no repeat, all are allowed" }
  "Symmetry allows only multiples of {wave.cycles_per_lap()}"
}
