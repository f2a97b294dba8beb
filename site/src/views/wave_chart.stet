// One lap of the orbit, unrolled into a wave.
import ../rules/color { Color, tallest }
import ../rules/tone { Tone }
import ../rules/wave { Band, Wave }
import ../state/motion
import ../state/voice

const chart_width = 360.0
const level_height = 14.0
const line_points = 720

pub view WaveChart() {
  live cycles = voice.wave.cycles_per_lap()

  <section class="panel" aria-label="One lap">
    <header><h2>"One lap"</h2><p class="lap-summary">{summary(voice.wave)}</p></header>
    <svg
      class="chart"
      viewBox="-22 -54 390 108"
      role="img"
      aria-label="The colors that the orbit crosses, each at its height"
    >
      for color in Color.all {
        <line class="level" x2={chart_width} y1={y_of(color)} y2={y_of(color)}/>
        <circle class="legend" cx="-11" cy={y_of(color)} r="4.5" fill={color.paint}/>
      }
      <g class="bands">
        for i, band in voice.wave.bands() key i { <Block band={band}/> }
      </g>
      for cycle in 1..@cycles {
        x = x_of(F64(cycle) / F64(@cycles))
        <line class="cycle-mark" x1={x} x2={x} y1="-54" y2="54"/>
      }
      <polyline class="heard" points={heard_line(voice.wave, voice.tone)}/>
      for note, share in motion.points key note {
        if motion.stop_of(note) != voice.stop { continue }
        <line class="playhead" x1={x_of(share)} x2={x_of(share)} y1="-54" y2="54"/>
      }
    </svg>
  </section>
}

// It overlaps the middle line a little, so that ink, whose height is zero, still shows.
view Block(band: Band) {
  <rect
    x={x_of(band.from)}
    y={min(y_of(band.color), 0.0) - 2.0}
    width={x_of(band.to - band.from)}
    height={y_of(band.color).abs() + 4.0}
    fill={band.color.paint}
  />
}

fn x_of(share: F64) -> F64 { (share * chart_width).round_to(2) }
fn y_of(color: Color) -> F64 { F64(-color.height) * level_height }

fn summary(wave: Wave) -> Text {
  if wave.is_silent() { return "Silent: it's all {wave.colors[0].name}" }
  if wave.cycles_per_lap() == 1 { return "No repeat, so it runs at full speed" }
  "Repeats {wave.cycles_per_lap()} times, so it runs at 1/{wave.cycles_per_lap()} speed"
}

// The tone as it's played, lifted by the wave's average height so that it lies along the blocks.
fn heard_line(wave: Wave, tone: Tone) -> Text {
  cycles = wave.cycles_per_lap()
  average = F64(wave.colors.sum(color => color.height)) / F64(wave.colors.size)
  octaves = (F64(line_points) / F64(2 * cycles)).log2().floor().to_int_clamped()
  points = List.filled_by(line_points + 1, i => {
    phase = F64(i * cycles % line_points) / F64(line_points)
    height = average + tone.height_at(phase, octaves) * F64(tallest)
    "{x_of(F64(i) / F64(line_points))},{(-height * level_height).to_fixed(1)}"
  })

  points.join(" ")
}
