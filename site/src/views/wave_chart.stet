// One lap of the orbit, unrolled into a wave.
import ../rules/color { Color, tallest }
import ../rules/tone { Tone }
import ../rules/wave { Band, Wave }
import ../state/motion
import ../state/voice

const chart_width = 360.0
const level_height = 14.0
const line_points = 720

// How far the chart goes above and below its middle line.
const reach = 54.0

pub view WaveChart() {
  live cycles = voice.wave.cycles_per_lap()
  live line = heard_line(voice.wave, voice.tone)

  // Body can take the line well past the tallest color, and the chart is then flattened to fit.
  live scale = reach / max(reach, @line.map(y => y.abs()).max() else 0.0)

  <section class="panel" aria-label="One lap">
    <header><h2>"One lap"</h2><p class="lap-summary">{summary(voice.wave)}</p></header>
    <svg
      class="chart"
      viewBox="-22 -54 390 108"
      role="img"
      aria-label="The colors that the orbit crosses, each at its height"
    >
      for color in Color.all {
        y = y_of(color) * @scale
        <line class="level" x2={chart_width} y1={y} y2={y}/>
        <circle class="legend" cx="-11" cy={y} r={4.5 * @scale} fill={color.paint}/>
      }
      <g class="bands" transform="scale(1 {@scale})">
        for i, band in voice.wave.bands() key i { <Block band={band}/> }
      </g>
      for cycle in 1..@cycles {
        x = x_of(F64(cycle) / F64(@cycles))
        <line class="cycle-mark" x1={x} x2={x} y1="-54" y2="54"/>
      }
      <polyline class="heard" transform="scale(1 {@scale})" points={points_of(@line)}/>
      for note, share in motion.points key note {
        if motion.stop_of(note) != voice.stop { continue }
        <line class="playhead" x1={x_of(share)} x2={x_of(share)} y1="-54" y2="54"/>
      }
    </svg>
  </section>
}

// It overlaps the middle line a little, so that ink, whose height is zero, still shows.
view Block(band: Band) {
  <rect
    x={x_of(band.from)}
    y={min(y_of(band.color), 0.0) - 2.0}
    width={x_of(band.to - band.from)}
    height={y_of(band.color).abs() + 4.0}
    fill={band.color.paint}
  />
}

fn x_of(share: F64) -> F64 { (share * chart_width).round_to(2) }
fn y_of(color: Color) -> F64 { F64(-color.height) * level_height }

fn summary(wave: Wave) -> Text {
  if wave.is_silent() { return "Silent: it's all {wave.colors[0].name}" }
  if wave.cycles_per_lap() == 1 { return "No repeat, so it runs at full speed" }
  "Repeats {wave.cycles_per_lap()} times, so it runs at 1/{wave.cycles_per_lap()} speed"
}

// The tone as it's played, lifted by the wave's average height so that it lies along the blocks.
fn heard_line(wave: Wave, tone: Tone) -> List<F64> {
  cycles = wave.cycles_per_lap()
  average = F64(wave.colors.sum(color => color.height)) / F64(wave.colors.size)
  octaves = (F64(line_points) / F64(2 * cycles)).log2().floor().to_int_clamped()
  List.filled_by(line_points + 1, i => {
    phase = F64(i * cycles % line_points) / F64(line_points)
    height = average + tone.height_at(phase, octaves) * F64(tallest)
    -height * level_height
  })
}

fn points_of(line: [F64]) -> Text {
  List
    .filled_by(line.size, i => "{x_of(F64(i) / F64(line_points))},{line[i].to_fixed(1)}")
    .join(" ")
}
