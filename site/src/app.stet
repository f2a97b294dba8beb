// A synthesizer whose wave is whatever an orbit crosses on a slice of millefiori glass.
import ./views/glass { Lighting }
import ./views/orbit_panel { OrbitPanel }
import ./views/overtone_chart { OvertoneChart }
import ./views/shelf { Shelf }
import ./views/stage { Stage }
import ./views/wave_chart { WaveChart }

view Page() {
  <div class="instrument dark">
    <Lighting/>
    <header>
      <h1>"Glass Flower " <small>"Synthesizer"</small></h1>
      <Shelf/>
    </header>
    <main>
      <Stage/>
      <section class="panel tools" aria-label="Tools"><OrbitPanel/></section>
      <div class="readouts">
        <WaveChart/>
        <OvertoneChart/>
      </div>
    </main>
  </div>
}
