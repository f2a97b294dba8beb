// A synthesizer whose wave is whatever an orbit crosses on a slice of millefiori glass.
import ./state/studio
import ./views/glass { Glass, Lighting }
import ./views/shelf { Shelf }

view Page() {
  <div class="instrument dark">
    <Lighting/>
    <header>
      <h1>"Glass Flower " <small>"Synthesizer"</small></h1>
      <Shelf/>
    </header>
    <main>
      <div class="stage"><div class="slice"><Glass flower={studio.flower}/></div></div>
    </main>
  </div>
}
