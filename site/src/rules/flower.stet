// A bundle of rods, which shows the same flower wherever it's sliced.
import json { Json }
import ./color { Color }
import ./geometry { Repeats, Spot, wedge }
import ./rod { Rod }

// With more than this, tracing an orbit could no longer keep up with a drag.
pub const most_rods = 40

pub data Layer is Json { key id: Int, rod: Rod }

// The layers run from back to front, and the ground is the glass that fills the gaps between them.
pub type Flower { pub repeats: Repeats, pub ground: Color, pub readonly layers: List<Layer> }
  claim @layers.size <= most_rods
  // allow(slow-guard): the claim above keeps the list short.
  claim every i in 0..@layers.size {
    every j in 0..i { @layers[j].id != @layers[i].id }
  }

pub Flower is Json

pub fn Flower.new(repeats: Repeats, ground: Color, rods: [Rod] = []) -> Flower {
  claim result.repeats == repeats and result.ground == ground
  claim result.layers.map(layer => layer.rod) == rods[..min(rods.size, most_rods)]

  var flower = Flower { repeats, ground, layers: [] }
  for rod in rods { _ = flower.add(rod) }
  flower
}

// From back to front.
pub fn Flower.rods(self) -> List<Rod> { @layers.map(layer => layer.rod) }

// The layers' ids aren't part of the glass, and a link doesn't carry them.
pub fn Flower.has_same_glass(self, other: Flower) -> Bool {
  @repeats == other.repeats and @ground == other.ground and @rods() == other.rods()
}

// A flower that isn't shelved because the same glass is there has lost no spot of its color.
pub proof fn same_glass_looks_the_same(flower: Flower, other: Flower, spot: Spot) {
  claim if flower.has_same_glass(other) { flower.color_at(spot) == other.color_at(spot) }
}

// Puts a rod in front of the others and returns its id, or none if the bundle is full.
pub fn Flower.add(edit self, rod: Rod) -> Int? {
  claim (result is none) == (old @layers.size == most_rods)
  claim @repeats == old @repeats and @ground == old @ground
  claim if result is some(id) {
    @layers == old @layers + [Layer { id, rod }]
  } else {
    identical(self, old self)
  }

  if @layers.size == most_rods { return none }
  for id in 0..most_rods {
    if @layers.any(layer => layer.id == id) { continue }
    @layers.push(Layer { id, rod })
    return id
  }

  // This is never reached, since it takes a full bundle to use every id.
  proof pigeonhole(range_list(0, most_rods), id => id, @layers.map(layer => layer.id))
  none
}

pub fn Flower.rod(self, id: Int) -> Rod? {
  claim (result is none) == every layer in @layers { layer.id != id }
  claim every layer in @layers { layer.id != id or result == layer.rod }

  @layers.first_where(layer => layer.id == id)?.rod
}

pub fn Flower.set_rod(edit self, id: Int, rod: Rod) {
  claim @repeats == old @repeats and @ground == old @ground
  claim @layers
    == (old @layers).map(layer => if layer.id == id { Layer { id, rod } } else { layer })

  at = @layers.find_where(layer => layer.id == id) else return
  @layers[at].rod = rod
}

pub fn Flower.remove(edit self, id: Int) {
  claim @layers == (old @layers).filter(layer => layer.id != id)
  claim @repeats == old @repeats and @ground == old @ground

  at = @layers.find_where(layer => layer.id == id) else return
  _ = @layers.remove(at)
}

// Moves a rod to another place in the order from back to front.
pub fn Flower.restack(edit self, id: Int, to: Size) {
  claim is_permutation(@layers, old @layers)
  claim @layers.filter(layer => layer.id != id) == (old @layers).filter(layer => layer.id != id)
  claim every at in 0..@layers.size { @layers[at].id != id or at == min(to, @layers.size - 1) }
  claim @repeats == old @repeats and @ground == old @ground

  from = @layers.find_where(layer => layer.id == id) else return
  layer = @layers.remove(from)
  spec others = @layers
  prove others == (old @layers).filter(other => other.id != id)
  at = min(to, @layers.size)
  @layers.insert(at, layer)

  // The others are now on either side of it, in the same order.
  proof filter_all(others[..at], other => other.id != id)
  proof filter_all(others[at..], other => other.id != id)
}

// Whether no rod covers a spot, among the layers that are `from` or more places from the back.
pub spec fn Flower.is_clear(self, spot: Spot, from: Size) -> Bool {
  every i in from..@layers.size { @layers[i].rod.color_at(spot, @repeats) is none }
}

// The front rod at a spot gives it its color, and the ground shows only where there's no rod.
pub fn Flower.color_at(self, spot: Spot) -> Color {
  claim if @is_clear(spot, 0) { result == @ground }
  claim every i in 0..@layers.size {
    if @layers[i].rod.color_at(spot, @repeats) is some(color) and @is_clear(spot, i + 1) {
      result == color
    }
  }

  folded = spot.folded()
  front = @layer_at(folded) else return @ground
  front.rod.color_at(folded, @repeats) else @ground
}

// The layer that shows at a spot, or none if the ground does.
pub fn Flower.layer_at(self, spot: Spot) -> Layer? {
  claim (result is none) == @is_clear(spot, 0)
  claim every i in 0..@layers.size {
    if not @is_clear(spot, i) and @is_clear(spot, i + 1) { result == @layers[i] }
  }

  @layers.last_where(layer => layer.rod.color_at(spot, @repeats) is not none)
}

// Every wedge is the same: turning a spot by one never changes its color.
pub proof fn wedges_match(flower: Flower, spot: Spot, turned: Spot) {
  require identical(turned.distance, spot.distance), identical(turned.fraction, spot.fraction)
  require turned.angle == spot.angle + wedge
  claim flower.color_at(turned) == flower.color_at(spot)
}
