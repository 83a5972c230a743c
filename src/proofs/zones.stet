// How the thickness of layers between two depths adds up. Depths here are in hundredths.
part of zones

// The layers are in order from the top, and none overlap.
pub spec fn is_stacked(layers: [Layer]) -> Bool {
  (every layer in layers { layer.top < layer.base }) and every i in 0..layers.size {
    every j in i + 1..layers.size { layers[i].base <= layers[j].top }
  }
}

pub spec fn overlap(layer: Layer, top: Int, base: Int) -> Int {
  max(min(layer.base.units, base) - max(layer.top.units, top), 0)
}

// How much of the rock from `top` to `base` is in the layers.
pub spec fn covered(layers: [Layer], top: Int, base: Int) -> Int {
  layers.sum(layer => overlap(layer, top, base))
}

// Wherever a top falls, it neither loses rock nor counts any twice.
pub proof fn cut_loses_nothing(layers: [Layer], top: Int, cut: Int, base: Int) {
  require top <= cut <= base
  claim covered(layers, top, base) == covered(layers, top, cut) + covered(layers, cut, base)
  decreases layers.size

  if layers.size > 0 { cut_loses_nothing(layers[..layers.size - 1], top, cut, base) }
}

pub proof fn covered_fits(layers: [Layer], top: Int, base: Int) {
  require is_stacked(layers), top <= base
  claim 0 <= covered(layers, top, base) <= base - top
  decreases layers.size

  if layers.size > 0 {
    above = layers[..layers.size - 1]
    cut = min(max(layers[layers.size - 1].top.units, top), base)
    covered_fits(above, top, cut)

    // Below the last layer's top, the others add nothing.
    prove covered(above, cut, base) == 0
  }
}

// Each of `inner` is inside one of `outer`.
pub spec fn is_nested(inner: [Layer], outer: [Layer]) -> Bool {
  every layer in inner {
    any other in outer { other.top <= layer.top and layer.base <= other.base }
  }
}

pub proof fn nested_covers_less(inner: [Layer], outer: [Layer], top: Int, base: Int) {
  require is_stacked(inner), is_nested(inner, outer), top <= base
  claim covered(inner, top, base) <= covered(outer, top, base)
  decreases inner.size

  if inner.size > 0 {
    (above, last) = (inner[..inner.size - 1], inner[inner.size - 1])
    cut = min(max(last.top.units, top), base)
    nested_covers_less(above, outer, top, cut)

    // Below the last inner layer's top, the others add nothing.
    prove covered(above, cut, base) == 0
  }
}
