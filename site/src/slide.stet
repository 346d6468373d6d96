// A microscope slide with a dot for every grain that was counted.
import random
import ./counts { Counts }
import ./plants { Flora }

const golden_angle = 2.399963

// A path of dots for each plant, within 48 of the origin. The dots lie as a sunflower's seeds do,
// so that they never overlap.
pub fn scatter_grains(counts: Counts, flora: Flora) -> List<Text> {
  var grains = flora.plants().flat_map(plant => List.filled(counts.of(plant), plant))
  var rng = random.new(grains.size)
  rng.shuffle(edit grains)

  var paths: List<Text> = List.filled(flora.taxa.size, "")
  for at, plant in grains {
    radius = 48.0 * ((F64(at) + 0.5) / F64(grains.size)).sqrt()
    angle = F64(at) * golden_angle
    (x, y) = (radius * angle.cos(), radius * angle.sin())
    paths[plant].add("M{x.to_fixed(1)},{y.to_fixed(1)}h0")
  }

  paths
}

// The dots shrink once there are too many to fit.
pub fn dot_width(grains: Int) -> F64 { (2.8 * (720.0 / F64(max(grains, 720))).sqrt()).round_to(2) }
