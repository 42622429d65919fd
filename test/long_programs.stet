// Compares the detector with the plain version on longer programs than the tests have time for.
import racedetector { Detector }
import random
import /tests/twins

fn main() {
  for seed in 0..200 {
    var rng = random.new(seed)
    twins.compare(Detector.new(), twins.any_shape(edit rng), rng, steps: 10_000, (edit _) => {})
    shape = twins.any_atomic_shape(edit rng)
    twins.compare(Detector.new(), shape, rng, steps: 10_000, (edit _) => {})
    freeing = twins.any_freeing_shape(edit rng)
    twins.compare(Detector.new(), freeing, rng, steps: 10_000, (edit _) => {})
  }

  for seed in 0..40 {
    var rng = random.new(seed)
    shape = twins.any_sweeping_shape(edit rng, workers: if seed % 2 == 0 { 4 } else { 110 })
    twins.compare(Detector.new(), shape, rng, steps: 400, (edit _) => {})
  }
}
