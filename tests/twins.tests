test "generated programs get just the plain version's answers" (seed: u32) {
  set_time_limit(120s)
  var rng = random.new(seed)
  compare(Detector.new(), any_shape(edit rng), rng, steps: 400, (edit _) => {})
}

test "so do generated programs with atomics and fences" (seed: u32) {
  set_time_limit(120s)
  var rng = random.new(seed)
  compare(Detector.new(), any_atomic_shape(edit rng), rng, steps: 400, (edit _) => {})
}

test "so do generated programs that free their words" (seed: u32) {
  set_time_limit(120s)
  var rng = random.new(seed)
  compare(Detector.new(), any_freeing_shape(edit rng), rng, steps: 400, (edit _) => {})
}
