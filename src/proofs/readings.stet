// Why a merged line has all the undamaged signs of both readings, unless they share one.
part of readings

proof fn keeps_whole_signs(merged: [Sign], steps: [Step]) {
  require merged.size == steps.size, every at in 0..steps.size { stands_for(merged[at], steps[at]) }
  claim if every step in steps { not shares_whole_sign(step) } {
    whole_signs(merged)
      == whole_signs(steps.flat_map(step => overlap.from_first(step)))
        + whole_signs(steps.flat_map(step => overlap.from_second(step)))
  }

  if steps.size > 0 {
    keeps_whole_signs(merged[..steps.size - 1], steps[..steps.size - 1])
  }
}
