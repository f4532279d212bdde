import random

test "both sizes of whole number agree on any figure that can be reported" (seed: u64) {
  var rng = random.new(seed)
  figure = each(0.0, 1e-6, 1e15, 10.0.pow(-6.0 + 21.0 * rng.float()))
  expect "{to_units(figure)}" == "{scaled_sum([figure], unit_places)}"
  expect from_units(to_units(figure)) == figure and mean([figure]) == figure
}
