import ../rules/helpers { at, dam_of }

const sealed = "~~~ #A# #.# ..# _#^"

fn run(edit motion: Motion, dam: Dam, frames: Int) {
  for _ in 0..frames { motion.advance(dam, 0.02) }
}

test "water creeps a square at a time, and only then runs into the valley" {
  var dam = dam_of(sealed), motion = Motion()
  dam.melt(at(1, 1))
  run(edit motion, dam, 12)
  expect motion.fullness_of(at(1, 1)) == 1.0
  expect 0.0 < motion.fullness_of(at(2, 1)) < 1.0
  expect motion.fullness_of(at(3, 1)) == 0.0 and motion.drain == 0.0

  run(edit motion, dam, 200)
  expect dam.water.all((spot, _) => motion.fullness_of(spot) == 1.0)
  expect motion.drain == 1.0 and motion.spill == 0.0
}

test "going back to an earlier dam takes the water back too" {
  var dam = dam_of(sealed), motion = Motion()
  dam.melt(at(1, 1))
  run(edit motion, dam, 80)
  run(edit motion, dam_of(sealed), 20)
  expect motion.fullness.keys() == [at(0, 0), at(0, 1), at(0, 2)]
  expect motion.melted_for.is_empty() and motion.drain == 0.0
}
