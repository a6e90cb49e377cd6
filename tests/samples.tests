// Real printouts, from many languages, are read as their sketches say.
import ./helpers/samples { samples }
import ./helpers/sketch { sketch }

test "real printouts are read" {
  (printout, expected) = samples[each(0..samples.size)]
  expect sketch(printout) == expected
}

expect sketch(`{Name:Ann Tags:[1 2] Ag`) == `{Name: 'Ann' | Tags: [1 | 2] | raw'Ag'!}!`
