test "every bed has salt at the shaft, and none worth having in its corners" (seed: u32) {
  geology = Geology(seed)
  expect geology.rock(places.middle).salt >= 12
  expect geology.rock(vec2(2, 2)).salt <= 1 and geology.rock(places.size - 2).salt <= 1
}

test "a bed has pure salt and marl, and strong roof and weak" {
  bed = Geology(1).bed()
  expect bed.count(rock => rock.salt >= 22) > 10_000 and bed.count(rock => rock.salt <= 2) > 10_000
  expect bed.count(rock => rock.span >= 9) > 5_000 and bed.count(rock => rock.span <= 5) > 5_000
}

test "the grain runs along the layers" (seed: u32, cell: grid.Cell) {
  (geology, at) = (Geology(seed), places.center_of(cell))
  along = direction(F32(geology.rock(at).grain) / 256 * tau)
  expect (geology.layer(at + along) - geology.layer(at)).abs() < 0.15
}

test "every bed has a pocket of salt near each eastern corner" (seed: u32) {
  expect Geology(seed).rock(vec2(450, each(24, 276))).salt >= 12
}
