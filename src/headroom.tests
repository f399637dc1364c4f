import random
import ./made_up_fleeces { random_blended_yarn, random_flock }
import ./plain_blend
import ./units { Weight }

// At these weights nothing that matters is rounded, so no other lot should be found either.
test "the lot that's found is the first that can take the fleece" (seed: u32) {
  var rng = random.new(seed)
  yarn = Yarn { ..random_blended_yarn(edit rng), min_kg: 0.5, max_kg: Weight.units(4000) }
  flock = random_flock(edit rng, 300).filter(fleece => plain_blend.suits(fleece, yarn))

  // Each of these is a lot by itself.
  lots = flock.filter(fleece => plain_blend.is_lot([fleece], yarn))
  var room = Headroom.new(lots.size)
  for at, lot in lots { room.set(at, Blend {}.plus(lot), yarn) }

  for fleece in flock.first_items(20) {
    from = rng.between(0, lots.size)
    end = rng.between(from, lots.size)
    first = lots[from..end].find_where(lot => plain_blend.is_lot([lot, fleece], yarn))
    expect room.find(needs_of(fleece, yarn), from, end) == first.map(at => from + at)
  }
}
