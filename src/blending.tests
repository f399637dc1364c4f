import random
import ./lots
import ./made_up_fleeces { random_blended_yarn, random_flock, wool }
import ./plain_blend
import ./units { Weight }

// How many lots the first yarn would get if it weren't blended.
fn count_unblended_lots(fleeces: [Fleece], yarns: [Yarn]) -> Size {
  plan = lots.sort_into_lots(fleeces, [plain_blend.unblended(yarns[0])] + yarns[1..])
  plan.lots.count(lot => lot.yarn == 0)
}

test "blended lots keep the rules, and a yarn never stops too soon" (seed: u32) {
  var rng = random.new(seed)
  size = rng.below([14, 60][rng.below(2)])
  fleeces = random_flock(edit rng, size)
  yarns = List.filled_by(1 + rng.below(3), _ => random_blended_yarn(edit rng))
  plan = lots.sort_into_lots(fleeces, yarns)

  var free = List.filled_by(size, id => Size(id))
  for at, yarn in yarns {
    made = plan.lots.filter(lot => lot.yarn == at)
    expect made.size >= count_unblended_lots(free.map(id => fleeces[id]), yarns[at..])
    for lot in made {
      expect plain_blend.is_lot(lot.members.map(id => fleeces[id]), yarn)
      for id in lot.members {
        free.remove(free.find(id) else panic("a fleece was used twice"))
      }
    }

    expect made.size <= (yarn.max_lots else made.size)
    if yarn.max_lots != made.size {
      expect plain_blend.may_stop(free.map(id => fleeces[id]), yarn)
    }
  }

  expect plan.left_over == free
}

fn lots_of(fleeces: [Fleece], yarn: Yarn) -> List<List<Size>> {
  lots.sort_into_lots(fleeces, [yarn]).lots.map(lot => lot.members)
}

test "a lot is found even if only one subset of sixteen fleeces makes it" (subset: u16) {
  members = List.filled_by(16, id => Size(id)).filter(id => ((subset >> id) & 1) == 1 or id == 15)
  fleeces =
    List.filled_by(16, id => wool(Weight.units(1 << id), if id == 15 { 27_000 } else { 20_000 }))
  weight = Weight.units(Int(subset) | (1 << 15))
  yarn = Yarn { name: "exact", min_kg: weight, max_kg: weight, blend_min_mean: 23 }

  // A fleece that's too heavy isn't one of the sixteen.
  expect lots_of(fleeces + [wool(70, 24_000)], yarn) == [members]
}

test "a yarn gets an unblended yarn's lots if those are more, and then blends the rest" {
  // In the file's order, these pair off perfectly. Any lot of three would spoil that.
  pairs = List.filled_by(80, at => {
    grams = 500 + 100 * (at / 2)
    wool(Weight.units(if at % 2 == 0 { grams } else { 10_000 - grams }), 26_000)
  })

  yarn = Yarn { name: "soft", min_kg: 10, max_kg: 10.05, blend_min_mean: 26, blend_max_mean: 26 }
  expect lots_of(pairs + [wool(5, 21_000), wool(5, 31_000)], yarn).size == 41
}

const lace = Yarn { name: "lace", min_kg: 4, max_kg: 4, max_mean: 22 }

test "a blended yarn leaves the fine fleeces for one that needs them" {
  fleeces = [wool(2, 20_000), wool(2, 21_000), wool(1.5, 29_000), wool(2.5, 24_000)]
  soft = Yarn { name: "soft", min_kg: 4, max_kg: 4, max_lots: 1, blend_max_mean: 26 }
  expect lots.sort_into_lots(fleeces, [soft, lace]).lots.map(lot => lot.members) == [[2, 3], [0, 1]]
}

test "a blended yarn that needs some of the fine fleeces uses the others first" {
  fleeces = List.filled(40, wool(2, 22_000))
    + List.filled(10, wool(2, 24_000))
    + List.filled(10, wool(2, 28_000))
  soft = Yarn { name: "soft", min_kg: 4, max_kg: 4, max_lots: 15, blend_max_mean: 26 }
  expect lots.sort_into_lots(fleeces, [soft, lace]).lots.size == 30
}

test "a blended yarn gives up no lot to spare a fleece" {
  fleeces = [
    wool(2, 22_000),
    wool(2, 22_000),
    wool(2, 23_000),
    wool(2, 29_000),
    wool(2, 30_000),
    wool(2, 24_000),
  ]
  soft = Yarn { name: "soft", min_kg: 4, max_kg: 4, blend_min_mean: 23, blend_max_mean: 26 }
  expect lots.sort_into_lots(fleeces, [soft, lace]).lots.map(lot => lot.yarn) == [0, 0, 0]
}
