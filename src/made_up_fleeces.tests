// Graded fleeces with chosen figures, for the tests of lots and blends.
import ./fleece { Fleece }
import ./sample { Sample }
import ./units { Nanometers, Weight }

fn graded(weight: Weight, widths: [Nanometers]) -> Fleece {
  fleece.grade(fleece.measure(weight, widths, 30), Sample.new(widths), :unknown)
}

// It has one fiber, and so no split.
pub fn wool(weight: Weight, width: Nanometers) -> Fleece { graded(weight, [width]) }

// Its coats are 20 and 60 µm wide.
pub fn split_wool(weight: Weight, percent_undercoat: Size) -> Fleece {
  undercoat = List.filled(3 * percent_undercoat, u32(20_000))
  graded(weight, undercoat + List.filled(300 - undercoat.size, u32(60_000)))
}
