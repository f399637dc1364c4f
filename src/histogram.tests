import ./made_up { icelandic, sample }

fn plain_gather(widths: [Nanometers]) -> List<Bin> {
  if widths.is_empty() { return [] }

  var numbers = List.filled(widths.size, u16(0)), first = u16.max_value(), last = u16(0)
  for at, width in widths {
    number = bin_number(width)
    numbers[at] = number
    first = min(first, number)
    last = max(last, number)
  }

  var tallies = List.filled(Int(last - first) + 1, Tally {})
  for at, width in widths {
    edit tally = tallies[Int(numbers[at]) - first]
    tally.fibers += 1
    tally.total_width += width
  }

  var bins = List<Bin>()
  for at, tally in tallies {
    if tally.fibers == 0 { continue }
    width = F64(tally.total_width) / (F64(tally.fibers) * F64(nanometers_per_micron))
    bins.push(Bin { number: u16(at + first), width, fibers: tally.fibers })
  }

  bins
}

test "close widths share a bin, which stands at their mean" {
  expect gather([60_000, 20_000, 20_200]) == [
    Bin { number: bin_number(20_000), width: 20.1, fibers: 2 },
    Bin { number: bin_number(60_000), width: 60.0, fibers: 1 },
  ]
}

test "bins rise, and every fiber is near one" (widths: List<Nanometers>) {
  bins = gather(widths)
  for at in 1..bins.size { expect bins[at - 1].width < bins[at].width }
  for width in widths {
    microns = F64(width) / 1000.0
    expect bins.any(bin => (bin.width - microns).abs() <= 0.016 * microns)
  }
}

test "any widths are gathered as the plain version does" (widths: List<Nanometers>) {
  expect gather(widths) == plain_gather(widths)
}

test "a fleece is gathered as the plain version does" {
  widths = sample(1, each(100, 512, 3001), icelandic)
  expect gather(widths) == plain_gather(widths)
}

test "a bin can hold more than a packed tally does" {
  widths = List.filled(max_packed_fibers + each(0, 1, 70_000), u32.max_value())
  expect gather(widths) == plain_gather(widths)
}
