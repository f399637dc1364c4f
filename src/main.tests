// These tests run the real main on a simulated machine.
import sim
import server/scenarios { CommandResult, run_command, start_command, write_file }

// Each repeat of these adds 16 fibers, with a mean of 20 ± 1 µm or 60 ± 4 µm.
const undercoat = ",18,19,19,19,19,20,20,20,20,20,20,21,21,21,21,22"
const outer_coat = ",52,56,56,56,56,60,60,60,60,60,60,64,64,64,64,68"

const fleeces = """
  Móra,2.1{undercoat.repeat(16)}{outer_coat.repeat(4)}
  Surtla,1.8{undercoat.repeat(10)}{outer_coat.repeat(10)}
  Lamb,0.9{undercoat.repeat(20)}
  Scrap,0.25,21,35.5
  """

const yarns = """
  yarn,min_kg,max_kg,max_lots,min_mean,max_mean,max_coarse,min_undercoat
  léttlopi,2,3,2,,30,25,75
  lace,5,6,,,29,,
  lopi,2.5,2.8,,20,45,,
  """

fn with_tool(scene: fn()) {
  scenarios.run(main, autostart: false, files: [("clip.csv", fleeces), ("yarns.csv", yarns)], scene)
}

const grades = """
  4 fleeces graded. Fibers above 30.00 µm are coarse.

  fleece     kg  fibers  mean µm  coarse  coarse %  undercoat                 outer coat
  Móra    2.100     320    28.00      64     20.00  80.00% at 20.0 ± 1.0 µm   20.00% at 60.0 ± 4.0 µm
  Surtla  1.800     320    40.00     160     50.00  50.00% at 20.0 ± 1.0 µm   50.00% at 60.0 ± 4.0 µm
  Lamb    0.900     320    20.00       0      0.00  no split: one population
  Scrap   0.250       2    28.25       1     50.00  no split: too few fibers

  """

test "grades a file or standard input" with scenarios {
  with_tool(() => {
    expect run_command("clip.csv") == CommandResult { stdout: grades }
    expect run_command("", input: fleeces) == CommandResult { stdout: grades }
    expect run_command("-", input: fleeces) == CommandResult { stdout: grades }
    expect run_command("", input: "").stdout.starts_with("0 fleeces graded.")
  })
}

const proposal = """

  léttlopi: 1 lot of 2 wanted
  lot     kg              mean µm        coarse %       undercoat %     fleeces
  limits  2.000 to 3.000  at most 30.00  at most 25.00  at least 75.00
  1       2.100           28.00          20.00          80.00           Móra

  lace: 0 lots
  lot     kg              mean µm        coarse %  undercoat %  fleeces
  limits  5.000 to 6.000  at most 29.00  any       any

  lopi: 1 lot
  lot     kg              mean µm         coarse %       undercoat %        fleeces
  limits  2.500 to 2.800  20.00 to 45.00  any            any
  2       2.700           20.00 to 40.00  0.00 to 50.00  50.00 or no split  Surtla, Lamb

  1 fleece left over
  Scrap  suits lace, lopi

  """

test "proposes lots under each yarn's limits, and lists what's left" with scenarios {
  with_tool(() => {
    expect run_command("clip.csv --yarns yarns.csv") == CommandResult { stdout: grades + proposal }
    expect run_command("-y yarns.csv", input: "Kemp,1,90").stdout.ends_with("Kemp  suits no yarn\n")
  })
}

test "a yarn's coarse share goes by the chosen limit" with scenarios {
  with_tool(() => {
    expect run_command("clip.csv -y yarns.csv -c 20").stdout.contains("léttlopi: 0 lots")
  })
}

// Widths are 25 µm and some ten-thousandths, so many are within a rounding of the limit.
test "the printed coarse count matches a plain count" (first: u8, rest: List<u8>) with scenarios {
  decimals = [first] + rest
  cells = decimals.map(digits => "25.{Int(digits).zero_pad(4)}").join(",")
  with_tool(() => {
    printed = run_command("--coarse 25.01", input: "a,1,{cells}").stdout
    expect printed.lines()[3].words().get(4) == "{decimals.count(digits => digits > 100)}"
  })
}

fn refusal(exit_code: u8, message: Str) -> CommandResult {
  CommandResult { exit_code, stderr: "fleece-grader: {message}\n" }
}

test "a mistake stops the run before anything is printed" with scenarios {
  with_tool(() => {
    expect run_command("", input: "a,1,20\nb,1,20,x") == refusal(
      1,
      "fleeces: width 2 must be a number of microns, above 0 and at most 4294967.295, on line 2",
    )
    write_file("bad.csv", "yarn,min_kg,max_kg\nlopi,2,1")
    expect run_command("clip.csv -y bad.csv")
      == refusal(1, "yarns: min_kg is above max_kg, on line 2")
    write_file("bad.csv", "yarn,min_kg,max_kg,blend_min_mean,blend_max_mean\nsoft,4,6,27,26\n")
    expect run_command("-y bad.csv", input: "A,2,20\n")
      == refusal(1, "yarns: blend_min_mean is above blend_max_mean, on line 2")
    expect run_command("clip.csv -y x") == refusal(2, "\"x\": no such file or folder")
    expect run_command("x") == refusal(2, "\"x\": no such file or folder")
    expect run_command("missing.csv") == refusal(2, "\"missing.csv\": no such file or folder")
    expect run_command("clip.csv --coarse=-1").exit_code == 2
    expect run_command("clip.csv --coarse 30.005").exit_code == 2
  })
}

test "an empty cell between widths is refused" with scenarios {
  with_tool(() => {
    expect run_command("", input: "Móra,2,20\nSurtla,2,40,,41\n") == refusal(
      1,
      "fleeces: width 2 must be a number of microns, above 0 and at most 4294967.295, on line 2",
    )
  })
}

test "a misspelled limit is refused" with scenarios {
  with_tool(() => {
    write_file("yarns.csv", "yarn,min_kg,max_kg,max_corse\nsoft,2,4,10\n")
    refused = run_command("--yarns yarns.csv", input: "Móra,2,40\n")
    expect refused.exit_code == 1 and refused.stdout == ""
    expect refused.stderr.contains("the column \"max_corse\" isn't one of")
  })
}

test "a file whose lines end in carriage returns loses no fleece" with scenarios {
  input = each("fleece,kg,widths\rMóra,2,20,21\rSurtla,2,22,40\r", "101,2.1,20,\r102,2.2,22,40\r")
  with_tool(() => {
    expect run_command("", input: input)
      == refusal(1, "fleeces: a line has to end in LF or CR LF, and not in CR alone, on line 1")
  })
}

test "a name in capitals doesn't place one fleece twice" with scenarios {
  with_tool(() => {
    expect run_command("", input: "Móra,2,20\n\nSurtla,2,40\n MÓRA ,2,22\n")
      == refusal(1, "fleeces: the name from line 1 is repeated, on line 4")
  })
}

test "a hidden character in a name doesn't place one fleece twice" with scenarios {
  again = each("IS 7\u{200b}", "IS\u{a0}7")
  with_tool(() => {
    expect run_command("-y yarns.csv", input: "IS 7,2.6,25\n{again},2.6,25")
      == refusal(1, "fleeces: the name from line 1 is repeated, on line 2")
  })
}

test "a reader that goes away ends the tool with 141" with scenarios {
  with_tool(() => {
    process = start_command("clip.csv")
    process.close_output()
    expect process.wait_for_exit(1m) == 141
  })
}

// A small file is one piece, and a large one is several.
test "a file that shrinks while it's read is refused" with scenarios {
  start = "a,1,20"
  whole = "{start}{" ".repeat(each(1, piece_bytes))},40\nb,1,20\n"
  with_tool(() => {
    // The file is cut before each of the tool's file operations in turn, and at last not at all.
    var outcomes = List<CommandResult>()
    loop {
      write_file("clip.csv", whole)
      (outcome, cut) = sim.pause_at_file_operation(
        outcomes.size + 1,
        1m,
        () => run_command("clip.csv"),
        _ => write_file("clip.csv", start),
      )

      outcomes.push(outcome)
      if cut is none { break }
    }

    outcomes.dedup()
    expect outcomes == [
      run_command("", input: start),
      refusal(2, "\"clip.csv\": it got shorter while it was being read"),
      run_command("", input: "a,1,20,40\nb,1,20\n"),
    ]
  })
}

// Each case is a clip, NAME.csv, and the report that the owner expects for it, NAME.txt. A case
// that has lots also has its yarns, in NAME.yarns.csv.
const cases = embed "cases/"

fn case_file(name: Str) -> Text? {
  (_, bytes) = try cases.first_where(((file, _)) => file == name)
  bytes.utf8_lossy()
}

// The clip is on standard input, unless the arguments name clip.csv.
fn expect_report(name: Str, arguments: Str = "") {
  input = case_file("{name}.csv") else panic("the case has no clip")
  expected = case_file("{name}.txt") else panic("the case has no report")
  with_tool(() => {
    write_file("clip.csv", input)
    var options = "{arguments}"
    if case_file("{name}.yarns.csv") is some(targets) {
      write_file("yarns.csv", targets)
      options.add(" --yarns yarns.csv")
    }

    expect run_command(options, input: input) == CommandResult { stdout: expected }
  })
}

test "a spreadsheet's file is graded with the chosen limit" with scenarios {
  expect_report("spreadsheet", "clip.csv --coarse 25.5")
}

test "a little kemp doesn't hide two coats" with scenarios { expect_report("little_kemp") }

test "kemp counts as outer coat, and a yarn goes by that share" with scenarios {
  expect_report("much_kemp")
}

test "dust is no coat, and counts in neither share" with scenarios { expect_report("dust") }

test "specks count in the mean, and in neither share" with scenarios { expect_report("specks") }

test "a stray counts as coarse, and in neither share" with scenarios { expect_report("stray") }

test "a split takes 100 fibers of 5 to 90 microns" with scenarios { expect_report("wool_limits") }

test "kemp can leave too little undercoat, and is no coat by itself" with scenarios {
  expect_report("mostly_kemp")
}

test "one coat that was read from two scales isn't split" with scenarios {
  expect_report("merged_scales")
}

test "coats have to print at least 12.0 microns apart" with scenarios { expect_report("least_gap") }

test "a small undercoat is split, and a yarn goes by its share" with scenarios {
  expect_report("small_undercoat")
}

test "a small outer coat is split" with scenarios { expect_report("small_outer_coat") }

test "single humps aren't split" with scenarios { expect_report("single_humps") }

test "a lot of an exact weight passes over the fleeces that would block it" with scenarios {
  expect_report("exact_lot")
}

test "a blend goes by printed figures, and a half is rounded up" with scenarios {
  expect_report("blend_printed")
}

test "a coarser fleece goes in a blend with a finer one" with scenarios { expect_report("blend") }

test "a blend that would print as its limit can miss it" with scenarios {
  expect_report("blend_unrounded")
}

test "the limits on each fleece still apply in a blend" with scenarios {
  expect_report("blend_and_each")
}

test "a blend of undercoat takes only fleeces with a split" with scenarios {
  expect_report("blend_undercoat")
}

test "an earlier yarn spares the fleeces that suit a blended yarn" with scenarios {
  expect_report("blend_spared")
}

test "the one blend among sixteen fleeces is found" with scenarios {
  expect_report("blend_of_sixteen")
}

test "a leftover fleece tops up a lot as far as max_kg" with scenarios {
  expect_report("top_up", "--top-up")
}

test "leftover fleeces join in the file's order, even after max_lots" with scenarios {
  expect_report("top_up_in_order", "--top-up")
}

test "a fleece joins the lowest-numbered lot that has room" with scenarios {
  expect_report("top_up_lowest_lot", "--top-up")
}

test "a fleece that an earlier yarn has no room for tops up a later one" with scenarios {
  expect_report("top_up_across_yarns", "--top-up")
}

test "a topped-up lot shows its new blend" with scenarios {
  expect_report("top_up_blend", "--top-up")
}

test "a blend is topped up by a fleece that misses its limits alone" with scenarios {
  expect_report("top_up_blend_and_plain", "--top-up")
}

test "topping up makes no lot, and lists a lot's fleeces in the file's order" with scenarios {
  expect_report("top_up_without_lots", "--top-up")
}

test "a fleece with no wool goes in no lot, but one wool fiber is enough" with scenarios {
  expect_report("no_wool")
}

test "a fleece with no wool neither joins a blend nor tops one up" with scenarios {
  expect_report("no_wool_in_blend", "--top-up")
}

test "no fleece is spared for a yarn that wants no lots" with scenarios {
  expect_report("no_lots_wanted")
}

test "a blended yarn spares no fleece for a yarn that wants no lots" with scenarios {
  expect_report("no_lots_wanted_after_blend")
}

test "the number of lots that are wanted has commas" with scenarios { expect_report("many_wanted") }

test "topping up needs yarns, and is in the help" with scenarios {
  with_tool(() => {
    refused = run_command("--top-up", input: "A,2,22\n")
    expect refused.exit_code == 2 and refused.stdout == ""
    expect refused.stderr.contains("--top-up needs --yarns")
    expect run_command("--help").stdout.contains("--top-up")
  })
}
