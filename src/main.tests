// These tests run the real main on a simulated machine.
import server/scenarios { CommandResult, run_command, start_command }

// Each repeat of these adds 16 fibers, with a mean of 20 ± 1 µm or 60 ± 4 µm.
const undercoat = ",18,19,19,19,19,20,20,20,20,20,20,21,21,21,21,22"
const outer_coat = ",52,56,56,56,56,60,60,60,60,60,60,64,64,64,64,68"

const fleeces = """
  Móra,2.1{undercoat.repeat(16)}{outer_coat.repeat(4)}
  Surtla,1.8{undercoat.repeat(10)}{outer_coat.repeat(10)}
  Lamb,0.9{undercoat.repeat(20)}
  Scrap,0.25,21,35.5
  """

fn with_tool(scene: fn()) {
  scenarios.run(main, autostart: false, files: [("clip.csv", fleeces)], scene)
}

const grades = """
  4 fleeces graded. Fibers above 30.00 µm are coarse.

  fleece     kg  fibers  mean µm  coarse  coarse %  undercoat                 outer coat
  Móra    2.100     320    28.00      64     20.00  80.00% at 20.0 ± 1.0 µm   20.00% at 60.0 ± 4.0 µm
  Surtla  1.800     320    40.00     160     50.00  50.00% at 20.0 ± 1.0 µm   50.00% at 60.0 ± 4.0 µm
  Lamb    0.900     320    20.00       0      0.00  no split: one population
  Scrap   0.250       2    28.25       1     50.00  no split: too few fibers

  """

test "grades a file or standard input" with scenarios {
  with_tool(() => {
    expect run_command("clip.csv") == CommandResult { stdout: grades }
    expect run_command("", input: fleeces) == CommandResult { stdout: grades }
    expect run_command("-", input: fleeces) == CommandResult { stdout: grades }
    expect run_command("", input: "").stdout.starts_with("0 fleeces graded.")
  })
}

// Widths are 25 µm and some ten-thousandths, so many are within a rounding of the limit.
test "the printed coarse count matches a plain count" (first: u8, rest: List<u8>) with scenarios {
  decimals = [first] + rest
  cells = decimals.map(digits => "25.{Int(digits).zero_pad(4)}").join(",")
  with_tool(() => {
    printed = run_command("--coarse 25.01", input: "a,1,{cells}").stdout
    expect printed.lines()[3].words().get(4) == "{decimals.count(digits => digits > 100)}"
  })
}

fn refusal(exit_code: u8, message: Str) -> CommandResult {
  CommandResult { exit_code, stderr: "fleece-grader: {message}\n" }
}

test "a mistake stops the run before anything is printed" with scenarios {
  with_tool(() => {
    expect run_command("", input: "a,1,20\nb,1,20,x")
      == refusal(1, "fleeces, line 2: width 2 must be a number of microns above 0, such as 21.5")
    expect run_command("x") == refusal(2, "\"x\": no such file or folder")
    expect run_command("clip.csv --coarse=-1").exit_code == 2
    expect run_command("clip.csv --coarse 30.005").exit_code == 2
  })
}

test "a reader that goes away ends the tool with 141" with scenarios {
  with_tool(() => {
    process = start_command("clip.csv")
    process.close_output()
    expect process.wait_for_exit(1m) == 141
  })
}
