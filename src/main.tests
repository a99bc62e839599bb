// These tests run the real main on a simulated machine.
import server/scenarios { CommandResult, run_command, start_command }
import ./report_helpers { pinned }

const sample_order = """
  # Every part of the format is here, since this is what the fuzzer damages.
  stock red blue water
  blend pink 14 drops red 30.5% water 69.5% within 0.1%
  blend slate 1 drop red 1 blue 2 water 6 within 2%
  blend half 3 drops blue 1 water 1 within 0%
  blend wine 2 drops red 30% blue 0.5% water rest within 2% except blue 5%rel
  """

fn with_tool(scene: fn()) {
  scenarios.run(main, autostart: false, files: [("order", sample_order)], scene)
}

fn refusal(exit_code: u8, message: Str) -> CommandResult {
  CommandResult { exit_code, stderr: "dilute: {message}\n" }
}

fn no_fractions_for(blend: Str) -> Text {
  "no fractions with denominators up to 2^60 keep every dye of {blend} within its tolerance"
}

test "the order comes from a file or from standard input" with scenarios {
  with_tool(() => {
    from_file = run_command("order")
    expect from_file.exit_code == 0 and from_file.stderr == ""
    expect from_file.stdout.contains("red 39/128 = 30.46875% (wanted 30.5%)")
    expect run_command("", input: sample_order) == from_file
    expect run_command("-", input: sample_order) == from_file
  })
}

test "--reuse-wells goes before or after the file, or with standard input" with scenarios {
  with_tool(() => {
    reused = run_command("--reuse-wells order")
    expect reused.exit_code == 0 and reused.stderr == ""
    expect reused.stdout.ends_with(" wells.\n")
      and not run_command("order").stdout.contains("Needs")
    expect run_command("order --reuse-wells") == reused
    expect run_command("--reuse-wells", input: sample_order) == reused
    expect run_command("- --reuse-wells", input: sample_order) == reused
    expect run_command("--help").stdout.contains("--reuse-wells  mix in emptied wells again")
  })
}

test "--reuse-wells doesn't change a mistake or a refusal" with scenarios {
  with_tool(() => {
    expect run_command("--reuse-wells", input: "stock a a")
      == refusal(1, "line 1: a is already in the stock")
    expect run_command("--reuse-wells", input: "stock a b\nblend third 1 drop a 1 b 2 within 0%")
      == refusal(1, "equal mixes can't make third exactly, so it needs a tolerance above 0%")
    expect run_command("--reuse-wells x") == refusal(2, "\"x\": no such file or folder")
  })
}

test "a bad order prints a reason, and no plan" with scenarios {
  with_tool(() => {
    expect run_command("", input: "stock a\nblend x 1 drop \u{1b}b 1 within 1%")
      == refusal(1, "line 2: \\x1bb isn't in the stock above")
    expect run_command("", input: "stock a b\nblend third 1 drop a 1 b 2 within 0%")
      == refusal(1, "equal mixes can't make third exactly, so it needs a tolerance above 0%")
    expect run_command("", input: """
      stock red water
      blend pink 1 drop red 30% water rest within 2% except water 1%
      """)
      == refusal(1, "line 2: water is the rest, so it can't have a tolerance")
    scenarios.write_file("binary", [u8(0xff)])
    expect run_command("binary") == refusal(1, "the order isn't UTF-8 text")
  })
}

test "an amount in %rel is told that %rel is only for a tolerance" with scenarios {
  with_tool(() => {
    reason = "can't be an amount, since %rel is only for a tolerance"
    expect run_command("", input: """
      stock red water
      blend pink 2 drops red 60%rel water rest within 1%
      """)
      == refusal(1, "line 2: 60%rel {reason}")
    expect run_command("", input: """
      stock red water

      blend pink 2 drops red 60% water 40%rel within 1%
      """)
      == refusal(1, "line 3: 40%rel {reason}")
  })
}

test "a blend that no fractions fit refuses the whole order, for a true reason" with scenarios {
  with_tool(() => {
    expect run_command("", input: """
      stock gold water
      blend straw 1 drop gold 1 water 1 within 1%rel
      blend whisper 1 drop gold 1 water 999999999999999999 within 1%rel
      """)
      == refusal(1, no_fractions_for("whisper"))
    expect run_command("", input: """
      stock red water
      blend pink 1 drop red 1 water 1 within 0%
      blend third 1 drop red 1 water 2 within 0%
      """)
      == refusal(1, "equal mixes can't make third exactly, so it needs a tolerance above 0%")
    expect run_command("", input: "stock a b\nblend third 1 drop a 1 b 2 within 0% except a 9%")
      == refusal(1, no_fractions_for("third"))
    expect run_command("", input: "stock a b\nblend pink 1 drop a 30% b rest within 0%")
      == refusal(1, "equal mixes can't make pink exactly, so it needs a tolerance above 0%")
    expect run_command("", input: "stock a b\nblend third 1 drop a 1 b 2 within 0%rel")
      == refusal(1, "equal mixes can't make third exactly, so it needs a tolerance above 0%")
  })
}

test "a file may have CR LF, comments, two stock lines and no last line ending" with scenarios {
  with_tool(() => {
    scenarios.write_file(
      "order.txt",
      "# Greys\r\nstock red blue\r\n\r\nstock gold  # a second line\r\n"
        + "blend grey 3 drops gold 1 blue 1 red 1 within 5%",
    )

    expect run_command("order.txt") == CommandResult { exit_code: 0, stdout: pinned("grey") }
  })
}

test "an order with CR line endings is refused, and not read as one comment" with scenarios {
  with_tool(() => {
    expect run_command("", input: sample_order.replace("\n", "\r"))
      == refusal(1, "line 1: this has a line break that isn't LF or CR LF")
  })
}

test "a missing file, and the help" with scenarios {
  with_tool(() => {
    expect run_command("x") == refusal(2, "\"x\": no such file or folder")
    expect run_command("--help").stdout.contains("stock red blue water")
  })
}

test "a reader that goes away ends the tool with 141" with scenarios {
  with_tool(() => {
    process = start_command("order")
    process.close_output()
    expect process.wait_for_exit(1m) == 141
  })
}
