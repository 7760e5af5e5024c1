import server/scenarios { CommandResult, run_command }
import ./visits { best_play }

test "a short visit, which ends with the input" with scenarios {
  scenarios.run(main, autostart: false, () => {
    result = run_command("", input: "ask crew\r\nwait for names\nask crew\nsay 1")
    expect result.exit_code == 0 and result.stderr == ""
    expect result.stdout.starts_with("THE STATION HALF REMEMBERS\n")
    expect result.stdout.ends_with("""
      -- Light 4 of 8, mourning: *GRIEF* NAMES LOG --
      "Then this, too, is so:"
            [4] Six people live aboard me. (NAMES)
            [1] Every cabin is cold and empty. (you said)
        so  [6] The crew are missing. (stored in GRIEF)
      "Oh. Oh, where has everybody gone?"

      -- Light 5 of 8, haunted: *EYES* GRIEF LOG --
      You back away. Behind you, the station goes on turning.

      """)
  })
}

test "nothing is read after quit, and an unknown option is refused" with scenarios {
  scenarios.run(main, autostart: false, () => {
    expect run_command("", input: "quit\nask crew\n") == run_command("")
    expect run_command("--fast").exit_code == 2
  })
}

test "bytes that aren't text garble their line" with scenarios {
  scenarios.run(main, autostart: false, () => {
    result = run_command("", input: concat(["q", [u8(0xff)], "\n"]))
    expect result.stdout.contains("\nThe radio garbles that line.")
  })
}

test "the best play wins both games, and each has its own last line" with scenarios {
  scenarios.run(main, autostart: false, () => {
    input = best_play[..best_play.size - 1].join("\n") + "\nHello there, may I dock?\n"
    for (args, last) in [
      ("", "It can be done in 14 turns. For a harder visit, start again with --fuel 24."),
      ("--fuel 14", "Fuel left: 0. Hints taken: 0."),
    ] {
      result = run_command(args, input: input)
      expect result.exit_code == 0 and result.stderr == ""
      expect result.stdout.ends_with(
        "\nYou docked in 14 turns, and it reached 9 of its 11 true conclusions.\n\n{last}\n"
      )
    }
  })
}

test "a lost game exits with 0, and reads no more" with scenarios {
  scenarios.run(main, autostart: false, () => {
    result = run_command("--fuel 14", input: "wait for 6\nundo\nask crew\n")
    expect result.exit_code == 0 and result.stderr == ""
    expect result.stdout.ends_with("""
      -- Light 1 of 8, courteous: *EYES* PROCEDURE HOME -- Fuel 14, 0 to spare --
      You drift for 3 turns.
      "Whoever you are, speak softly. I'm saying their names."

      The sums no longer work. Turns needed: 12. Fuel left: 11.
      Before that turn, the hint was: Try "ask me".
      You back away. Behind you, the station goes on turning.

      """)
  })
}

test "fuel goes up to 99, and a number outside the range is told the range" with scenarios {
  scenarios.run(main, autostart: false, () => {
    expect run_command("--fuel 99").stdout.contains("-- Fuel 99, 85 to spare --")
    for number in ["13", "100", "0", "-20", "99999999999999999999", "-99999999999999999999"] {
      result = run_command("--fuel {number}")
      expect result.exit_code == 2 and result.stdout == ""
      expect result.stderr.contains("from 14 to 99")
    }
  })
}

test "fuel that isn't a whole number is refused" with scenarios {
  scenarios.run(main, autostart: false, () => {
    for value in ["", "lots", "20.5", "20x"] {
      result = run_command("--fuel {value}")
      expect result.exit_code == 2 and result.stdout == "" and result.stderr.contains("--fuel")
    }
  })
}

test "both kinds of help explain fuel" with scenarios {
  scenarios.run(main, autostart: false, () => {
    for result in [run_command("--help"), run_command("", input: "help\n")] {
      expect result.stdout.contains("--fuel N") and result.stdout.contains("from 14 to 99")
    }
  })
}

test "help lists undo among the free commands" with scenarios {
  scenarios.run(main, autostart: false, () => {
    (_, free) = run_command("", input: "help\n").stdout.cut_text("These are free.")
    expect free is some(rest) and rest.cut_text("\n\n").0.contains("\n  undo ")
  })
}
