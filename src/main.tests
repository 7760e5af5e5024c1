import server/scenarios { CommandResult, run_command }

test "a short visit, which ends with the input" with scenarios {
  scenarios.run(main, autostart: false, () => {
    result = run_command("", input: "ask crew\r\nwait for names\nask crew\nsay 1")
    expect result.exit_code == 0 and result.stderr == ""
    expect result.stdout.starts_with("THE STATION HALF REMEMBERS\n")
    expect result.stdout.ends_with("""
      -- Light 4 of 8, mourning: *GRIEF* NAMES LOG --
      "Then this, too, is so:"
            [4] Six people live aboard me. (NAMES)
            [1] Every cabin is cold and empty. (you said)
        so  [6] The crew are missing. (stored in GRIEF)
      "Oh. Oh, where has everybody gone?"

      -- Light 5 of 8, haunted: *EYES* GRIEF LOG --
      You back away. Behind you, the station goes on turning.

      """)
  })
}

test "nothing is read after quit, and there are no arguments" with scenarios {
  scenarios.run(main, autostart: false, () => {
    expect run_command("", input: "quit\nask crew\n") == run_command("")
    expect run_command("--fast").exit_code == 2
  })
}

test "bytes that aren't text garble their line" with scenarios {
  scenarios.run(main, autostart: false, () => {
    result = run_command("", input: concat(["q", [u8(0xff)], "\n"]))
    expect result.stdout.contains("\nThe radio garbles that line.")
  })
}
