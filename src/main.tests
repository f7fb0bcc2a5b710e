// These tests run the real main on a simulated machine.
import server/scenarios { CommandResult, run_command, write_file }

const morning: [u8] = embed "../examples/morning.txt"
const morning_transcript: [u8] = embed "../examples/morning.out"
const readme: [u8] = embed "../README.md"

fn with_tool(scene: fn()) {
  scenarios.run(main, autostart: false, files: [("morning", morning.utf8_lossy())], scene)
}

test "the example's transcript" with scenarios {
  with_tool(() => {
    expect run_command("play morning") == CommandResult { stdout: morning_transcript.utf8_lossy() }
  })
}

test "README.md shows all that its script prints" with scenarios {
  page = readme.utf8_lossy()
  rest = page.cut_text("tmp/main play <<'END'\n").1 else panic("README.md has no script")
  with_tool(() => {
    played = run_command("play", input: rest.cut_text("END\n").0)
    expect played.exit_code == 0 and rest.contains("```\n{played.stdout}```\n")
  })
}

test "the seed changes the faults" with scenarios {
  with_tool(() => {
    expect run_command("play morning --seed 2").stdout != run_command("play morning").stdout
  })
}

test "refusals, a desk that's down, and a talk whose sitting is unplaced" with scenarios {
  script = """
    rooms hut
    desks north south
    book north retreat: hut 2027-03-01 18:00 to 2027-03-03 08:00
    book north sitting: hut 2027-03-02 09:00 to 10:00
    book north talk after sitting: hut 2027-03-04 10:00 to 11:00
    book south tea after talk: hut 2027-03-04 11:00 to 12:00
    crash south 9
    book south yoga: hut 2027-03-05 09:00 to 10:00
    show south north
    """
  expected = """
    tick 0  north: retreat is accepted: hut 2027-03-01 18:00 to 2027-03-03 08:00
    tick 0  north: sitting is accepted: unplaced
    tick 0  north: talk is accepted: unplaced
    tick 0  south: tea is refused: the desk hasn't heard of the booking that it follows
    tick 0  south: crashes
    tick 0  south: yoga is refused: the desk is down

    At tick 0, south:
      down

    At tick 0, north:
      tentative  retreat  hut 2027-03-01 18:00 to 2027-03-03 08:00
      tentative  sitting  unplaced
                            not hut 2027-03-02 09:00 to 10:00: taken by retreat
      tentative  talk     unplaced
                            not hut 2027-03-04 10:00 to 11:00: sitting is unplaced

    0 ticks, 0 messages, 0 duplicated, 0 lost

    """
  with_tool(() => {
    expect run_command("play", input: script) == CommandResult { stdout: expected }
  })
}

test "a script with a mistake isn't played at all" with scenarios {
  with_tool(() => {
    expect run_command("play", input: "show\ncut office west")
      == CommandResult { exit_code: 1, stderr: "bookings: line 2: there's no desk called `west`\n" }
    verb = each("cancel", "retry")
    early =
      "rooms hall\n{verb} office sitting\nbook office sitting: hall 2027-03-01 09:00 to 10:00\n"
    expect run_command("play", input: early) == CommandResult {
      exit_code: 1,
      stderr: "bookings: line 2: no earlier line books `sitting`\n",
    }

    expect run_command("play x")
      == CommandResult { exit_code: 2, stderr: "bookings: \"x\": no such file or folder\n" }
    expect run_command("dance").exit_code == 2
  })
}

test "invent takes its options, and play takes what it prints" with scenarios {
  with_tool(() => {
    script = run_command("invent --desks 2 --loss 1 --duplicate 2 --delay 3 --crash 4").stdout
    expect script.contains("desks desk-1 desk-2\nfaults loss 1 duplicate 2 delay 3 crash 4\n")
    expect run_command("play", input: script).stdout
      .contains("office, desk-1, desk-2:\n  confirmed")
    expect run_command("invent --cancel 100").stdout.count("\ncancel ") == 16
    expect run_command("invent --cancel 101").exit_code == 2
    expect run_command("invent --desks 0").exit_code == 2
    expect run_command("invent --loss 101").exit_code == 2
  })
}

test "a file with comments and CR LF, and bookings that cross midnight and a leap day"
    with scenarios {
  script = """
    # A retreat over the leap day.
    rooms hut

    book office retreat: hut 2028-02-28 18:00 to 2028-03-01 8:00  # three days
    book office rest: hut 2028-02-29 12:00 to 13:00, hut 2028-03-01 07:59 to 09:00, hut 2028-03-01 08:00 to 09:00
    book office vigil after retreat: hut 2028-02-28 17:00 to 18:00, hut 2028-03-01 23:00 to 2028-03-02 00:00
    show

    """
  expected = """
    tick 0  office: retreat is accepted: hut 2028-02-28 18:00 to 2028-03-01 08:00
    tick 0  office: retreat is confirmed: hut 2028-02-28 18:00 to 2028-03-01 08:00
    tick 0  office: rest is accepted: hut 2028-03-01 08:00 to 09:00
    tick 0  office: rest is confirmed: hut 2028-03-01 08:00 to 09:00
    tick 0  office: vigil is accepted: hut 2028-03-01 23:00 to 2028-03-02 00:00
    tick 0  office: vigil is confirmed: hut 2028-03-01 23:00 to 2028-03-02 00:00

    At tick 0, office:
      confirmed  retreat  hut 2028-02-28 18:00 to 2028-03-01 08:00
      confirmed  rest     hut 2028-03-01 08:00 to 09:00
                            not hut 2028-02-29 12:00 to 13:00: taken by retreat
                            not hut 2028-03-01 07:59 to 09:00: taken by retreat
      confirmed  vigil    hut 2028-03-01 23:00 to 2028-03-02 00:00
                            not hut 2028-02-28 17:00 to 18:00: retreat isn't over

    0 ticks, 0 messages, 0 duplicated, 0 lost

    """
  with_tool(() => {
    write_file("week.txt", script.replace("\n", "\r\n"))
    expect run_command("play week.txt") == CommandResult { stdout: expected }
  })
}

test "a desk that's declared after `heal` is a mistake, and nothing is played" with scenarios {
  script = """
    rooms hall
    desks lodge
    book lodge sitting: hall 2027-03-01 09:00 to 10:00
    heal
    desks garden
    """
  with_tool(() => {
    expect run_command("play", input: script) == CommandResult {
      exit_code: 1,
      stderr: "bookings: line 5: desks have to be declared before `heal`\n",
    }
  })
}
