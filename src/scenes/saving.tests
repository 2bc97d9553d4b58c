// Saving a program, and what's left when that fails.
import server/scenarios {
  CommandResult, check_all_or_nothing, read_file, start_command, write_file,
}
import ../main { Folder, on_a_machine, printed, refusal, saved_header, three_talks, two_talks }

test "a program is saved as well as printed" with scenarios {
  on_a_machine(() => {
    expect three_talks().run("--save in/program.csv") == printed("saved.txt")
    expect read_file("in/program.csv") == """
      {saved_header}
      T1,2027-03-04,09:00,09:30,Hall,,Data,On T1,Ann Lee,4
      T2,2027-03-04,09:35,10:05,Hall,,Data,On T2,Bo Chen,4
      T3,2027-03-04,09:00,10:05,Studio,,Web,On T3,Cy Roe,2

      """
  })
}

test "unplaced talks are saved last, and cells are quoted where they need it" with scenarios {
  on_a_machine(() => {
    folder = Folder {
      talks: "T1,Too long,Di;Ed,61,Data\nT2,\"Crêpes, \"\"hot\"\"\",Ann;Bo,60,",
      slots: "2027-03-04,23:00,24:00",
      rooms: "\"Hall, east\",10",
    }

    expect folder.run("--save program.csv").exit_code == 1
    expect read_file("program.csv") == """
      {saved_header}
      T2,2027-03-04,23:00,24:00,"Hall, east",,General,"Crêpes, ""hot""\",Ann; Bo,1
      T1,,,,,,,Too long,Di; Ed,

      """
  })
}

test "bad input or a lost report saves nothing" with scenarios {
  on_a_machine(() => {
    two_talks().write()
    write_file("program.csv", "old")
    process = start_command("in --save program.csv")
    process.close_output()
    expect process.wait_for_exit(1m) == 3
    expect Folder { talks: "T1,On T1,Ann,0," }.run("--save program.csv").exit_code == 2
    expect read_file("program.csv") == "old"
  })
}

test "an input file isn't saved over" with scenarios {
  on_a_machine(() => {
    expect two_talks().run("--save in/rooms.csv") == refusal("--save would overwrite rooms.csv")
    expect read_file("in/rooms.csv") == "room,seats\nHall,10\n"
  })
}

test "a save that fails exits with 3" with scenarios {
  on_a_machine(() => {
    result = two_talks().run("--save {each("in", "missing/program.csv")}")
    expect result.exit_code == 3 and result.stderr.contains("the program wasn't saved")
  })
}

test "a program that can't be saved is still printed, and leaves no file" with scenarios {
  on_a_machine(() => {
    folder = Folder { talks: "A,On A,Ann Lee,60,Data", rooms: "Hall,10", interests: "p0,A" }
    result = folder.run("--save missing/program.csv")
    expect result
      == CommandResult { ..printed("not_saved.txt", exit_code: 3), stderr: result.stderr }
    expect result.stderr.contains("wasn't saved") and read_file("missing/program.csv") is none
  })
}

test "a save leaves the old file or the new one, whatever fails" with scenarios {
  on_a_machine(() => {
    two_talks().write()
    write_file("program.csv", "old")
    check_all_or_nothing("in --effort 0 --save program.csv")
  })
}
