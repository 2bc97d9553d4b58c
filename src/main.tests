// These tests run the real main on a simulated machine.
import server/scenarios {
  CommandResult, check_all_or_nothing, read_file, run_command, start_command, write_file,
}

fn on_a_machine(scene: fn()) { scenarios.run(main, autostart: false, scene) }

// The organizer's five files, which go in the folder `in`. Each has its columns and then its rows.
data Folder {
  talks: Str,
  slots: Str = "2027-03-04,09:00,10:00",
  rooms: Str = "Hall,10\nStudio,4",
  interests: Str = "p0,T1\np1,T1\np2,T1;T2",
  availability: Str = "",
  talk_columns: Str = "id,title,speakers,minutes,topics",
  slot_columns: Str = "date,start,end",
  room_columns: Str = "room,seats",
  interest_columns: Str = "attendee,talks",
}

const with_plenaries = "id,title,speakers,minutes,topics,plenary"

// Two talks of half an hour, and one slot that has just enough time for both.
fn two_talks() -> Folder {
  Folder {
    talks: "A,Ants,Ann,30,Bugs\nB,Bees,Bo,30,Bugs",
    slots: "2027-03-04,9:00,10:05",
    rooms: "Hall,10",
    interests: "cy,A;B",
    availability: "Ann,2027-03-04,9:30,12:00",
  }
}

fn Folder.write(self) {
  write_file("in/talks.csv", "{@talk_columns}\n{@talks}\n")
  write_file("in/slots.csv", "{@slot_columns}\n{@slots}\n")
  write_file("in/rooms.csv", "{@room_columns}\n{@rooms}\n")
  write_file("in/interests.csv", "{@interest_columns}\n{@interests}\n")
  write_file("in/availability.csv", "speaker,date,start,end\n{@availability}\n")
}

fn Folder.run(self, options: Str = "") -> CommandResult {
  @write()
  run_command("in {options}".trim())
}

// Revises this program, which goes in old.csv.
fn Folder.revise(self, program: Str, options: Str = "") -> CommandResult {
  write_file("old.csv", program)
  @run("--keep old.csv {options}")
}

const reports = embed "../test/reports/"

fn printed(name: Str, exit_code: u8 = 0) -> CommandResult {
  (_, report) = reports.first_where(file => file.0 == name) else panic("there's such a report")
  CommandResult { exit_code, stdout: report.utf8_lossy() }
}

fn refusal(message: Str) -> CommandResult {
  CommandResult { exit_code: 2, stderr: "program-grid: {message}\n" }
}

test "a program with every talk placed exits with 0" with scenarios {
  on_a_machine(() => {
    result = two_talks().run()
    expect result.exit_code == 0 and result.stderr == ""
    expect result.stdout.contains("09:00-09:30  B ") and result.stdout.contains("09:35-10:05  A ")
  })
}

test "a longer changeover leaves a talk unplaced, and exits with 1" with scenarios {
  on_a_machine(() => {
    result = two_talks().run("--changeover 6")
    expect result.exit_code == 1 and result.stderr == ""
    expect result.stdout.contains("30 min, 1 mark  no free time was found in a slot that suits it")
  })
}

test "bad input exits with 2, and prints no program" with scenarios {
  on_a_machine(() => {
    expect run_command("out") == refusal(`"out/talks.csv": no such file or folder`)
    expect two_talks().run("--changeover -1").exit_code == 2
    expect Folder { ..two_talks(), interests: "cy,Z" }.run()
      == refusal(`interests.csv, line 2: no talk has the id "Z"`)
  })
}

test "a speaker who's hidden in a joined name gets no program with two rooms at once"
    with scenarios {
  speakers = each(
    ("Ann, Bo", "Ann, Cy"),
    ("Ann\nBo", "Ann"),
    ("Ann Lee (with Bo Chen)", "Bo Chen"),
    ("Ann Lee and Bo Chen.", "Bo Chen"),
    ("Ann Lee - Bo Chen", "Ann Lee"),
    ("Ann Lee w/ Bo Chen", "Ann Lee"),
    ("山田太郎・鈴木花子", "山田太郎"),
    ("Ann Lee (Acme)", "Ann Lee"),
    ("Lee, Ann", "Ann Lee"),
  )
  on_a_machine(() => {
    talks = "A,Ants,\"{speakers.0}\",60,\nB,Bees,\"{speakers.1}\",60,"
    result = Folder { talks, interests: "cy,A;B" }.run()
    expect result.exit_code == 2 and result.stdout == ""
    expect result.stderr.contains("may have a speaker in common")
  })
}

test "a name that may be another speaker's is refused with that speaker's name" with scenarios {
  on_a_machine(() => {
    folder = Folder { ..two_talks(), talks: "A,Ants,Ann,30,\nB,Bees,\"Ann, PhD\",30," }
    expect folder.run().stderr.contains(`"Ann" on line 2`)
  })
}

test "a speaker whose name was typed in two ways isn't needed in two rooms at once" with scenarios {
  (first, second) = each(
    ("Pat O'Neil", "Pat O\u{2019}Neil"),
    ("Ann Lee", "\u{202a}Ann Lee\u{202c}"),
    ("Ann Lee", "Ann Lee\u{200b}"),
    ("J. R. Roy", "J.R. Roy"),
    ("山田 太郎", "山田太郎"),
    ("Işık", "IŞIK"),
  )
  on_a_machine(() => {
    result = Folder { talks: "A,Ants,{first},60,\nB,Bees,{second},60,", interests: "cy,A;B" }.run()
    expect result.exit_code == 1 and result.stdout.contains("Talks placed                1 of 2")
  })
}

test "output that can't be written exits with 3" with scenarios {
  on_a_machine(() => {
    two_talks().write()
    process = start_command("in")
    process.close_output()
    expect process.wait_for_exit(1m) == 3
  })
}

test "a talk waits for its speaker to come from the slot before" with scenarios {
  on_a_machine(() => {
    folder = Folder {
      talks: "T1,On T1,Ann Lee,60,Data\nT2,On T2,Ann Lee,40,Web\nT3,On T3,Bo Chen,50,Ops",
      slots: "2027-03-04,09:00,10:00\n2027-03-04,10:00,10:50",
      interests: "p0,T1\np1,T1\np2,T1;T2\np3,T3\np4,T3\np5,T3",
      availability: "Bo Chen,2027-03-04,10:00,12:00",
    }

    expect folder.run() == printed("speaker_waits.txt")
  })
}

test "a talk with no time to wait for its speaker is unplaced" with scenarios {
  on_a_machine(() => {
    folder = Folder {
      talks: "T1,On T1,Ann Lee,60,Data\nT2,On T2,Ann Lee,40,Web",
      slots: "2027-03-04,09:00,10:00\n2027-03-04,10:00,10:40",
    }

    expect folder.run() == printed("no_time_to_wait.txt", exit_code: 1)
    expect folder.run("--changeover 0") == printed("no_changeover.txt")
  })
}

test "a speaker's changeover runs through a short slot and past midnight" with scenarios {
  on_a_machine(() => {
    folder = Folder {
      talks: "T1,On T1,Ann Lee,60,Data\nT2,On T2,Bo Chen; Ann Lee,40,Web",
      slots: "2027-03-04,22:55,23:55\n2027-03-04,23:55,24:00\n2027-03-05,00:00,00:50",
    }

    expect folder.run("--changeover 15") == printed("past_midnight.txt")
  })
}

test "speakers who may be one person are pointed out, and still planned as two" with scenarios {
  on_a_machine(() => {
    folder = Folder {
      talks: """
        T1,On T1,Ann Lee; José García,60,Data
        T2,On T2,Jose GARCIA (Acme); A.Lee,60,Web
        T3,On T3,Dr. Ann Lee,60,Ops
        """,
      rooms: "Hall,10\nStudio,4\nAnnex,2",
      interests: "p0,T1\np1,T1\np2,T1\np3,T2\np4,T2\np5,T3",
    }

    expect folder.run(each("", "--clashes 0")) == printed("look_alikes.txt")
  })
}

test "look-alike speakers are pointed out if they have no changeover, and not if they have one"
    with scenarios {
  on_a_machine(() => {
    folder = Folder {
      talks: "T1,On T1,A. Lee,40,Web\nT2,On T2,Ann Lee,60,Data\nT3,On T3,Bo Lee; Cy Lee,30,Ops",
      slots: "2027-03-04,09:00,10:00\n2027-03-04,10:00,10:40\n2027-03-04,10:45,11:15",
      rooms: "Hall,10",
      interests: "p0,T1\np1,T2\np2,T3",
    }

    expect folder.run() == printed("look_alikes_in_turn.txt")
  })
}

test "speakers may share a note such as (she/her), but it doesn't make a new speaker"
    with scenarios {
  on_a_machine(() => {
    folder = Folder {
      talks: """
        T1,On T1,Ann Lee (she/her); Cy Roe (R&D),60,Data
        T2,On T2,Bo Chen (she/her); Di Fox (R&D),60,Web
        """,
      interests: "p0,T1\np1,T1\np2,T2",
    }

    expect folder.run() == printed("shared_notes.txt")

    talks = "T1,On T1,Ann Lee (she/her),60,Data\nT2,On T2,Ann Lee,60,Web"
    result = Folder { talks, interests: "p0,T1" }.run()
    expect result.exit_code == 2 and result.stdout == "" and result.stderr.contains("talks.csv")
  })
}

const saved_header = "id,date,start,end,room,fixed,session,title,speakers,expected"

fn first_program() -> Folder {
  Folder {
    talks: "T1,On T1,Ann Lee,30,Data\nT2,On T2,Bo Chen,30,Data\nT3,On T3,Cy Roe,65,Web",
    slots: "2027-03-04,09:00,10:05",
    rooms: "Hall,10\nStudio,3",
    interests: "p0,T1;T2\np1,T1;T2\np2,T1;T2\np3,T1;T2\np4,T3\np5,T3",
    availability: "Ann Lee,2027-03-04,09:00,09:30",
  }
}

test "a program is saved as well as printed" with scenarios {
  on_a_machine(() => {
    expect first_program().run("--save in/program.csv") == printed("saved.txt")
    expect read_file("in/program.csv") == """
      {saved_header}
      T1,2027-03-04,09:00,09:30,Hall,,Data,On T1,Ann Lee,4
      T2,2027-03-04,09:35,10:05,Hall,,Data,On T2,Bo Chen,4
      T3,2027-03-04,09:00,10:05,Studio,,Web,On T3,Cy Roe,2

      """
  })
}

test "unplaced talks are saved last, and cells are quoted where they need it" with scenarios {
  on_a_machine(() => {
    folder = Folder {
      talks: "T1,Too long,Di;Ed,61,Data\nT2,\"Crêpes, \"\"hot\"\"\",Ann;Bo,60,",
      slots: "2027-03-04,23:00,24:00",
      rooms: "\"Hall, east\",10",
    }

    expect folder.run("--save program.csv").exit_code == 1
    expect read_file("program.csv") == """
      {saved_header}
      T2,2027-03-04,23:00,24:00,"Hall, east",,General,"Crêpes, ""hot""\",Ann; Bo,1
      T1,,,,,,,Too long,Di; Ed,

      """
  })
}

test "bad input or a lost report saves nothing" with scenarios {
  on_a_machine(() => {
    two_talks().write()
    write_file("program.csv", "old")
    process = start_command("in --save program.csv")
    process.close_output()
    expect process.wait_for_exit(1m) == 3
    expect Folder { talks: "T1,On T1,Ann,0," }.run("--save program.csv").exit_code == 2
    expect read_file("program.csv") == "old"
  })
}

test "an input file isn't saved over" with scenarios {
  on_a_machine(() => {
    expect two_talks().run("--save in/rooms.csv") == refusal("--save would overwrite rooms.csv")
    expect read_file("in/rooms.csv") == "room,seats\nHall,10\n"
  })
}

test "a save that fails exits with 3" with scenarios {
  on_a_machine(() => {
    result = two_talks().run("--save {each("in", "missing/program.csv")}")
    expect result.exit_code == 3 and result.stderr.contains("the program wasn't saved")
  })
}

test "a save leaves the old file or the new one, whatever fails" with scenarios {
  on_a_machine(() => {
    two_talks().write()
    write_file("program.csv", "old")
    check_all_or_nothing("in --effort 0 --save program.csv")
  })
}

test "a withdrawal moves no other talk, and its marks are ignored from then on" with scenarios {
  on_a_machine(() => {
    _ = first_program().run("--save in/program.csv")
    folder = Folder {
      ..first_program(),
      talks: "T2,On T2,Bo Chen,30,Data\nT3,On T3,Cy Roe,65,Web",
      interests: "p0,T1;T2\np1,T1;T2\np2,T1;T2\np3,T1;T2\np4,T3\np5,T3\np6,T3\np7,T3\np8,T3",
      availability: "",
    }

    options = "--keep in/program.csv --save in/program.csv"
    expect folder.run(options) == printed("withdrawn.txt")
    expect folder.run("{options} --seed 7") == printed("revised_again.txt")
    expect read_file("in/program.csv") == """
      {saved_header}
      T2,2027-03-04,09:35,10:05,Hall,,Data,On T2,Bo Chen,4
      T3,2027-03-04,09:00,10:05,Studio,,Web,On T3,Cy Roe,5
      T1,,,,,,,,,

      """
  })
}

test "talks are added around a promise, which is saved again" with scenarios {
  on_a_machine(() => {
    folder = Folder {
      talks: """
        T1,On T1,Ann Lee,40,Data
        T2,On T2,Bo Chen,60,Web
        T3,On T3,Cy Roe,60,Ops
        T4,On T4,Di Fox,10,Data
        """,
      slots: "2027-03-04,09:00,10:00",
      rooms: "Hall,10\nAnnex,6\nStudio,3",
      interests: "p0,T1;T4\np1,T1;T4\np2,T1\np3,T1\np4,T2\np5,T3\np6,T3",
    }

    program = """
      room,id,date,start,fixed
      studio,t1,2027-03-04,09:20,Yes
      ,T4,,,
      """
    expect folder.revise(program, "--save new.csv") == printed("around_a_promise.txt")
    expect (read_file("new.csv") else "").contains("\nT1,2027-03-04,09:20,10:00,Studio,yes,Data,")
  })
}

test "a talk in its old place isn't dropped for two new ones" with scenarios {
  on_a_machine(() => {
    folder = Folder {
      talks: """
        T1,On T1,Ann Lee,60,Data
        T2,On T2,Bo Chen,25,Web
        T3,On T3,Cy Roe,25,Web
        T4,On T4,Di Fox,60,Ops
        """,
      slots: "2027-03-04,09:00,10:00",
      rooms: "Hall,10",
      interests: "p0,T2;T3;T4\np1,T2;T3;T4\np2,T2;T3;T4\np3,T1",
    }

    program = """
      id,date,start,room,fixed
      T1,2027-03-04,09:00,Hall,
      T4,2027-03-04,11:00,Hall,
      """
    expect folder.revise(program) == printed("dropped.txt", exit_code: 1)
  })
}

test "a promise that can't be kept is refused with the file's own name" with scenarios {
  on_a_machine(() => {
    folder = Folder {
      talks: "T1,On T1,Ann Lee,60,Data\nT2,On T2,Ann Lee,30,Web",
      slots: "2027-03-04,09:00,10:00\n2027-03-04,10:00,11:00",
      rooms: "Hall,10\nStudio,3",
      interests: "p0,T1;T2",
    }

    program = """
      id,date,start,room,fixed
      T1,2027-03-04,09:00,Hall,yes
      T2,2027-03-04,10:00,Studio,yes
      """
    expect folder.revise(program, "--save old.csv")
      == refusal(`old.csv, line 3: "T2" is fixed, but it's too close to "T1" on line 2`)
    expect read_file("old.csv") == program
    expect folder.run("--keep gone.csv") == refusal(`"gone.csv": no such file or folder`)
  })
}

test "changes follow talks.csv and then the old file, whose spellings they keep" with scenarios {
  on_a_machine(() => {
    folder = Folder {
      talks: "T1,On T1,Ann Lee,60,\nT2,On T2,A. Lee,60,\nT3,On T3,Cy,61,\nT4,On T4,Di,61,",
    }

    program = """
      id,date,start,room
      z,2027-03-04,9:00,hall
      t3,9999-12-31,23:59,\u{1b}[2J
      Y,,,
      t2,2027-03-03,9:00,STUDIO
      X,1969-12-31,23:59,Attic
      """
    expect folder.revise(program).stdout.contains("""
      may be one person.

      CHANGES

      T1 added at Thu 2027-03-04 09:00, Hall.
      T2 moved from Wed 2027-03-03 09:00, STUDIO to Thu 2027-03-04 09:00, Studio.
      T3 dropped from Fri 9999-12-31 23:59, \u{fffd}[2J.
      z withdrawn from Thu 2027-03-04 09:00, hall.
      X withdrawn from Wed 1969-12-31 23:59, Attic.

      SUMMARY
      """)
  })
}

test "a talk makes way for one whose speaker can no longer come, but a fixed one doesn't"
    with scenarios {
  on_a_machine(() => {
    folder = Folder {
      talks: """
        T1,On T1,Ann Lee,45,Data
        T2,On T2,Bo Chen,45,Web
        T3,On T3,Cy Roe,45,Ops
        T4,On T4,Di Fox,45,Data
        """,
      slots: "2027-03-04,09:00,09:45\n2027-03-05,09:00,09:45",
      rooms: "Hall,10\nStudio,3",
      interests: "p0,T1;T3\np1,T1;T3\np2,T2\np3,T2\np4,T4",
      availability: "Ann Lee,2027-03-05,08:00,18:00",
    }

    program = """
      id,date,start,room,fixed
      T1,2027-03-04,09:00,Hall,
      T2,2027-03-04,09:00,Studio,
      T3,2027-03-05,09:00,Hall,yes
      T4,2027-03-05,09:00,Studio,
      """
    expect folder.revise(program) == printed("swapped.txt")
  })
}

test "talks whose room has gone keep their starts in another" with scenarios {
  on_a_machine(() => {
    folder = Folder {
      talks: """
        T1,On T1,Ann Lee,20,Data
        T2,On T2,Bo Chen,30,Data
        T3,On T3,Cy Roe,65,Web
        """,
      slots: "2027-03-04,09:00,10:05\n2027-03-04,11:00,12:05",
      rooms: "Hall,10\nAnnex,6",
      interests: "p0,T1;T2\np1,T1;T2\np2,T2\np3,T2\np4,T3",
    }

    program = """
      id,date,start,room
      T2,2027-03-04,09:00,Studio
      T1,2027-03-04,09:45,Studio
      T3,2027-03-04,09:00,Hall
      """
    expect folder.revise(program) == printed("room_gone.txt")
  })
}

test "a plenary's other rooms are closed, and only yes makes a talk one" with scenarios {
  on_a_machine(() => {
    folder = Folder {
      talk_columns: with_plenaries,
      talks: "T1,On T1,Ann Lee,60,,yes\nT2,On T2,Bo Chen,30,Data,\nT3,On T3,Cy Roe,30,Web,",
      slots: "2027-03-04,09:00,10:00\n2027-03-04,11:00,11:30",
      interests: "p0,T1\np1,T1\np2,T2;T3\np3,T2;T3\np4,T2",
    }

    expect folder.run() == printed("plenary.txt")
    expect Folder { ..folder, talks: folder.talks.replace("Data,", "Data,maybe") }.run()
      == refusal(`talks.csv, line 3: plenary must be yes or empty, but is "maybe"`)
  })
}

test "an ordinary talk may follow a plenary, in the biggest room" with scenarios {
  on_a_machine(() => {
    folder = Folder {
      talk_columns: with_plenaries,
      talks: "T1,On T1,Ann Lee,30,Data,YES\nT2,On T2,Bo Chen,30,Web,",
      slots: "2027-03-04,09:00,10:05",
      rooms: "Studio,4\nHall,10\nAnnex,6",
      interests: "p0,T1\np1,T1\np2,T2",
      availability: "Ann Lee,2027-03-04,09:00,09:30",
    }

    expect folder.run() == printed("after_a_plenary.txt")
  })
}

test "a plenary that's left out closes nothing" with scenarios {
  on_a_machine(() => {
    folder = Folder {
      talk_columns: with_plenaries,
      talks: "T1,On T1,Ann Lee,90,,yes\nT2,On T2,Bo Chen,30,Data,",
      slots: "2027-03-04,09:00,09:30",
      interests: "p0,T1;T2\np1,T1",
    }

    expect folder.run() == printed("plenary_left_out.txt", exit_code: 1)
  })
}

test "two plenaries may share a session" with scenarios {
  on_a_machine(() => {
    folder = Folder {
      talk_columns: with_plenaries,
      talks: """
        T1,On T1,Ann Lee,40,,yes
        T2,On T2,Bo Chen,40,,yes
        T3,On T3,Cy Roe,30,Data,
        T4,On T4,Di Fox,30,Web,
        """,
      slots: "2027-03-04,09:00,10:25\n2027-03-04,10:25,10:55\n2027-03-05,09:00,09:20",
      interests: "p0,T1;T2;T3\np1,T1;T3\np2,T2;T4",
      availability: "Bo Chen,2027-03-04,09:00,09:40",
    }

    expect folder.run() == printed("two_plenaries.txt")
  })
}

test "a plenary isn't left out for several talks that could have had its slot" with scenarios {
  on_a_machine(() => {
    folder = Folder {
      talk_columns: with_plenaries,
      talks: "T1,On T1,Ann Lee,30,Data,\nT2,On T2,Bo Chen,30,Web,\nT3,On T3,Cy Roe,30,,yes",
      slots: "2027-03-04,09:00,09:30",
      interests: "p0,T1\np1,T1\np2,T2\np3,T2\np4,T3",
    }

    expect folder.run() == printed("plenary_outweighs.txt", exit_code: 1)
  })
}

test "talks beside one that has become a plenary are moved, or else dropped" with scenarios {
  on_a_machine(() => {
    folder = Folder {
      talk_columns: with_plenaries,
      talks: "T1,On T1,Ann Lee,30,Data,yes\nT2,On T2,Bo Chen,30,Web,\nT3,On T3,Cy Roe,30,Ops,",
      slots: "2027-03-04,09:00,09:30\n2027-03-04,11:00,11:30",
      interests: "p0,T1;T2\np1,T1;T3\np2,T3",
    }

    program = "id,date,start,room,fixed\nT1,2027-03-04,09:00,Hall,\nT2,2027-03-04,09:00,Studio,\n"
    expect folder.revise("{program}T3,2027-03-04,11:00,Hall,") == printed("moved_for_a_plenary.txt")

    one_slot = Folder {
      ..folder,
      slots: "2027-03-04,09:00,09:30",
      rooms: "Studio,4\nHall,10\nAnnex,6",
      interests: "p0,T1\np1,T1\np2,T2\np3,T3",
    }

    expect one_slot.revise("{program}T3,2027-03-04,09:00,Annex,")
      == printed("dropped_for_a_plenary.txt", exit_code: 1)
  })
}

test "a heading that's nearly fixed or plenary is refused, and nothing is saved" with scenarios {
  on_a_machine(() => {
    folder = Folder { talks: "A,On A,,20,\nN,On N,,30,", rooms: "Hall,100", interests: "" }
    program = "id,date,start,room,Fixed?\nA,2027-03-04,09:20,Hall,yes\n"
    expect folder.revise(program, "--save old.csv")
      == refusal(`old.csv, line 1: "Fixed?" must be just fixed, or a heading without that word`)
    expect read_file("old.csv") == program

    keynote = Folder {
      talk_columns: "id,title,speakers,minutes,topics,Plenary?",
      talks: "K,On K,,60,,yes\nA,On A,,60,,",
      interests: "",
    }

    expect keynote.run() == refusal(
      `talks.csv, line 1: "Plenary?" must be just plenary, or a heading without that word`
    )
  })
}

test "a filled cell under an empty heading is refused, unless it's before the named columns"
    with scenarios {
  on_a_machine(() => {
    advice = `but no heading. A list goes in one cell, separated by ";"`
    folder = Folder {
      talk_columns: "id,title,speakers,minutes,topics,,notes",
      talks: "A,On A,Ann Lee,60,Data,,\nB,On B,Bo Chen,60,Web,Data,late entry",
      rooms: "Hall,100\nStudio,10",
      interests: "",
    }

    expect folder.run() == refusal("talks.csv, line 3: column 6 has \"Data\", {advice}")

    spilled = Folder {
      ..folder,
      talk_columns: "id,title,speakers,minutes,topics,keynote, Plenary ,,",
      talks: "A,On A,Ann Lee,60,Data,yes,,,\nB,On B,Bo Chen,60,Web,,, ,",
      interest_columns: "attendee,talks,,",
      interests: "p0,A,B,",
    }

    expect spilled.run() == refusal("interests.csv, line 2: column 3 has \"B\", {advice}")

    numbered = Folder {
      ..spilled,
      interest_columns: ",attendee,talks,,",
      interests: "1,p0,A,,\n2,p1,A,,\n3,p2,B,,",
    }

    expect numbered.run() == printed("row_numbers.txt")
  })
}

test "a talk with 90 marks isn't left out for one with none" with scenarios {
  set_time_limit(120s)

  // Each day, P can only have the morning, X either slot, and Y only the afternoon.
  var talks = "", slots = "", availability = "", interests = ""
  for day in 0..6 {
    (morning, afternoon) = ("2027-03-0{4 + day},09:00,10:00\n", "2027-03-0{4 + day},14:00,15:00\n")
    slots.add(morning + afternoon)
    for kind in ["P", "X", "Y"] {
      talks.add("{kind}{day},On {kind}{day},S{kind}{day},60,\n")
      if kind != "Y" { availability.add("S{kind}{day},{morning}") }
      if kind != "P" { availability.add("S{kind}{day},{afternoon}") }
    }

    for person in 0..100 {
      interests.add(if person < 90 { "p{person},P{day};X{day}\n" } else { "p{person},X{day}\n" })
    }
  }

  options = each("", "--effort 1 --seed 2", "--effort 1 --seed 3")
  on_a_machine(() => {
    expect Folder { talks, slots, rooms: "Hall,200", interests, availability }.run(options)
      == printed("least_wanted.txt", exit_code: 1)
  })
}

test "with --effort 0, a talk doesn't make way for a new one, whatever else is a plenary"
    with scenarios {
  (plenary, fixed) = each(("yes", ""), ("yes", "yes"), ("", ""))
  on_a_machine(() => {
    folder = Folder {
      talk_columns: with_plenaries,
      talks: "K,On K,,60,,{plenary}\nA,On A,,20,,\nN,On N,,30,,",
      slots: "2027-03-04,09:00,10:00\n2027-03-04,10:30,11:30",
      rooms: "Hall,100",
      interests: "",
    }

    program = "id,date,start,room,fixed\nK,2027-03-04,09:00,Hall,{fixed}\nA,2027-03-04,10:50,Hall,"
    expect folder.revise(program, "--effort 0") == printed("no_effort.txt", exit_code: 1)
  })
}

test "freed time goes to the most wanted of the waiting talks that fit it" with scenarios {
  on_a_machine(() => {
    folder = Folder {
      talks: "A,On A,,25,\nU,On U,,25,\nV,On V,,25,\nW,On W,,60,",
      rooms: "Hall,100",
      interests: "p0,U;V;W\np1,V;W\np2,A;W\np3,B",
    }

    program = """
      id,date,start,room,fixed
      B,2027-03-04,09:00,Hall,
      A,2027-03-04,09:35,Hall,
      U,,,,
      V,,,,
      W,,,,
      """
    expect folder.revise(program) == printed("freed_time.txt", exit_code: 1)
  })
}

test "the worst clash is listed and the rest are counted, and small rooms lack seats"
    with scenarios {
  pairs = ["A;B", "A;B", "A;B", "A;B", "A;B", "A;B", "A;C", "A;C", "A;C", "A;C", "B;C", "B;C"]
  on_a_machine(() => {
    folder = Folder {
      talks: "A,On A,Ann Lee,60,Data\nB,On B,Bo Chen,60,Web\nC,On C,Cy Roe,60,Ops",
      rooms: "Hall,10\nStudio,3\nAnnex,2",
      interests: List.filled_by(pairs.size, person => "p{person},{pairs[person]}").join("\n"),
    }

    expect folder.run("--clashes 1") == printed("worst_clash.txt")
  })
}

test "a speaker's times are joined, and a talk needs all of its speakers at once" with scenarios {
  on_a_machine(() => {
    folder = Folder {
      talks: "A,On A,Ann Lee,60,Data\nB,On B,Bo Chen; Cy Roe,30,Web\nC,On C,Cy Roe,60,Ops",
      slots: "2027-03-04,09:00,10:00\n2027-03-05,09:00,10:00",
      rooms: "Hall,10",
      interests: "p0,A;B\np1,B;C",
      availability: """
        Ann Lee,2027-03-04,09:30,10:00
        Ann Lee,2027-03-04,09:00,09:30
        Bo Chen,2027-03-04,09:00,12:00
        Cy Roe,2027-03-05,,
        """,
    }

    expect folder.run() == printed("speakers_times.txt", exit_code: 1)
  })
}

test "each file may have its own separator, order of columns and spellings" with scenarios {
  on_a_machine(() => {
    folder = Folder {
      talk_columns: "ID,Title,Speakers,Minutes,Topics,Notes",
      talks: "A,On A,Ann Lee,60,Data,\"needs a mic, please\"\nB,On B,Bo Chen,30,DATA,",
      room_columns: "\u{feff}Seats;Floor;Room\r",
      rooms: "10;2; Main  Hall \r\n;;\r",
      slot_columns: "\nend|start|date",
      slots: "11:30:00|11:00:00|2027-03-04\n10:00|9:00|2027-03-04",
      interest_columns: "talks\tattendee",
      interests: "a; A\tPat\nb\tPAT\nB\tSam",
    }

    expect folder.run() == printed("odd_files.txt")
  })
}

test "a program that can't be saved is still printed, and leaves no file" with scenarios {
  on_a_machine(() => {
    folder = Folder { talks: "A,On A,Ann Lee,60,Data", rooms: "Hall,10", interests: "p0,A" }
    result = folder.run("--save missing/program.csv")
    expect result
      == CommandResult { ..printed("not_saved.txt", exit_code: 3), stderr: result.stderr }
    expect result.stderr.contains("wasn't saved") and read_file("missing/program.csv") is none
  })
}

test "waiting talks that all fit the freed time go where they suit the themes" with scenarios {
  on_a_machine(() => {
    folder = Folder {
      talks: "A,On A,,30,Data\nC,On C,,30,Web\nU,On U,,30,Web\nV,On V,,30,Data",
      slots: "2027-03-04,09:00,10:05\n2027-03-04,11:00,12:05",
      rooms: "Hall,10",
      interests: "p0,A;B;V\np1,C;U",
    }

    program = """
      id,date,start,room,fixed
      A,2027-03-04,09:00,Hall,
      B,2027-03-04,09:35,Hall,
      C,2027-03-04,11:00,Hall,
      D,2027-03-04,11:35,Hall,
      U,,,,
      V,,,,
      """
    expect folder.revise(program) == printed("all_waiting_fit.txt")
  })
}

test "no talk moves for a plenary that was unplaced, until its saved row is deleted"
    with scenarios {
  on_a_machine(() => {
    folder = Folder {
      talk_columns: with_plenaries,
      talks: "A,On A,,60,,\nB,On B,,60,,\nK,On K,,60,,yes",
      slots: "2027-03-04,09:00,10:00\n2027-03-04,11:00,12:00",
      interests: "p0,A;K\np1,B;K",
    }

    program = "id,date,start,room,fixed\nA,2027-03-04,09:00,Hall,\nB,2027-03-04,11:00,Hall,\n"
    expect folder.revise("{program}K,,,,\n") == printed("plenary_still_waiting.txt", exit_code: 1)
    expect folder.revise(program).exit_code == 0
  })
}

test "with --effort 0, a talk that has become a plenary stays, and those beside it move"
    with scenarios {
  on_a_machine(() => {
    folder = Folder {
      talk_columns: with_plenaries,
      talks: "A,On A,,60,,\nB,On B,,60,,\nK,On K,,60,,yes",
      slots: "2027-03-04,09:00,10:00\n2027-03-04,11:00,12:00",
      rooms: "Hall,10\nStudio,4\nAnnex,2",
      interests: "p0,A;K\np1,A\np2,B;K",
    }

    program = """
      id,date,start,room,fixed
      A,2027-03-04,09:00,Hall,
      B,2027-03-04,09:00,Studio,
      K,2027-03-04,09:00,Annex,
      """
    expect folder.revise(program, "--effort 0") == printed("plenary_stays.txt")
  })
}

test "a fixed talk in another room of a fixed plenary's slot is refused" with scenarios {
  on_a_machine(() => {
    folder = Folder {
      talk_columns: with_plenaries,
      talks: "A,On A,,20,,\nK,On K,,20,,yes",
      interests: "",
    }

    program = """
      id,date,start,room,fixed
      K,2027-03-04,09:00,Hall,yes
      A,2027-03-04,09:35,Studio,yes
      """
    expect folder.revise(program) == refusal(
      `old.csv, line 3: "A" is fixed, but "K" on line 2 is in another room of its slot, `
        + "and one of them is a plenary"
    )
  })
}
