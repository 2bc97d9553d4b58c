// How the command reads the organizer's files, and which headings and cells it refuses.
import server/scenarios { read_file }
import ../main { Folder, on_a_machine, printed, refusal }

test "each file may have its own separator, order of columns and spellings" with scenarios {
  on_a_machine(() => {
    folder = Folder {
      talk_columns: "ID,Title,Speakers,Minutes,Topics,Notes",
      talks: "A,On A,Ann Lee,60,Data,\"needs a mic, please\"\nB,On B,Bo Chen,30,DATA,",
      room_columns: "\u{feff}Seats;Floor;Room\r",
      rooms: "10;2; Main  Hall \r\n;;\r",
      slot_columns: "\nend|start|date",
      slots: "11:30:00|11:00:00|2027-03-04\n10:00|9:00|2027-03-04",
      interest_columns: "talks\tattendee",
      interests: "a; A\tPat\nb\tPAT\nB\tSam",
    }

    expect folder.run() == printed("odd_files.txt")
  })
}

test "a heading that's nearly fixed or plenary is refused, and nothing is saved" with scenarios {
  on_a_machine(() => {
    folder = Folder { talks: "A,On A,,20,\nN,On N,,30,", rooms: "Hall,100", interests: "" }
    program = "id,date,start,room,Fixed?\nA,2027-03-04,09:20,Hall,yes\n"
    expect folder.revise(program, "--save old.csv")
      == refusal(`old.csv, line 1: "Fixed?" must be just fixed, or a heading without that word`)
    expect read_file("old.csv") == program

    keynote = Folder {
      talk_columns: "id,title,speakers,minutes,topics,Plenary?",
      talks: "K,On K,,60,,yes\nA,On A,,60,,",
      interests: "",
    }

    expect keynote.run() == refusal(
      `talks.csv, line 1: "Plenary?" must be just plenary, or a heading without that word`
    )
  })
}

test "a filled cell under an empty heading is refused, unless it's before the named columns"
    with scenarios {
  on_a_machine(() => {
    advice = `but no heading. A list goes in one cell, separated by ";"`
    folder = Folder {
      talk_columns: "id,title,speakers,minutes,topics,,notes",
      talks: "A,On A,Ann Lee,60,Data,,\nB,On B,Bo Chen,60,Web,Data,late entry",
      rooms: "Hall,100\nStudio,10",
      interests: "",
    }

    expect folder.run() == refusal("talks.csv, line 3: column 6 has \"Data\", {advice}")

    spilled = Folder {
      ..folder,
      talk_columns: "id,title,speakers,minutes,topics,keynote, Plenary ,,",
      talks: "A,On A,Ann Lee,60,Data,yes,,,\nB,On B,Bo Chen,60,Web,,, ,",
      interest_columns: "attendee,talks,,",
      interests: "p0,A,B,",
    }

    expect spilled.run() == refusal("interests.csv, line 2: column 3 has \"B\", {advice}")

    numbered = Folder {
      ..spilled,
      interest_columns: ",attendee,talks,,",
      interests: "1,p0,A,,\n2,p1,A,,\n3,p2,B,,",
    }

    expect numbered.run() == printed("row_numbers.txt")
  })
}
