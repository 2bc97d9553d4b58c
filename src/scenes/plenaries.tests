// Plenaries, in fresh programs and then in revisions.
import server/scenarios
import ../main { Folder, on_a_machine, printed, refusal, with_plenaries }

test "a plenary's other rooms are closed, and only yes makes a talk one" with scenarios {
  on_a_machine(() => {
    folder = Folder {
      talk_columns: with_plenaries,
      talks: "T1,On T1,Ann Lee,60,,yes\nT2,On T2,Bo Chen,30,Data,\nT3,On T3,Cy Roe,30,Web,",
      slots: "2027-03-04,09:00,10:00\n2027-03-04,11:00,11:30",
      interests: "p0,T1\np1,T1\np2,T2;T3\np3,T2;T3\np4,T2",
    }

    expect folder.run() == printed("plenary.txt")
    expect Folder { ..folder, talks: folder.talks.replace("Data,", "Data,maybe") }.run()
      == refusal(`talks.csv, line 3: plenary must be yes or empty, but is "maybe"`)
  })
}

test "an ordinary talk may follow a plenary, in the biggest room" with scenarios {
  on_a_machine(() => {
    folder = Folder {
      talk_columns: with_plenaries,
      talks: "T1,On T1,Ann Lee,30,Data,YES\nT2,On T2,Bo Chen,30,Web,",
      slots: "2027-03-04,09:00,10:05",
      rooms: "Studio,4\nHall,10\nAnnex,6",
      interests: "p0,T1\np1,T1\np2,T2",
      availability: "Ann Lee,2027-03-04,09:00,09:30",
    }

    expect folder.run() == printed("after_a_plenary.txt")
  })
}

test "a plenary that's left out closes nothing" with scenarios {
  on_a_machine(() => {
    folder = Folder {
      talk_columns: with_plenaries,
      talks: "T1,On T1,Ann Lee,90,,yes\nT2,On T2,Bo Chen,30,Data,",
      slots: "2027-03-04,09:00,09:30",
      interests: "p0,T1;T2\np1,T1",
    }

    expect folder.run() == printed("plenary_left_out.txt", exit_code: 1)
  })
}

test "two plenaries may share a session" with scenarios {
  on_a_machine(() => {
    folder = Folder {
      talk_columns: with_plenaries,
      talks: """
        T1,On T1,Ann Lee,40,,yes
        T2,On T2,Bo Chen,40,,yes
        T3,On T3,Cy Roe,30,Data,
        T4,On T4,Di Fox,30,Web,
        """,
      slots: "2027-03-04,09:00,10:25\n2027-03-04,10:25,10:55\n2027-03-05,09:00,09:20",
      interests: "p0,T1;T2;T3\np1,T1;T3\np2,T2;T4",
      availability: "Bo Chen,2027-03-04,09:00,09:40",
    }

    expect folder.run() == printed("two_plenaries.txt")
  })
}

test "a plenary isn't left out for several talks that could have had its slot" with scenarios {
  on_a_machine(() => {
    folder = Folder {
      talk_columns: with_plenaries,
      talks: "T1,On T1,Ann Lee,30,Data,\nT2,On T2,Bo Chen,30,Web,\nT3,On T3,Cy Roe,30,,yes",
      slots: "2027-03-04,09:00,09:30",
      interests: "p0,T1\np1,T1\np2,T2\np3,T2\np4,T3",
    }

    expect folder.run() == printed("plenary_outweighs.txt", exit_code: 1)
  })
}

test "talks beside one that has become a plenary are moved, or else dropped" with scenarios {
  on_a_machine(() => {
    folder = Folder {
      talk_columns: with_plenaries,
      talks: "T1,On T1,Ann Lee,30,Data,yes\nT2,On T2,Bo Chen,30,Web,\nT3,On T3,Cy Roe,30,Ops,",
      slots: "2027-03-04,09:00,09:30\n2027-03-04,11:00,11:30",
      interests: "p0,T1;T2\np1,T1;T3\np2,T3",
    }

    program = "id,date,start,room,fixed\nT1,2027-03-04,09:00,Hall,\nT2,2027-03-04,09:00,Studio,\n"
    expect folder.revise("{program}T3,2027-03-04,11:00,Hall,") == printed("moved_for_a_plenary.txt")

    one_slot = Folder {
      ..folder,
      slots: "2027-03-04,09:00,09:30",
      rooms: "Studio,4\nHall,10\nAnnex,6",
      interests: "p0,T1\np1,T1\np2,T2\np3,T3",
    }

    expect one_slot.revise("{program}T3,2027-03-04,09:00,Annex,")
      == printed("dropped_for_a_plenary.txt", exit_code: 1)
  })
}

test "with --effort 0, a talk that has become a plenary stays, and those beside it move"
    with scenarios {
  on_a_machine(() => {
    folder = Folder {
      talk_columns: with_plenaries,
      talks: "A,On A,,60,,\nB,On B,,60,,\nK,On K,,60,,yes",
      slots: "2027-03-04,09:00,10:00\n2027-03-04,11:00,12:00",
      rooms: "Hall,10\nStudio,4\nAnnex,2",
      interests: "p0,A;K\np1,A\np2,B;K",
    }

    program = """
      id,date,start,room,fixed
      A,2027-03-04,09:00,Hall,
      B,2027-03-04,09:00,Studio,
      K,2027-03-04,09:00,Annex,
      """
    expect folder.revise(program, "--effort 0") == printed("plenary_stays.txt")
  })
}

test "no talk moves for a plenary that was unplaced, until its saved row is deleted"
    with scenarios {
  on_a_machine(() => {
    folder = Folder {
      talk_columns: with_plenaries,
      talks: "A,On A,,60,,\nB,On B,,60,,\nK,On K,,60,,yes",
      slots: "2027-03-04,09:00,10:00\n2027-03-04,11:00,12:00",
      interests: "p0,A;K\np1,B;K",
    }

    program = "id,date,start,room,fixed\nA,2027-03-04,09:00,Hall,\nB,2027-03-04,11:00,Hall,\n"
    expect folder.revise("{program}K,,,,\n") == printed("plenary_still_waiting.txt", exit_code: 1)
    expect folder.revise(program).exit_code == 0
  })
}

test "a fixed talk in another room of a fixed plenary's slot is refused" with scenarios {
  on_a_machine(() => {
    folder = Folder {
      talk_columns: with_plenaries,
      talks: "A,On A,,20,,\nK,On K,,20,,yes",
      interests: "",
    }

    program = """
      id,date,start,room,fixed
      K,2027-03-04,09:00,Hall,yes
      A,2027-03-04,09:35,Studio,yes
      """
    expect folder.revise(program) == refusal(
      `old.csv, line 3: "A" is fixed, but "K" on line 2 is in another room of its slot, `
        + "and one of them is a plenary"
    )
  })
}
