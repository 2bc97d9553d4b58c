// Revising a saved program: withdrawals, waiting talks, promises and moves.
import server/scenarios { read_file }
import ../main { Folder, on_a_machine, printed, refusal, saved_header, three_talks, with_plenaries }

test "a withdrawal moves no other talk, and its marks are ignored from then on" with scenarios {
  on_a_machine(() => {
    _ = three_talks().run("--save in/program.csv")
    folder = Folder {
      ..three_talks(),
      talks: "T2,On T2,Bo Chen,30,Data\nT3,On T3,Cy Roe,65,Web",
      interests: "p0,T1;T2\np1,T1;T2\np2,T1;T2\np3,T1;T2\np4,T3\np5,T3\np6,T3\np7,T3\np8,T3",
      availability: "",
    }

    options = "--keep in/program.csv --save in/program.csv"
    expect folder.run(options) == printed("withdrawn.txt")
    expect folder.run("{options} --seed 7") == printed("revised_again.txt")
    expect read_file("in/program.csv") == """
      {saved_header}
      T2,2027-03-04,09:35,10:05,Hall,,Data,On T2,Bo Chen,4
      T3,2027-03-04,09:00,10:05,Studio,,Web,On T3,Cy Roe,5
      T1,,,,,,,,,

      """
  })
}

test "freed time goes to the most wanted of the waiting talks that fit it" with scenarios {
  on_a_machine(() => {
    folder = Folder {
      talks: "A,On A,,25,\nU,On U,,25,\nV,On V,,25,\nW,On W,,60,",
      rooms: "Hall,100",
      interests: "p0,U;V;W\np1,V;W\np2,A;W\np3,B",
    }

    program = """
      id,date,start,room,fixed
      B,2027-03-04,09:00,Hall,
      A,2027-03-04,09:35,Hall,
      U,,,,
      V,,,,
      W,,,,
      """
    expect folder.revise(program) == printed("freed_time.txt", exit_code: 1)
  })
}

test "waiting talks that all fit the freed time go where they suit the themes" with scenarios {
  on_a_machine(() => {
    folder = Folder {
      talks: "A,On A,,30,Data\nC,On C,,30,Web\nU,On U,,30,Web\nV,On V,,30,Data",
      slots: "2027-03-04,09:00,10:05\n2027-03-04,11:00,12:05",
      rooms: "Hall,10",
      interests: "p0,A;B;V\np1,C;U",
    }

    program = """
      id,date,start,room,fixed
      A,2027-03-04,09:00,Hall,
      B,2027-03-04,09:35,Hall,
      C,2027-03-04,11:00,Hall,
      D,2027-03-04,11:35,Hall,
      U,,,,
      V,,,,
      """
    expect folder.revise(program) == printed("all_waiting_fit.txt")
  })
}

test "talks are added around a promise, which is saved again" with scenarios {
  on_a_machine(() => {
    folder = Folder {
      talks: """
        T1,On T1,Ann Lee,40,Data
        T2,On T2,Bo Chen,60,Web
        T3,On T3,Cy Roe,60,Ops
        T4,On T4,Di Fox,10,Data
        """,
      slots: "2027-03-04,09:00,10:00",
      rooms: "Hall,10\nAnnex,6\nStudio,3",
      interests: "p0,T1;T4\np1,T1;T4\np2,T1\np3,T1\np4,T2\np5,T3\np6,T3",
    }

    program = """
      room,id,date,start,fixed
      studio,t1,2027-03-04,09:20,Yes
      ,T4,,,
      """
    expect folder.revise(program, "--save new.csv") == printed("around_a_promise.txt")
    expect (read_file("new.csv") else "").contains("\nT1,2027-03-04,09:20,10:00,Studio,yes,Data,")
  })
}

test "a promise that can't be kept is refused with the file's own name" with scenarios {
  on_a_machine(() => {
    folder = Folder {
      talks: "T1,On T1,Ann Lee,60,Data\nT2,On T2,Ann Lee,30,Web",
      slots: "2027-03-04,09:00,10:00\n2027-03-04,10:00,11:00",
      rooms: "Hall,10\nStudio,3",
      interests: "p0,T1;T2",
    }

    program = """
      id,date,start,room,fixed
      T1,2027-03-04,09:00,Hall,yes
      T2,2027-03-04,10:00,Studio,yes
      """
    expect folder.revise(program, "--save old.csv")
      == refusal(`old.csv, line 3: "T2" is fixed, but it's too close to "T1" on line 2`)
    expect read_file("old.csv") == program
    expect folder.run("--keep gone.csv") == refusal(`"gone.csv": no such file or folder`)
  })
}

test "a talk in its old place isn't dropped for two new ones" with scenarios {
  on_a_machine(() => {
    folder = Folder {
      talks: """
        T1,On T1,Ann Lee,60,Data
        T2,On T2,Bo Chen,25,Web
        T3,On T3,Cy Roe,25,Web
        T4,On T4,Di Fox,60,Ops
        """,
      slots: "2027-03-04,09:00,10:00",
      rooms: "Hall,10",
      interests: "p0,T2;T3;T4\np1,T2;T3;T4\np2,T2;T3;T4\np3,T1",
    }

    program = """
      id,date,start,room,fixed
      T1,2027-03-04,09:00,Hall,
      T4,2027-03-04,11:00,Hall,
      """
    expect folder.revise(program) == printed("dropped.txt", exit_code: 1)
  })
}

test "a talk makes way for one whose speaker can no longer come, but a fixed one doesn't"
    with scenarios {
  on_a_machine(() => {
    folder = Folder {
      talks: """
        T1,On T1,Ann Lee,45,Data
        T2,On T2,Bo Chen,45,Web
        T3,On T3,Cy Roe,45,Ops
        T4,On T4,Di Fox,45,Data
        """,
      slots: "2027-03-04,09:00,09:45\n2027-03-05,09:00,09:45",
      rooms: "Hall,10\nStudio,3",
      interests: "p0,T1;T3\np1,T1;T3\np2,T2\np3,T2\np4,T4",
      availability: "Ann Lee,2027-03-05,08:00,18:00",
    }

    program = """
      id,date,start,room,fixed
      T1,2027-03-04,09:00,Hall,
      T2,2027-03-04,09:00,Studio,
      T3,2027-03-05,09:00,Hall,yes
      T4,2027-03-05,09:00,Studio,
      """
    expect folder.revise(program) == printed("swapped.txt")
  })
}

test "talks whose room has gone keep their starts in another" with scenarios {
  on_a_machine(() => {
    folder = Folder {
      talks: """
        T1,On T1,Ann Lee,20,Data
        T2,On T2,Bo Chen,30,Data
        T3,On T3,Cy Roe,65,Web
        """,
      slots: "2027-03-04,09:00,10:05\n2027-03-04,11:00,12:05",
      rooms: "Hall,10\nAnnex,6",
      interests: "p0,T1;T2\np1,T1;T2\np2,T2\np3,T2\np4,T3",
    }

    program = """
      id,date,start,room
      T2,2027-03-04,09:00,Studio
      T1,2027-03-04,09:45,Studio
      T3,2027-03-04,09:00,Hall
      """
    expect folder.revise(program) == printed("room_gone.txt")
  })
}

test "with --effort 0, a talk doesn't make way for a new one, whatever else is a plenary"
    with scenarios {
  (plenary, fixed) = each(("yes", ""), ("yes", "yes"), ("", ""))
  on_a_machine(() => {
    folder = Folder {
      talk_columns: with_plenaries,
      talks: "K,On K,,60,,{plenary}\nA,On A,,20,,\nN,On N,,30,,",
      slots: "2027-03-04,09:00,10:00\n2027-03-04,10:30,11:30",
      rooms: "Hall,100",
      interests: "",
    }

    program = "id,date,start,room,fixed\nK,2027-03-04,09:00,Hall,{fixed}\nA,2027-03-04,10:50,Hall,"
    expect folder.revise(program, "--effort 0") == printed("no_effort.txt", exit_code: 1)
  })
}

test "changes follow talks.csv and then the old file, whose spellings they keep" with scenarios {
  on_a_machine(() => {
    folder = Folder {
      talks: "T1,On T1,Ann Lee,60,\nT2,On T2,A. Lee,60,\nT3,On T3,Cy,61,\nT4,On T4,Di,61,",
    }

    program = """
      id,date,start,room
      z,2027-03-04,9:00,hall
      t3,9999-12-31,23:59,\u{1b}[2J
      Y,,,
      t2,2027-03-03,9:00,STUDIO
      X,1969-12-31,23:59,Attic
      """
    expect folder.revise(program).stdout.contains("""
      may be one person.

      CHANGES

      T1 added at Thu 2027-03-04 09:00, Hall.
      T2 moved from Wed 2027-03-03 09:00, STUDIO to Thu 2027-03-04 09:00, Studio.
      T3 dropped from Fri 9999-12-31 23:59, \u{fffd}[2J.
      z withdrawn from Thu 2027-03-04 09:00, hall.
      X withdrawn from Wed 1969-12-31 23:59, Attic.

      SUMMARY
      """)
  })
}
