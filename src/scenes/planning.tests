// Fresh programs: speakers' times, clashes, and who's left out.
import server/scenarios
import ../main { Folder, on_a_machine, printed }

test "a speaker's times are joined, and a talk needs all of its speakers at once" with scenarios {
  on_a_machine(() => {
    folder = Folder {
      talks: "A,On A,Ann Lee,60,Data\nB,On B,Bo Chen; Cy Roe,30,Web\nC,On C,Cy Roe,60,Ops",
      slots: "2027-03-04,09:00,10:00\n2027-03-05,09:00,10:00",
      rooms: "Hall,10",
      interests: "p0,A;B\np1,B;C",
      availability: """
        Ann Lee,2027-03-04,09:30,10:00
        Ann Lee,2027-03-04,09:00,09:30
        Bo Chen,2027-03-04,09:00,12:00
        Cy Roe,2027-03-05,,
        """,
    }

    expect folder.run() == printed("speakers_times.txt", exit_code: 1)
  })
}

test "a talk waits for its speaker to come from the slot before" with scenarios {
  on_a_machine(() => {
    folder = Folder {
      talks: "T1,On T1,Ann Lee,60,Data\nT2,On T2,Ann Lee,40,Web\nT3,On T3,Bo Chen,50,Ops",
      slots: "2027-03-04,09:00,10:00\n2027-03-04,10:00,10:50",
      interests: "p0,T1\np1,T1\np2,T1;T2\np3,T3\np4,T3\np5,T3",
      availability: "Bo Chen,2027-03-04,10:00,12:00",
    }

    expect folder.run() == printed("speaker_waits.txt")
  })
}

test "a talk with no time to wait for its speaker is unplaced" with scenarios {
  on_a_machine(() => {
    folder = Folder {
      talks: "T1,On T1,Ann Lee,60,Data\nT2,On T2,Ann Lee,40,Web",
      slots: "2027-03-04,09:00,10:00\n2027-03-04,10:00,10:40",
    }

    expect folder.run() == printed("no_time_to_wait.txt", exit_code: 1)
    expect folder.run("--changeover 0") == printed("no_changeover.txt")
  })
}

test "a speaker's changeover runs through a short slot and past midnight" with scenarios {
  on_a_machine(() => {
    folder = Folder {
      talks: "T1,On T1,Ann Lee,60,Data\nT2,On T2,Bo Chen; Ann Lee,40,Web",
      slots: "2027-03-04,22:55,23:55\n2027-03-04,23:55,24:00\n2027-03-05,00:00,00:50",
    }

    expect folder.run("--changeover 15") == printed("past_midnight.txt")
  })
}

test "the worst clash is listed and the rest are counted, and small rooms lack seats"
    with scenarios {
  pairs = ["A;B", "A;B", "A;B", "A;B", "A;B", "A;B", "A;C", "A;C", "A;C", "A;C", "B;C", "B;C"]
  on_a_machine(() => {
    folder = Folder {
      talks: "A,On A,Ann Lee,60,Data\nB,On B,Bo Chen,60,Web\nC,On C,Cy Roe,60,Ops",
      rooms: "Hall,10\nStudio,3\nAnnex,2",
      interests: List.filled_by(pairs.size, person => "p{person},{pairs[person]}").join("\n"),
    }

    expect folder.run("--clashes 1") == printed("worst_clash.txt")
  })
}

test "a talk with 90 marks isn't left out for one with none" with scenarios {
  set_time_limit(120s)

  // Each day, P can only have the morning, X either slot, and Y only the afternoon.
  var talks = "", slots = "", availability = "", interests = ""
  for day in 0..6 {
    (morning, afternoon) = ("2027-03-0{4 + day},09:00,10:00\n", "2027-03-0{4 + day},14:00,15:00\n")
    slots.add(morning + afternoon)
    for kind in ["P", "X", "Y"] {
      talks.add("{kind}{day},On {kind}{day},S{kind}{day},60,\n")
      if kind != "Y" { availability.add("S{kind}{day},{morning}") }
      if kind != "P" { availability.add("S{kind}{day},{afternoon}") }
    }

    for person in 0..100 {
      interests.add(if person < 90 { "p{person},P{day};X{day}\n" } else { "p{person},X{day}\n" })
    }
  }

  options = each("", "--effort 1 --seed 2", "--effort 1 --seed 3")
  on_a_machine(() => {
    expect Folder { talks, slots, rooms: "Hall,200", interests, availability }.run(options)
      == printed("least_wanted.txt", exit_code: 1)
  })
}
