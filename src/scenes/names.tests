// Speakers' names that may be one person, or several.
import server/scenarios
import ../main { Folder, on_a_machine, printed, two_talks }

test "a speaker whose name was typed in two ways isn't needed in two rooms at once" with scenarios {
  (first, second) = each(
    ("Pat O'Neil", "Pat O\u{2019}Neil"),
    ("Ann Lee", "\u{202a}Ann Lee\u{202c}"),
    ("Ann Lee", "Ann Lee\u{200b}"),
    ("J. R. Roy", "J.R. Roy"),
    ("山田 太郎", "山田太郎"),
    ("Işık", "IŞIK"),
  )
  on_a_machine(() => {
    result = Folder { talks: "A,Ants,{first},60,\nB,Bees,{second},60,", interests: "cy,A;B" }.run()
    expect result.exit_code == 1 and result.stdout.contains("Talks placed                1 of 2")
  })
}

test "a speaker who's hidden in a joined name gets no program with two rooms at once"
    with scenarios {
  speakers = each(
    ("Ann, Bo", "Ann, Cy"),
    ("Ann\nBo", "Ann"),
    ("Ann Lee (with Bo Chen)", "Bo Chen"),
    ("Ann Lee and Bo Chen.", "Bo Chen"),
    ("Ann Lee - Bo Chen", "Ann Lee"),
    ("Ann Lee w/ Bo Chen", "Ann Lee"),
    ("山田太郎・鈴木花子", "山田太郎"),
    ("Ann Lee (Acme)", "Ann Lee"),
    ("Lee, Ann", "Ann Lee"),
  )
  on_a_machine(() => {
    talks = "A,Ants,\"{speakers.0}\",60,\nB,Bees,\"{speakers.1}\",60,"
    result = Folder { talks, interests: "cy,A;B" }.run()
    expect result.exit_code == 2 and result.stdout == ""
    expect result.stderr.contains("may have a speaker in common")
  })
}

test "a name that may be another speaker's is refused with that speaker's name" with scenarios {
  on_a_machine(() => {
    folder = Folder { ..two_talks(), talks: "A,Ants,Ann,30,\nB,Bees,\"Ann, PhD\",30," }
    expect folder.run().stderr.contains(`"Ann" on line 2`)
  })
}

test "speakers may share a note such as (she/her), but it doesn't make a new speaker"
    with scenarios {
  on_a_machine(() => {
    folder = Folder {
      talks: """
        T1,On T1,Ann Lee (she/her); Cy Roe (R&D),60,Data
        T2,On T2,Bo Chen (she/her); Di Fox (R&D),60,Web
        """,
      interests: "p0,T1\np1,T1\np2,T2",
    }

    expect folder.run() == printed("shared_notes.txt")

    talks = "T1,On T1,Ann Lee (she/her),60,Data\nT2,On T2,Ann Lee,60,Web"
    result = Folder { talks, interests: "p0,T1" }.run()
    expect result.exit_code == 2 and result.stdout == "" and result.stderr.contains("talks.csv")
  })
}

test "speakers who may be one person are pointed out, and still planned as two" with scenarios {
  on_a_machine(() => {
    folder = Folder {
      talks: """
        T1,On T1,Ann Lee; José García,60,Data
        T2,On T2,Jose GARCIA (Acme); A.Lee,60,Web
        T3,On T3,Dr. Ann Lee,60,Ops
        """,
      rooms: "Hall,10\nStudio,4\nAnnex,2",
      interests: "p0,T1\np1,T1\np2,T1\np3,T2\np4,T2\np5,T3",
    }

    expect folder.run(each("", "--clashes 0")) == printed("look_alikes.txt")
  })
}

test "look-alike speakers are pointed out if they have no changeover, and not if they have one"
    with scenarios {
  on_a_machine(() => {
    folder = Folder {
      talks: "T1,On T1,A. Lee,40,Web\nT2,On T2,Ann Lee,60,Data\nT3,On T3,Bo Lee; Cy Lee,30,Ops",
      slots: "2027-03-04,09:00,10:00\n2027-03-04,10:00,10:40\n2027-03-04,10:45,11:15",
      rooms: "Hall,10",
      interests: "p0,T1\np1,T2\np2,T3",
    }

    expect folder.run() == printed("look_alikes_in_turn.txt")
  })
}
