import ./input { Files }

// The dates are in 1970, so that the times are small numbers.
fn revising(program: Str, marks: Str = "A") -> Conference {
  files = Files {
    talks: """
      id,title,speakers,minutes,topics,plenary
      A,Ants,Ann,30,,
      B,Bees,Bo;Ann,20,,
      C,Cats,Cy,20,,
      P,Pandas,Di,10,,yes
      """,
    rooms: "room,seats\nHall,10\nNook,5\n",
    slots: "date,start,end\n1970-01-01,1:00,2:00\n1970-01-01,2:00,3:00\n",
    interests: "attendee,talks\np,{marks}\n",
    availability: "speaker,date,start,end\nCy,1970-01-01,1:10,3:00\n",
    program: copy program,
  }

  input.read(files, 5)
}

fn complaint(rows: Str, header: Str = "id,date,start,room,fixed") -> Text {
  _ = revising("{header}\n{rows}\n") catch e { return "{e}".trim_prefix("program.csv, ") }
  "none"
}

test "a talk was placed, was unplaced or is new, and the file is read like the others" {
  conference =
    revising("\u{feff}\r\nRoom;ID;end;date;start\r\n NOOK ;a;?;1970-01-01;1:05:00\r\n;b;;;\r\n")
  place = OldPlace { start: 65, room: 1, room_name: "NOOK", is_fixed: false }
  expect conference.talks.map(talk => talk.past) == [:placed(place), :unplaced, :new, :new]
}

test "marks for a withdrawn talk are ignored, and other unknown ones are still refused" {
  program = "id,date,start,room\nZ,,,\ny,1970-01-01,1:00,Attic\n"
  conference = revising(program, marks: "z;C;Y")
  place = OldPlace { start: 60, room: none, room_name: "Attic", is_fixed: false }
  expect conference.withdrawn
    == [Withdrawn { code: "Z", place: none }, Withdrawn { code: "y", place }]
  expect conference.wishlists == [[2]]
  expect revising(program, marks: "X") fails sheet.Mistake { sheet: :interests, line: 2, .. }
}

test "an old place that's no longer allowed isn't a mistake" {
  expect complaint("A,1970-01-01,1:31,Hall,\nB,1970-01-01,1:31,Hall,\nC,1999-01-01,1:00,Attic,")
    == "none"
  expect complaint("A,1970-01-01,1:00,Hall,\nB,1970-01-01,1:00,Hall,{each("yes", "YES", " Yes ")}")
    == "none"
}

test "a row that can't be read is refused" {
  expect complaint(",1970-01-01,1:00,Hall,") == "line 2: id is empty"
  expect complaint("A,,,,\na,,,,") == `line 3: id "a" is already listed`
  expect complaint("Z,,,,\nz,,,,") == `line 3: id "z" is already listed`
  expect complaint("{each("A", "Z")},{each("1970-01-01,1:00,", ",1:00,Hall", ",,Hall")},")
    == "line 2: date, start and room must be all filled in, or all empty"
  expect complaint("{each("A,,,", "Z,,,", "A,1970-01-01,1:00,Hall")},no")
    == `line 2: fixed must be yes or empty, but is "no"`
  expect complaint("A,1970-01-01,noon,Hall,")
    == `line 2: start must be a time such as 14:30, but is "noon"`
  expect complaint("A,9999-12-31,24:00,Hall,")
    == `line 2: start must be earlier than 24:00, but is "24:00"`
  expect complaint("", header: "id,date,start") == "line 1: there's no column called room"
  expect complaint("", header: "id,date,start,room,fixed,Fixed")
    == "line 1: there's more than one column called fixed"
}

test "a promise that can't be kept is refused" {
  (row, reason) = each(
    ("Z,1970-01-01,1:00,Hall", "no talk has that id"),
    ("Z,,,", "no talk has that id"),
    ("A,,,", "it has no place"),
    ("A,1970-01-01,1:00,Attic", `no room is called "Attic"`),
    ("A,1970-01-01,1:31,Hall", "it isn't inside a slot"),
    ("A,1970-01-01,0:59,Hall", "it isn't inside a slot"),
    ("C,1970-01-01,1:09,Hall", "a speaker isn't available then"),
  )
  expect complaint("{row},yes\nB,,,,no") == "line 2: \"{row[..1]}\" is fixed, but {reason}"
}

test "two promises need a changeover in one session, or with one speaker" {
  (first, close, apart) = each(
    ("A,1970-01-01,1:00,Hall", "C,1970-01-01,1:34,Hall", "C,1970-01-01,1:35,Hall"),
    ("A,1970-01-01,2:30,Hall", "C,1970-01-01,2:06,Hall", "C,1970-01-01,2:06,Nook"),
    ("A,1970-01-01,1:00,Hall", "B,1970-01-01,1:34,Nook", "B,1970-01-01,1:35,Nook"),
    ("A,1970-01-01,1:30,Hall", "B,1970-01-01,2:04,Hall", "C,1970-01-01,2:00,Hall"),
  )
  expect complaint("{first},yes\n{apart},yes") == "none"
  expect complaint("{first},yes\n{close},yes")
    == "line 3: \"{close[..1]}\" is fixed, but it's too close to \"A\" on line 2"
}

test "two promises can't be in different rooms of a plenary's slot" {
  (plenary, rival) = ("P,1970-01-01,1:50,Hall", "A,1970-01-01,1:00,Nook")
  (first, second) = each((plenary, rival), (rival, plenary))
  expect complaint("{first},yes\n{second},yes")
    == "line 3: \"{second[..1]}\" is fixed, but \"{first[..1]}\" on line 2 is in another room of its "
      + "slot, and one of them is a plenary"
  expect complaint("{first},yes\n{second},") == "none"
  expect complaint("{plenary},yes\nA,1970-01-01,{each("1:00,Hall", "2:00,Nook")},yes") == "none"
}
