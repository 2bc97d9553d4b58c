// Runs the real main on a simulated machine. The exit codes are tested here, and the files in
// scenes/ use these helpers to test the rest, one subject in each.
import server/scenarios { CommandResult, run_command, start_command, write_file }

pub fn on_a_machine(scene: fn()) { scenarios.run(main, autostart: false, scene) }

// The organizer's five files, which go in the folder `in`. Each has its columns and then its rows.
pub data Folder {
  talks: Str,
  slots: Str = "2027-03-04,09:00,10:00",
  rooms: Str = "Hall,10\nStudio,4",
  interests: Str = "p0,T1\np1,T1\np2,T1;T2",
  availability: Str = "",
  talk_columns: Str = "id,title,speakers,minutes,topics",
  slot_columns: Str = "date,start,end",
  room_columns: Str = "room,seats",
  interest_columns: Str = "attendee,talks",
}

pub const with_plenaries = "id,title,speakers,minutes,topics,plenary"

pub const saved_header = "id,date,start,end,room,fixed,session,title,speakers,expected"

// Two talks of half an hour, and one slot that has just enough time for both.
pub fn two_talks() -> Folder {
  Folder {
    talks: "A,Ants,Ann,30,Bugs\nB,Bees,Bo,30,Bugs",
    slots: "2027-03-04,9:00,10:05",
    rooms: "Hall,10",
    interests: "cy,A;B",
    availability: "Ann,2027-03-04,9:30,12:00",
  }
}

// Three talks that fill one slot of two rooms, and can be arranged in only one best way.
pub fn three_talks() -> Folder {
  Folder {
    talks: "T1,On T1,Ann Lee,30,Data\nT2,On T2,Bo Chen,30,Data\nT3,On T3,Cy Roe,65,Web",
    slots: "2027-03-04,09:00,10:05",
    rooms: "Hall,10\nStudio,3",
    interests: "p0,T1;T2\np1,T1;T2\np2,T1;T2\np3,T1;T2\np4,T3\np5,T3",
    availability: "Ann Lee,2027-03-04,09:00,09:30",
  }
}

pub fn Folder.write(self) {
  write_file("in/talks.csv", "{@talk_columns}\n{@talks}\n")
  write_file("in/slots.csv", "{@slot_columns}\n{@slots}\n")
  write_file("in/rooms.csv", "{@room_columns}\n{@rooms}\n")
  write_file("in/interests.csv", "{@interest_columns}\n{@interests}\n")
  write_file("in/availability.csv", "speaker,date,start,end\n{@availability}\n")
}

pub fn Folder.run(self, options: Str = "") -> CommandResult {
  @write()
  run_command("in {options}".trim())
}

// Revises this program, which goes in old.csv.
pub fn Folder.revise(self, program: Str, options: Str = "") -> CommandResult {
  write_file("old.csv", program)
  @run("--keep old.csv {options}")
}

const reports = embed "../test/reports/"

pub fn printed(name: Str, exit_code: u8 = 0) -> CommandResult {
  (_, report) = reports.first_where(file => file.0 == name) else panic("there's such a report")
  CommandResult { exit_code, stdout: report.utf8_lossy() }
}

pub fn refusal(message: Str) -> CommandResult {
  CommandResult { exit_code: 2, stderr: "program-grid: {message}\n" }
}

test "a program with every talk placed exits with 0" with scenarios {
  on_a_machine(() => {
    result = two_talks().run()
    expect result.exit_code == 0 and result.stderr == ""
    expect result.stdout.contains("09:00-09:30  B ") and result.stdout.contains("09:35-10:05  A ")
  })
}

test "a longer changeover leaves a talk unplaced, and exits with 1" with scenarios {
  on_a_machine(() => {
    result = two_talks().run("--changeover 6")
    expect result.exit_code == 1 and result.stderr == ""
    expect result.stdout.contains("30 min, 1 mark  no free time was found in a slot that suits it")
  })
}

test "bad input exits with 2, and prints no program" with scenarios {
  on_a_machine(() => {
    expect run_command("out") == refusal(`"out/talks.csv": no such file or folder`)
    expect two_talks().run("--changeover -1").exit_code == 2
    expect Folder { ..two_talks(), interests: "cy,Z" }.run()
      == refusal(`interests.csv, line 2: no talk has the id "Z"`)
  })
}

test "output that can't be written exits with 3" with scenarios {
  on_a_machine(() => {
    two_talks().write()
    process = start_command("in")
    process.close_output()
    expect process.wait_for_exit(1m) == 3
  })
}
