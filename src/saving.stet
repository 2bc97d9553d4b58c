// Writes a program as CSV, for a later run to revise.
import csv
import ./clock
import ./conference { Conference }
import ./planner { Program }
import ./themes
import ./timetable { session_talks, time_of }

const header = "id,date,start,end,room,fixed,session,title,speakers,expected"

pub fn text(conference: Conference, program: Program) -> Text {
  // Ids and rooms have to read back as they are, so no cell is marked for a spreadsheet.
  var out = csv.Writer.for_programs(',', line_ending: :lf)
  for slot in 0..conference.slots.size {
    for room, details in conference.rooms {
      talks = session_talks(program.timetable, slot, room)
      session = themes.title(conference, talks)
      for id in talks {
        talk = conference.talks[id]
        time = time_of(program.timetable, id)
        out.write_row([
          talk.code,
          clock.date_text(time.start),
          clock.start_text(time.start),
          clock.end_text(time),
          details.name,
          if talk.is_fixed() { "yes" } else { "" },
          session,
          talk.title,
          conference.speaker_names(id),
          "{program.attendance.crowds[id]}",
        ])
      }
    }
  }

  for id, talk in conference.talks {
    if program.timetable[id] is not none { continue }
    out.write_row([talk.code, "", "", "", "", "", "", talk.title, conference.speaker_names(id), ""])
  }

  // These rows let the next revision ignore the same marks.
  for talk in conference.withdrawn {
    out.write_row([talk.code, "", "", "", "", "", "", "", "", ""])
  }

  "{header}\n{out.take_text()}"
}
