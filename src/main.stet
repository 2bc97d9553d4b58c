// The command: reads the organizer's folder, plans a program and prints it.
import cli
import io
import system
import ./conference { Changeover, Conference }
import ./input
import ./planner
import ./report
import ./search
import ./sheet { Sheet }

// Groups talks into themed sessions and places them in rooms. FOLDER has talks.csv, rooms.csv,
// slots.csv, interests.csv and availability.csv.
data Options {
  folder: cli.File,
  changeover: Changeover = 5,  // minutes between talks
  clashes: Size = 10,          // how many of the worst clashes to list
  effort: u32 = 10,            // how long to search, in thousands of moves for each talk
  seed: Int = 1,               // another number may give another program
}

Options is cli.Cli { folder as "FOLDER" }

const some_talks_unplaced: u8 = 1
const bad_input: u8 = 2
const output_lost: u8 = 3

fn read_conference(options: Options) -> Conference {
  folder = options.folder.path()
  files = input.Files {
    talks: read_sheet(folder, :talks),
    rooms: read_sheet(folder, :rooms),
    slots: read_sheet(folder, :slots),
    interests: read_sheet(folder, :interests),
    availability: read_sheet(folder, :availability),
  }

  input.read(files, options.changeover)
}

fn read_sheet(folder: Path, sheet: Sheet) -> Text { io.read_text("{folder}/{sheet.file_name()}") }

fn report_error(exit_code: u8, message: Str) -> u8 {
  io.report(exit_code, "program-grid: {system.unquoted_line(message)}")
}

fn main() -> u8 {
  options = cli.read<Options>("program-grid") catch e { return cli.report(e) }
  conference = read_conference(options) catch e { return report_error(bad_input, "{e}") }
  settings = search.Settings { rounds: 1000 * Int(options.effort), seed: options.seed }
  program = planner.plan(conference, settings)
  io.write_stdout(report.text(conference, program, options.clashes)) catch e {
    return report_error(output_lost, "the output is incomplete: {e}")
  }

  if program.timetable.any(entry => entry is none) { some_talks_unplaced } else { 0 }
}
