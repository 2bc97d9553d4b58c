// The command: reads the organizer's folder, plans a program and prints it.
import cli
import error
import io
import system
import ./conference { Changeover, Conference }
import ./input
import ./planner
import ./report
import ./saving
import ./search
import ./sheet { Mistake, Sheet }

// Groups talks into themed sessions and places them in rooms. FOLDER has talks.csv, rooms.csv,
// slots.csv, interests.csv and availability.csv.
data Options {
  folder: cli.File,
  keep: cli.File?,  // revise this saved program, and move as few of its talks as possible
  save: cli.File?,  // also write the program to this CSV file
  changeover: Changeover = 5,  // minutes between talks
  clashes: Size = 10,  // how many of the worst clashes to list
  effort: u32 = 10,  // how long to search, in thousands of moves for each talk
  seed: Int = 1,  // another number may give another program
}

Options is cli.Cli { folder as "FOLDER" }

const some_talks_unplaced: u8 = 1
const bad_input: u8 = 2
const output_lost: u8 = 3

fn read_conference(options: Options) -> Conference {
  files = input.Files {
    talks: read_sheet(options, :talks),
    rooms: read_sheet(options, :rooms),
    slots: read_sheet(options, :slots),
    interests: read_sheet(options, :interests),
    availability: read_sheet(options, :availability),
    program: if options.keep is some(file) { io.read_text(file.path()) } else { none },
  }

  input.read(files, options.changeover)
}

fn read_sheet(options: Options, sheet: Sheet) -> Text {
  path: Path = "{options.folder.path()}/{sheet.file_name()}"

  // If either path can't be followed, reading or saving says so, with its own exit code.
  if options.save is some(file) and (io.is_same_file(file.path(), path) catch _ { false }) {
    fail error.other("--save would overwrite {sheet.file_name()}")
  }

  io.read_text(path)
}

fn report_error(exit_code: u8, message: Str) -> u8 {
  io.report(exit_code, "program-grid: {system.unquoted_line(message)}")
}

fn main() -> u8 {
  // Bad input writes nothing, and nor does a run whose report is lost.
  claim before io.save_or_print(_, _) { read_conference returned _ }
  claim before io.save_or_print(_, _) { io.write_stdout returned _ }

  options = cli.read<Options>("program-grid") catch e { return cli.report(e) }
  conference = read_conference(options) catch e {
    if e is Mistake(mistake) and mistake.sheet is :program and options.keep is some(file) {
      return report_error(bad_input, mistake.in_file("{file}"))
    }

    return report_error(bad_input, "{e}")
  }

  settings = search.Settings { rounds: 1000 * Int(options.effort), seed: options.seed }
  program = planner.plan(conference, settings)
  io.write_stdout(report.text(conference, program, options.clashes)) catch e {
    return report_error(output_lost, "the output is incomplete: {e}")
  }

  // This comes last, so that a run whose output is lost can be repeated from the same file.
  if options.save is some(file) {
    io.save_or_print(file.path(), add => add(saving.text(conference, program))) catch e {
      return report_error(output_lost, "the program wasn't saved: {e}")
    }
  }

  if program.timetable.any(entry => entry is none) { some_talks_unplaced } else { 0 }
}
