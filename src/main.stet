// The command line. This is the only module that reads files or prints.
import cli
import io
import system
import ./balances
import ./records { Records }
import ./season
import ./sheet { Sheet }
import ./summary

// Turns an allowable catch into whole-kilogram allocations. FOLDER holds season.csv, groups.csv,
// holders.csv, factors.csv, last_season.csv and landings.csv, and is never changed.
type Command =
  | summary(folder: cli.File)   // show the reserve, and every group's and holder's kilograms
  | balances(folder: cli.File)  // print the allocations as CSV, for next season's last_season.csv

Command is cli.Cli

fn read_sheet(folder: Path, file: Str) -> Sheet {
  Sheet { file, text: io.read_text("{folder}/{file}") }
}

fn read_fishery(folder: Path) -> season.Fishery {
  Records {
    season: read_sheet(folder, "season.csv"),
    groups: read_sheet(folder, "groups.csv"),
    holders: read_sheet(folder, "holders.csv"),
    factors: read_sheet(folder, "factors.csv"),
    last_season: read_sheet(folder, "last_season.csv"),
    landings: read_sheet(folder, "landings.csv"),
  }.fishery()
}

fn report(command: Command) -> Text {
  :summary(folder) | :balances(folder) = command
  fishery = read_fishery(folder.path())
  opening = fishery.open()
  match command {
    :summary(_) => summary.summary(fishery, opening)
    :balances(_) => balances.balances(fishery, opening)
  }
}

fn report_error(exit_code: u8, message: Str) -> u8 {
  io.report(exit_code, "quota: {system.unquoted_line(message)}")
}

fn main() -> u8 {
  command = cli.read<Command>("quota") catch e { return cli.report(e) }
  text = report(command) catch failure {
    return match failure {
      sheet.Problem(problem) => report_error(1, problem.text())
      season.TooLarge(amount) => report_error(1, amount.text())
      io.Error(error) => report_error(2, error.unquoted())
    }
  }

  io.write_stdout(text) catch e {
    return report_error(3, "the output is incomplete: {e.unquoted()}")
  }

  0
}
