// The command line. This is the only module that reads files or prints.
import cli
import io
import system
import ./balances
import ./entries { list_entries }
import ./names { name_key }
import ./records { Records }
import ./refusals
import ./season
import ./settlement_sheet { settlement_sheet }
import ./sheet { Sheet }
import ./statement
import ./summary

// Turns an allowable catch into whole-kilogram allocations. FOLDER holds season.csv, groups.csv,
// holders.csv, factors.csv, last_season.csv, landings.csv and any transfers.csv, and is never
// changed.
type Command =
  | settlement(folder: cli.File)  // print last season's account as CSV, with its transfers
  | summary(folder: cli.File)  // show the reserve, and every group's and holder's kilograms
  | balances(folder: cli.File)  // print the allocations as CSV, for next season's last_season.csv
  | statements(folder: cli.File, Statements)  // print every holder's statement, a page each

data Statements {
  holder: Text?,  // print only this holder's
}

Command is cli.Cli
Statements is cli.Cli { holder as "--holder NAME" }

type UnknownHolder { name: Text }

fn read_sheet(folder: Path, file: Str) -> Sheet {
  Sheet { file, text: io.read_text("{folder}/{file}") }
}

// A link to nothing is there and can't be read, though reading it would say that it's missing.
fn read_optional_sheet(folder: Path, file: Str) -> Sheet? {
  if io.exists("{folder}/{file}") { read_sheet(folder, file) } else { none }
}

fn read_fishery(folder: Path) -> season.Fishery {
  Records {
    season: read_sheet(folder, "season.csv"),
    groups: read_sheet(folder, "groups.csv"),
    holders: read_sheet(folder, "holders.csv"),
    factors: read_sheet(folder, "factors.csv"),
    last_season: read_sheet(folder, "last_season.csv"),
    landings: read_sheet(folder, "landings.csv"),
    transfers: read_optional_sheet(folder, "transfers.csv"),
  }.fishery()
}

// A form feed separates the statements, so that each is printed on its own page.
fn statements(fishery: season.Fishery, opening: season.Opening, holder: Text?) -> Text {
  var entries = list_entries(fishery, opening)
  if holder is some(name) {
    entries.retain(entry => name_key(entry.holder.name) == name_key(name))
    if entries.is_empty() { fail UnknownHolder { name } }
  }

  entries.map(entry => statement.statement(entry, fishery.terms, opening)).join("\u{c}\n")
}

fn report(command: Command) -> Text {
  :settlement(folder) | :summary(folder) | :balances(folder) | :statements(folder, _) = command
  fishery = read_fishery(folder.path())
  opening = fishery.open()
  match command {
    :settlement(_) => settlement_sheet(fishery, opening)
    :summary(_) => summary.summary(fishery, opening)
    :balances(_) => balances.balances(fishery, opening)
    :statements(_, options) => statements(fishery, opening, options.holder)
  }
}

fn report_error(exit_code: u8, message: Str) -> u8 {
  io.report(exit_code, "quota: {system.unquoted_line(message)}")
}

fn main() -> u8 {
  command = cli.read<Command>("quota") catch e { return cli.report(e) }
  text = report(command) catch failure {
    return match failure {
      sheet.Problem(problem) => report_error(1, problem.text())
      refusals.TooLarge(amount) => report_error(1, amount.text())
      refusals.Refusal(refusal) => report_error(1, "{refusal.file()}: {refusal.text()}")
      UnknownHolder(unknown) => report_error(2, "holder \"{unknown.name}\" isn't in holders.csv")
      io.Error(error) => report_error(2, error.unquoted())
    }
  }

  io.write_stdout(text) catch e {
    return report_error(3, "the output is incomplete: {e.unquoted()}")
  }

  0
}
