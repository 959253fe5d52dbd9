// The command that drives the library. No other module reads or writes anything.
import cli
import io
import json
import system
import time { YearMonth }
import ./advice { suggest }
import ./report
import ./statement { statements }
import ./timesheet { Timesheet }

// Keeps a bank of flexible hours and crunch credit, from a timesheet in JSON.
data Options {
  as_json: Bool,  // print JSON, with amounts in minutes
  command: Command,
}

type Command =
  | statement(timesheet: cli.FileOrDash, Selection)  // print a statement for each month
  | suggest(timesheet: cli.FileOrDash)  // suggest days off that use credit before it's lost

data Selection {
  month: YearMonth?,  // print only this month
}

Options is cli.Cli { as_json as "--json", command as "COMMAND" }
Selection is cli.Cli { month as "--month YYYY-MM" }

data NoSuchMonth { month: YearMonth }

NoSuchMonth is Shown {
  fn text(self) -> Text { "the timesheet doesn't cover {@month}" }
}

fn read_timesheet(file: cli.FileOrDash) -> Timesheet {
  Timesheet.from_json(io.reader_or_stdin(file.path()).read_all())
}

fn statement_output(sheet: Timesheet, selection: Selection, as_json: Bool) -> Text {
  var months = statements(sheet)
  if selection.month is some(wanted) {
    months.retain(month => month.from.year_month() == wanted)
    if months.is_empty() { fail NoSuchMonth { month: wanted } }
  }

  if as_json { return "{json.pretty(json.encode(months))}\n" }
  months.map(month => report.statement_text(sheet.tester, month)).join("\n")
}

fn advice_output(sheet: Timesheet, as_json: Bool) -> Text {
  advice = suggest(sheet)
  if as_json { return "{json.pretty(json.encode(advice))}\n" }
  report.advice_text(sheet.tester, sheet.through, advice)
}

fn run(options: Options) -> Text {
  match options.command {
    :statement(file, selection) =>
      statement_output(read_timesheet(file), selection, options.as_json)
    :suggest(file) => advice_output(read_timesheet(file), options.as_json)
  }
}

fn report_error(exit_code: u8, message: Str) -> u8 {
  io.report(exit_code, "hours: {system.unquoted_line(message)}")
}

fn main() -> u8 {
  options = cli.read<Options>("hours") catch e { return cli.report(e) }
  output = run(options) catch e {
    return report_error(if e is io.Error(_) { 2 } else { 1 }, "{e}")
  }

  io.with_stdout(add => add(output)) catch e {
    return report_error(3, "the output is incomplete: {e}")
  }

  0
}
