// The command that drives the library. No other module reads or writes anything.
import cli
import io
import json
import system
import time { Date, YearMonth }
import ./advice { Outlook, suggest }
import ./report
import ./statement { statements }
import ./team { Cover, Headcount, plan_team }
import ./timesheet { Timesheet }

// Keeps a bank of flexible hours and crunch credit, from a timesheet in JSON.
data Options {
  as_json: Bool,  // print JSON, with amounts in minutes
  command: Command,
}

type Command =
  | statement(timesheet: cli.FileOrDash, Selection)  // print a statement for each month
  | suggest(timesheet: cli.FileOrDash)  // suggest days off that use credit before it's lost
  | team(timesheets: Files, Staffing)  // plan a team's days off, keeping enough testers at work

type Files = List<cli.FileOrDash> where it.size > 0

data Selection {
  month: YearMonth?,  // print only this month
}

data Staffing {
  cover: Headcount,                   // how many testers must be at work on each date
  cover_on: List<(Date, Headcount)>,  // replace --cover for one date
} where Map.of_pairs(cover_on).size == cover_on.size, "--cover-on has the same date twice"

Options is cli.Cli { as_json as "--json", command as "COMMAND" }
Selection is cli.Cli { month as "--month YYYY-MM" }
Staffing is cli.Cli { cover as "--cover N", cover_on as "--cover-on DATE=N" }

data NoSuchMonth { month: YearMonth }

NoSuchMonth is Shown {
  fn text(self) -> Text { "the timesheet doesn't cover {@month}" }
}

// Says which of a team's files are refused.
data RefusedFiles { names: Text, reason: Text }

RefusedFiles is Shown {
  fn text(self) -> Text { "{@names}: {@reason}" }
}

fn read_source(file: cli.FileOrDash) -> List<u8> { io.reader_or_stdin(file.path()).read_all() }

fn read_timesheet(file: cli.FileOrDash) -> Timesheet { Timesheet.from_json(read_source(file)) }

fn read_team(files: Files) -> List<Outlook> {
  sources = files.map(file => read_source(file))
  List.filled_by(files.size, who => Outlook(Timesheet.from_json(sources[who])) catch e {
    fail RefusedFiles { names: files[who].text(), reason: "{e}" }
  })
}

fn statement_output(sheet: Timesheet, selection: Selection, as_json: Bool) -> Text {
  var months = statements(sheet)
  if selection.month is some(wanted) {
    months.retain(month => month.from.year_month() == wanted)
    if months.is_empty() { fail NoSuchMonth { month: wanted } }
  }

  if as_json { return "{json.pretty(json.encode(months))}\n" }
  months.map(month => report.statement_text(sheet.tester, month)).join("\n")
}

fn advice_output(take sheet: Timesheet, as_json: Bool) -> Text {
  (tester, through) = (sheet.tester, sheet.through)
  advice = suggest(sheet)
  if as_json { return "{json.pretty(json.encode(advice))}\n" }
  report.advice_text(tester, through, advice)
}

fn team_output(files: Files, staffing: Staffing, as_json: Bool) -> Text {
  team = read_team(files)
  cover = Cover { usual: staffing.cover, on: Map.of_pairs(staffing.cover_on) }
  plan = plan_team(team, cover) catch clash {
    names = "{files[clash.first].text()} and {files[clash.second].text()}"
    fail RefusedFiles { names, reason: "{clash.reason}" }
  }

  if as_json { return "{json.pretty(json.encode(plan))}\n" }
  report.team_text(team[0].sheet.through, plan)
}

fn run(options: Options) -> Text {
  match options.command {
    :statement(file, selection) =>
      statement_output(read_timesheet(file), selection, options.as_json)
    :suggest(file) => advice_output(read_timesheet(file), options.as_json)
    :team(files, staffing) => team_output(files, staffing, options.as_json)
  }
}

fn report_error(exit_code: u8, message: Str) -> u8 {
  io.report(exit_code, "hours: {system.unquoted_line(message)}")
}

fn main() -> u8 {
  options = cli.read<Options>("hours") catch e { return cli.report(e) }
  output = run(options) catch e {
    return report_error(if e is io.Error(_) { 2 } else { 1 }, "{e}")
  }

  io.with_stdout(add => add(output)) catch e {
    return report_error(3, "the output is incomplete: {e}")
  }

  0
}
