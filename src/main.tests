// The command: its options, what it prints and its exit codes. These tests run the real main on a
// simulated machine. The rules are tested by subject, in files such as nights.tests, and those that
// go through the command use the `pub` helpers here.
import tasks
import server/scenarios { CommandResult, run_command, start_command, write_file }
import ./advice { Advice }
import ./helpers { squeezed_lines }
import ./mina { SheetFile, mina, mina_advice, mina_statement }
import ./statement { Statement }
import ./timesheet { Mistake }

pub const not_a_span: Text = "must be a span such as 09:00-17:30 or 22:00-24:00, "
  + "or 22:00-03:00 for a night's work, or +00:30-03:00 for its part after midnight"

pub fn with_tool(scene: fn()) {
  scenarios.run(main, autostart: false, files: [("mina.json", mina.text)], scene)
}

// Runs a command with the timesheet on standard input.
pub fn run_on(arguments: Str, file: SheetFile) -> CommandResult {
  run_command("{arguments} -", input: file.text)
}

// Runs `team` on copies of Mina's timesheet. Ben's and Cho's are these, with their own names.
fn run_team(arguments: Str, ben: SheetFile = mina, cho: SheetFile = mina) -> CommandResult {
  write_file("ben.json", ben.named("Ben").text)
  write_file("cho.json", cho.named("Cho").text)
  run_command("team {arguments}")
}

pub fn refused(message: Str) -> CommandResult {
  CommandResult { exit_code: 1, stderr: "hours: {message}\n" }
}

// The lines that a command prints for a timesheet that it accepts.
pub fn printed_rows(arguments: Str, file: SheetFile) -> List<Text> {
  printed = run_on(arguments, file)
  expect printed.exit_code == 0
  squeezed_lines(printed.stdout)
}

// Each statement's `opening` or `closing`, as --json prints it.
pub fn balances_in_json(name: Str, file: SheetFile) -> List<Text> {
  months = json.parse(run_on("statement --json", file).stdout)
  months.root().list(f: month => month.at(name).json())
}

// Every command refuses the timesheet with this message, and so does the library.
pub fn expect_mistake(file: SheetFile, message: Str) {
  write_file("wrong.json", file.text)
  expect run_command("statement wrong.json") == refused(message)
  expect run_command("suggest wrong.json") == refused(message)
  expect run_command("team --cover 1 wrong.json") == refused("wrong.json: {message}")
  expect statements(file.sheet()) fails Mistake(mistake) and "{mistake}" == message
}

// ---- statement ----

test "a statement is printed from a file or from standard input" with scenarios {
  with_tool(() => {
    expect run_command("statement mina.json") == CommandResult { stdout: mina_statement }
    expect run_on("statement", mina) == CommandResult { stdout: mina_statement }
  })
}

test "--month chooses one of the statements" with scenarios {
  longer = mina.ending_on("04-01")
  with_tool(() => {
    march = run_on("statement --month 2027-03", longer).stdout
    april = run_on("statement --month 2027-04", longer).stdout
    expect april.starts_with("Mina: 2027-04-01 to 2027-04-01\n")
    expect run_on("statement", longer).stdout == "{march}\n{april}"
    expect run_command("statement mina.json --month 2027-04")
      == refused("the timesheet doesn't cover 2027-04")
    expect run_command("statement mina.json --month 2028-03")
      == refused("the timesheet doesn't cover 2028-03")
  })
}

// ---- suggest ----

test "days off are suggested" with scenarios {
  with_tool(() => {
    expect run_command("suggest mina.json") == CommandResult { stdout: mina_advice }
  })
}

test "advice says when nothing is at risk, and when credit can't be saved" with scenarios {
  with_tool(() => {
    safe = mina.with_payout(950)
    expect run_on("suggest", safe).stdout
      == "Mina: looking ahead from 2027-03-17\n\nNo credit is at risk.\n"
    tight = mina.with_field("crunch_lasts_days", "8")
    expect run_on("suggest", tight).stdout
      .ends_with("\nCan't be taken off in time: 5:00\n  Sun 2027-03-21  5:00\n")
  })
}

fn uncovered_in_json(input: SheetFile) -> Text {
  json.parse(run_on("suggest --json", input).stdout).at("uncovered_payouts").json()
}

test "a payout that can't be made is printed first, as a warning" with scenarios {
  input = mina.with_entry("03-25", `{"paid": 12000}`)
  stdout = """
    Mina: looking ahead from 2027-03-17

    Payouts above the balance, counted below as paid: 200:00
      Thu 2027-03-25  200:00  the balance would be 23:50

    No credit is at risk.

    """
  with_tool(() => {
    expect run_on("suggest", input) == CommandResult { stdout }
    expect uncovered_in_json(input) == `[{"date":"2027-03-25","minutes":12000,"balance":1430}]`
    expect uncovered_in_json(mina) == "[]"
  })
}

// ---- team ----

const mina_at_risk = """
  Mina: looking ahead from 2027-03-17

  At risk: 13:50
    Fri 2027-04-09  1:20
    Sat 2027-04-10  6:30
    Mon 2027-04-12  6:00

  """

fn advice_of(tester: Str, whole_day: Str, part_day: Str) -> Text {
  mina_at_risk.replace("Mina", tester) + """

    Suggested time off: 13:50
      {whole_day}  8:00  whole day
      {part_day}  5:50  part of the day

    With this time off, nothing is lost.

    """
}

test "a team's roster is printed, and then each tester's advice" with scenarios {
  roster = """
    Team: looking ahead from 2027-03-17

    Day             At work  Needed  Suggested time off
    Thu 2027-03-18        2       2  Mina 8:00
    Tue 2027-03-23        2       2  Ben 8:00
    Wed 2027-03-24        2       2  Cho 8:00
    Thu 2027-03-25        2       2  Mina 5:50
    Fri 2027-03-26        2       2  Ben 5:50
    Mon 2027-03-29        2       2  Cho 5:50

    """
  stdout = [
    roster,
    advice_of("Mina", "Thu 2027-03-18", "Thu 2027-03-25"),
    advice_of("Ben", "Tue 2027-03-23", "Fri 2027-03-26"),
    advice_of("Cho", "Wed 2027-03-24", "Mon 2027-03-29"),
  ].join("\n")
  with_tool(() => {
    expect run_team("--cover 2 mina.json ben.json cho.json") == CommandResult { stdout }
    expect run_command("team --cover 2 - ben.json cho.json", input: mina.text)
      == CommandResult { stdout }
  })
}

test "--cover-on can be given for several dates" with scenarios {
  dates = "--cover-on 2027-03-18=3 --cover-on 2027-03-23=1"
  with_tool(() => {
    expect run_team("--cover 2 {dates} mina.json ben.json cho.json").stdout.lines()[3]
      == "Tue 2027-03-23        1       1  Mina 8:00, Ben 8:00"
  })
}

test "the last --cover counts" with scenarios {
  with_tool(() => {
    one = run_team("--cover 1 mina.json ben.json")
    expect one.stdout.lines()[3] == "Thu 2027-03-18        1       1  Mina 8:00"
    expect run_team("--cover 2 --cover 1 mina.json ben.json") == one
    expect run_team("--cover 1 --cover 2 mina.json ben.json").stdout.lines()[2]
      == "No time off is suggested."
  })
}

test "a short date is shown, and still exits with 0" with scenarios {
  ben = mina.with_booking("03-18", "09:00-10:00")
  arguments = "--cover 2 --cover-on 2027-03-18=3 mina.json ben.json cho.json"
  with_tool(() => {
    printed = run_team(arguments, ben)
    expect printed.exit_code == 0
    expect printed.stdout.lines()[3] == "Thu 2027-03-18        2       3  short by 1"
    expect json.parse(run_team("{arguments} --json", ben).stdout)
      .at("roster")
      .json()
      .starts_with(`[{"date":"2027-03-18","at_work":2,"needed":3,"off":[]},`)
  })
}

test "what's lost to cover is printed after the tester's losses" with scenarios {
  with_tool(() => {
    printed = run_team("--cover 2 --cover-on 2027-04-12=1 mina.json ben.json").stdout
    expect printed.contains("04-10  6:30\n\nOf that, lost to keep cover: 7:50\n\nBen: looking")
    expect printed.ends_with("04-12  6:00\n\nOf that, lost to keep cover: 13:50\n")
    expect run_team("--cover 2 mina.json ben.json").stdout
      .starts_with("Team: looking ahead from 2027-03-17\n\nNo time off is suggested.\n\nMina: ")
  })
}

// ---- --json ----

test "--json prints all that the library returns" with scenarios {
  sheet = mina.sheet()
  with_tool(() => {
    months = run_command("statement mina.json --json").stdout
    expect json.decode<List<Statement>>(months) == statements(sheet)
    expect json.decode<Advice>(run_command("suggest mina.json --json").stdout) == suggest(sheet)
  })
}

test "--json prints every month, or the one that's chosen" with scenarios {
  longer = mina.ending_on("05-01")
  months = statements(longer.sheet())
  with_tool(() => {
    all = run_on("statement --json", longer).stdout
    expect months.size == 3 and json.decode<List<Statement>>(all) == months
    april = run_on("statement --month 2027-04 --json", longer).stdout
    expect json.decode<List<Statement>>(april) == [months[1]]
  })
}

test "a team's JSON has the roster and each tester's advice" with scenarios {
  sooner = `{"date":"2027-04-09","minutes":80},{"date":"2027-04-10","minutes":390}`
  expected = `{"roster":[{"date":"2027-04-12","at_work":0,"needed":0,`
    + `"off":[{"tester":"Mina","minutes":360}]}],`
    + `"testers":[{"tester":"Mina","advice":{"uncovered_payouts":[],`
    + `"at_risk":[SOONER,{"date":"2027-04-12","minutes":360}],`
    + `"days_off":[{"date":"2027-04-12","minutes":360,"is_whole_day":false}],`
    + `"still_lost":[SOONER]},"lost_to_cover":470}]}`
  with_tool(() => {
    printed = run_team("--cover 1 --cover-on 2027-04-12=0 --json mina.json").stdout
    expect json.parse(printed).json() == expected.replace("SOONER", sooner)
  })
}

// ---- Refusals, which exit with 1 ----

test "a wrong timesheet exits with 1, and prints no statement or advice" with scenarios {
  command = each("statement", "suggest")
  with_tool(() => {
    expect run_on(command, mina.with_payout(1551))
      == refused("can't pay 1551 minutes on 2027-03-17, when the balance is 1550")
    expect run_on(command, mina.ending_on("03-16"))
      == refused("2027-03-17 has worked spans, but is after `through`")
    expect run_on(command, mina.with_work("03-11", "09:00-12:30 13:00-26:00"))
      == refused(`"days.2027-03-11.worked[1], line 32": ` + not_a_span)
  })
}

test "an error in an entry names its date, even in JSON that's on one line" with scenarios {
  (entry, message) = each(
    (`{"worked": ["13:00-13:00"]}`, `"days.2027-03-11.worked[0]": ` + not_a_span),
    (
      `{"wroked": []}`,
      `"days.2027-03-11.wroked": line 1: wroked isn't allowed here. Did you mean worked?`,
    ),
    (`{"paid": -1}`, `"days.2027-03-11.paid": must be 0 to 5259492000`),
  )
  input = mina.with_entry("03-11", entry).on_one_line()
  with_tool(() => {
    expect run_on(each("statement", "suggest"), input) == refused(message)
  })
}

test "time off that's booked outside the outer hours gets no advice" with scenarios {
  off = each("12:00-24:00", "16:00-20:01", "06:59-09:00")
  input = mina.with_booking("03-23", off)
  with_tool(() => {
    expect run_on(each("suggest", "suggest --json"), input) == refused(
      "2027-03-23 has time off outside its outer hours, 07:00-20:00; "
        + "give just the time that would have been worked"
    )
    expect run_on("statement", input) == CommandResult { stdout: mina_statement }
  })
}

test "a payout is refused ahead of a booking, even one on a day with no target" with scenarios {
  booked = mina.with_booking("03-20", "06:00-08:00")
  with_tool(() => {
    expect run_on("suggest", booked.with_payout(1551))
      == refused("can't pay 1551 minutes on 2027-03-17, when the balance is 1550")
    expect run_on("suggest", booked) == refused(
      "2027-03-20 has time off outside its outer hours, 07:00-20:00; "
        + "give just the time that would have been worked"
    )
  })
}

test "a team is refused for the first file that suggest refuses, with its reason" with scenarios {
  slips = [
    mina.with_booking("03-23", "12:00-24:00"),
    mina.with_payout(1551),
    mina.with_work("03-11", "09:00-12:30 13:00-26:00"),
  ]
  ben = slips[each(0..3)]
  cho = each(mina, slips[0], slips[2], mina.ending_on("03-18"))
  with_tool(() => {
    reason = run_on("suggest", ben).stderr.trim_prefix("hours: ").trim_end()
    expect run_team("--cover 1 mina.json ben.json cho.json", ben, cho)
      == refused("ben.json: {reason}")
  })
}

test "two timesheets that clash are both named" with scenarios {
  later = mina.ending_on("03-18")
  with_tool(() => {
    expect run_team("--cover 1 mina.json ben.json", later)
      == refused("mina.json and ben.json: they differ in `through`, 2027-03-17 and 2027-03-18")
    write_file("again.json", mina.text)
    expect run_team("--cover 1 ben.json mina.json cho.json again.json")
      == refused("mina.json and again.json: they have the same `tester`, Mina")
  })
}

// ---- Other exit codes ----

test "a wrong command line or a missing file exits with 2" with scenarios {
  with_tool(() => {
    expect run_command("statement x")
      == CommandResult { exit_code: 2, stderr: "hours: \"x\": no such file or folder\n" }
    expect run_command("statement mina.json --month March").exit_code == 2
    expect run_command("--help").stdout.contains("usage")
  })
}

test "a team's wrong command line or missing file exits with 2, and prints no plan" with scenarios {
  arguments = each(
    "--cover 1",
    "mina.json",
    "--cover -1 mina.json",
    "--cover 1.5 mina.json",
    "--cover 1 --cover-on 2027-03-18=1 --cover-on 2027-03-18=1 mina.json",
    "--cover 1 --cover-on 2020-01-01=1 --cover-on 2020-01-01=2 mina.json",
    "--cover 1 --cover-on 2027-02-30=1 mina.json",
    "--cover 1 --cover-on 2027-03-18=-1 mina.json",
    "--cover 1 --cover-on 2027-03-18 mina.json",
    "--cover 1 mina.json wrong.json missing.json",
  )
  with_tool(() => {
    write_file("wrong.json", "not JSON")
    printed = run_team(arguments)
    expect printed.exit_code == 2 and printed.stdout.is_empty()
  })
}

test "a reader that goes away ends the tool with 141" with scenarios {
  with_tool(() => {
    process = start_command("statement mina.json")
    process.close_output()
    expect process.wait_for_exit(1m) == 141
  })
}

// ---- Hostile input ----

test "a tester's name can't send commands to the terminal" with scenarios {
  with_tool(() => {
    printed = run_on(each("statement", "suggest"), mina.named("\u{1b}[2J"))
    expect printed.exit_code == 0 and not printed.stdout.has(27)
  })
}

test "nor can a name that's quoted in an error" with scenarios {
  input = mina.with_entry("03-23", "\{\"\u{9b}2J\": 1}")
  with_tool(() => {
    printed = run_on("statement", input)
    expect printed.stderr.contains("2027-03-23") and printed.stderr.is_ascii()
  })
}

test "a name can't send commands to the terminal from a roster or a clash" with scenarios {
  with_tool(() => {
    write_file("x.json", mina.named("\u{1b}[2J").text)
    printed = run_team("--cover 0 x.json")
    expect printed.stdout.contains("[2J 8:00") and not printed.stdout.has(27)
    clash = run_team("--cover 0 x.json x.json")
    expect clash.stderr.contains("[2J") and not clash.stderr.has(27)
  })
}

// Changes one byte of a valid timesheet, or truncates it there. It may be refused, but a panic or a
// loop that stops making progress fails this test.
test "damaged input doesn't crash or hang the program" (position: u16, new_byte: u8?) {
  set_time_limit(120s)  // One changed digit can make the timesheet thousands of years long.
  var input = copy mina.text.bytes
  index = Int(position) % input.size
  if new_byte is some(byte) { input[index] = byte } else { input.truncate(index) }
  _ = tasks.isolated(limits: tasks.Limits { cpu: :total(60s), memory: 1 << 32 }, () => {
    statement_output(Timesheet.from_json(input), Selection { month: none }, false).size catch _ {
      0
    }
  })
}
