// Carrying a statement's closing balance on into the next timesheet.
import json
import time { Date }
import server/scenarios
import ./bank { Overdrawn }
import ./helpers { after }
import ./main { balances_in_json, expect_mistake, printed_rows, with_tool }
import ./mina { SheetFile, late_mina, mina }
import ./statement { statements }
import ./story { Story }
import ./timesheet { Mistake, Opening, Timesheet }

const july_closing = `{"ordinary":1800,"lots":[],"as_of":"2027-07-30"}`

// A timesheet under Mina's policy, whose only entry meets the target on its last day.
fn summer_sheet(from: Str, through: Str, opening: Str) -> SheetFile {
  late_mina.starting_on(from)
    .ending_on(through)
    .with_field("opening", opening)
    .with_only_work(through, "09:00-17:00")
}

fn part_of(sheet: Timesheet, from: Date, through: Date) -> Timesheet {
  var part = Timesheet { ..sheet, from, through }
  part.days.retain((date, _) => from <= date <= through)
  part
}

test "a closing balance in JSON is dated, and an opening one isn't" with scenarios {
  july = summer_sheet("07-30", "07-30", `{"ordinary": 1800}`)
  with_tool(() => {
    expect balances_in_json("closing", july) == [july_closing]
    expect balances_in_json("opening", july) == [`{"ordinary":1800,"lots":[]}`]
  })
}

test "a closing balance in JSON can open the next timesheet" {
  closing = statements(mina.sheet())[0].closing
  next = mina.starting_on("03-18")
    .ending_on("03-18")
    .with_field("opening", json.encode(closing))
    .with_field("days", `{}`)
  expect statements(next.sheet())[0].opening == closing
}

test "an opening balance that isn't as of the day before is refused" with scenarios {
  from = each("08-01", "07-30")
  with_tool(
    () => expect_mistake(
      summer_sheet(from, "08-02", july_closing),
      "`opening` is as of 2027-07-30, which isn't the day before `from`, 2027-{from}",
    )
  )
}

test "a timesheet that follows on applies the cap, and an undated one is trusted" with scenarios {
  next = summer_sheet("07-31", "08-02", july_closing)
  undated = summer_sheet("08-01", "08-02", `{"ordinary":1800,"lots":[]}`)
  with_tool(() => {
    expect printed_rows("statement", next)
      .has("Sat 2027-07-31 0:00 0:00 10:00 20:00 forfeited above the cap")
    expect balances_in_json("closing", next) == [
      `{"ordinary":600,"lots":[],"as_of":"2027-07-31"}`,
      `{"ordinary":600,"lots":[],"as_of":"2027-08-02"}`,
    ]
    expect printed_rows("statement", undated).has("Closing balance 30:00")
  })
}

test "an opening balance that owes time draws on its lots before the first day" with scenarios {
  owing = mina.with_field("ordinary", "-30")
  lot = `{"earned":"2027-02-03","expires":"2027-03-05","minutes":15}`
  with_tool(() => {
    expect balances_in_json("opening", owing) == [`{"ordinary":0,"lots":[` + lot + "]}"]
    rows = printed_rows("statement", owing)
    expect rows.has("Opening balance 0:15")
    expect rows.has("Fri 2027-03-05 8:00 8:00 1:50 0:15 expired")
    expect rows.has("Closing balance 14:50")
  })
}

test "each closing balance can open the next timesheet" (story: Story) {
  sheet = story.sheet_for_statements()
  months = statements(sheet) catch Overdrawn { .. } { return }
  for month in months {
    from = after(month.through, 1)
    opening = Opening {
      ordinary: month.closing.ordinary,
      lots: month.closing.lots,
      as_of: month.through,
    }

    next = Timesheet { ..sheet, from, through: from, opening, days: Map(), crunch_dates: Set() }
    expect statements(next)[0].opening == month.closing
  }
}

test "cutting a timesheet in two keeps its last balance, or a gap or an overlap is refused" (
  story: Story,
  cut: u8,
) {
  sheet = story.sheet_for_statements()
  whole = statements(sheet) catch Overdrawn { .. } { return }
  length = sheet.through.day_number() - sheet.from.day_number()
  if length == 0 { return }
  last = after(sheet.from, Int(cut) % length)
  first = statements(part_of(sheet, sheet.from, last))
  closing = json.parse(json.encode(first[first.size - 1])).at("closing").tree()
  for from in after(last, -2).through(min(after(last, 4), sheet.through)) {
    var file = json.parse(json.encode(part_of(sheet, from, sheet.through))).tree()
    _ = file.put("opening", closing)
    second = Timesheet.from_json(file.json())
    if from == after(last, 1) {
      expect statements(second).last()?.closing == whole.last()?.closing
    } else {
      expect statements(second) fails Mistake(mistake)
        and "{mistake}".contains("{last}")
        and "{mistake}".contains("{from}")
    }
  }
}
