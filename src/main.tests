// These tests run the real main on a simulated machine.
import server/scenarios { CommandResult, run_command, start_command }

const march: [u8] = embed "../examples/march.txt"
const march_report: [u8] = embed "../examples/march.out"

// Budgets from the tickets. Each NAME.txt has its report in NAME.out.
const reports = embed "reports/"

fn with_tool(scene: fn()) {
  scenarios.run(main, autostart: false, files: [("march.txt", march.utf8_lossy())], scene)
}

test "the example is planned from a file or from standard input" with scenarios {
  with_tool(() => {
    expected = CommandResult { stdout: march_report.utf8_lossy() }
    expect run_command("march.txt") == expected
    expect run_command("", input: march) == expected
    expect run_command("-", input: march) == expected
  })
}

fn report_file(name: Str) -> [u8] {
  reports.first_where(file => file.0 == name)?.1 else panic("there is no such file")
}

fn expect_report(name: Str) {
  with_tool(() => {
    expect run_command("", input: report_file("{name}.txt"))
      == CommandResult { stdout: report_file("{name}.out").utf8_lossy() }
  })
}

test "essential bills come first when money runs out" with scenarios {
  name = each(
    "split_rent",
    "whole_rent",
    "two_essentials",
    "two_split",
    "too_little",
    "fallback",
    "early",
  )
  expect_report(name)
}

test "essential bills that are due within 30 days come before later ones" with scenarios {
  expect_report(each("near_rent", "both_near", "near_split", "near_gain"))
}

test "a far-off bill doesn't leave the rent unpaid, in the calendar or a fallback" with scenarios {
  expect_report(each("far_normal", "far_essential"))
}

test "a purchase waits while an essential bill depends on a client" with scenarios {
  expect_report(each("chair_waits", "chair_skipped", "chair_two_invoices", "chair_safe"))
}

test "a normal bill's installment leaves the money for the rent, in case a client misses"
    with scenarios {
  expect_report(each("installment_waits", "installment_safe"))
}

test "an installment waits even if that won't save the rent, and its money is kept for it"
    with scenarios {
  expect_report(each("installment_waits_anyway", "held_for_its_bill"))
}

test "nothing is paid from an overdraft that's below the floor" with scenarios {
  expect_report("overdrawn")
}

test "a skipped purchase has its reason, and early money may buy one instead of another"
    with scenarios {
  expect_report(each("skipped_purchases", "laptop_instead"))
}

test "a fallback counts on none of the client's invoices, whatever their case" with scenarios {
  expect_report("same_client")
}

test "repeats are planned and named, and separate lines aren't repeats" with scenarios {
  expect_report(each("retainer", "separate_lines"))
}

test "repeats that are paid are left out, and one that's overdue has its fees" with scenarios {
  expect_report("quarterly")
}

test "a bill's repeats are paid oldest first" with scenarios {
  expect_report(each("oldest_first", "oldest_split", "oldest_too_large", "weekly"))
}

test "`weekdays` pays weekend bills on the Friday before, in every plan" with scenarios {
  name = each(
    "weekend",
    "weekend_today",
    "weekend_split",
    "weekend_fallback",
    "weekend_early",
    "weekend_off",
  )
  expect_report(name)
}

test "with `weekdays`, money for a Sunday bill is chased by the Friday" with scenarios {
  expect_report("chase_by_friday")
}

test "with `weekdays`, a payment that stays at a weekend has a warning, in every plan"
    with scenarios {
  expect_report(each("sunday_rent", "sunday_revisions"))
}

test "`weekdays` twice, or with another word, is refused with its line" with scenarios {
  (lines, message) = each(
    ("weekdays\nweekdays", "line 4: 'weekdays' is given twice"),
    ("weekdays only", "line 3: expected the end of the line, but found 'only'"),
  )
  with_tool(() => {
    expect run_command("", input: "today 2027-03-01\ncash 100\n{lines}\n")
      == CommandResult { exit_code: 1, stderr: "paydays: {message}\n" }
  })
}

test "with `weekdays`, the Friday on which a repeat was paid is refused in `paid through`"
    with scenarios {
  input = """
    today 2027-03-06
    cash 2,000
    weekdays
    bill Rent: 1,450 due 2027-02-07 essential every month paid through 2027-03-05
    """
  stderr = "paydays: line 4: the repeat due 2027-03-07 may have been paid before the weekend, "
    + "but 'paid through' takes the due date of the last repeat paid\n"
  with_tool(() => {
    expect run_command("", input) == CommandResult { exit_code: 1, stderr }
  })
}

test "an invoice's past repeat is refused, and so are too many repeats" with scenarios {
  (lines, word) = each(
    ("invoice Acme: 1,000 late 2027-01-20 every month paid through 2027-01-20", "passed"),
    ("until 9999-12-31\nbill Studio: 200 due 2027-03-05 every week", "repeats"),
  )
  with_tool(() => {
    result = run_command("", input: "today 2027-03-01\ncash 100\n{lines}\n")
    expect result.exit_code == 1 and result.stdout == "" and result.stderr.contains(word)
  })
}

test "a comma before the cents is refused" with scenarios {
  stderr = "paydays: line 3: expected an amount above zero, such as 1,200.50, but found '12,50'\n"
  with_tool(() => {
    expect run_command("", input: "today 2027-03-01\ncash 100\nbill Phone: 12,50 due 2027-03-04\n")
      == CommandResult { exit_code: 1, stderr }
  })
}

test "each failure has its message and exit code" with scenarios {
  with_tool(() => {
    expect run_command("x")
      == CommandResult { exit_code: 2, stderr: "paydays: \"x\": no such file or folder\n" }
    expect run_command("", input: "cash 1\ncash 2")
      == CommandResult { exit_code: 1, stderr: "paydays: line 2: 'cash' is given twice\n" }
    expect run_command("", input: "today 2027-03-01")
      == CommandResult { exit_code: 1, stderr: "paydays: a line such as 'cash 1200' is missing\n" }
    expect run_command("", input: [0xff])
      == CommandResult { exit_code: 1, stderr: "paydays: the budget isn't UTF-8 text\n" }
  })
}

test "the help shows the file's format" with scenarios {
  with_tool(() => {
    expect run_command("--help").stdout.contains("invoice Acme (logo): 2,400")
  })
}

test "a reader that goes away ends the tool with 141" with scenarios {
  with_tool(() => {
    process = start_command("march.txt")
    process.close_output()
    expect process.wait_for_exit(1m) == 141
  })
}
