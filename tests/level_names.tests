// Asks reports for levels that their layout has, and for ones that it lacks.

import envelopes { Checker, Header, Report, UnknownLevel }
import ./readme_format { classify, layout }

fn check(lines: List<Text>) -> Report { envelopes.check(layout(), lines, classify) }

fn expect_refused(report: Report, name: Str) {
  expect report.accepted(name) fails UnknownLevel { name }
  expect report.rejected(name) fails UnknownLevel { name }
}

test "a level's name has to match whole, and in its case" {
  report = check(["H,1", "D,5.00", "T,1,6.00"])
  expect report.rejected("batch").size == 1
  expect report.accepted("batch").is_empty()
  expect_refused(report, each("bacth", "Batch", "bat", "", "batches", "batch "))
}

test "the error can be caught, and its message gives the name" {
  report = check(["H,1", "D,5.00", "T,1,6.00"])
  _ = (if each(true, false) {
    report.accepted("bacth")
  } else {
    report.rejected("bacth")
  }) catch error {
    expect "{error}" == "the layout has no level named bacth"
    return
  }

  panic("the name was let through")
}

test "a report of no records still knows its levels" {
  report = check([])
  expect report.accepted("batch").is_empty() and report.rejected("batch").is_empty()
  expect_refused(report, "bacth")
  expect not report.is_clean()
}

test "a level that only the stream names is refused" {
  var checker = Checker(layout())
  for line in ["H,1", "D,5.00"] { _ = checker.push(classify(line)) }
  _ = checker.push(:header(Header { level: "lot" }))

  report = checker.finish()
  expect report.rejected("batch").size == 1
  expect_refused(report, "lot")
}

test "a Checker's report knows its levels after push has returned every group" {
  var checker = Checker(layout())
  for line in ["H,1", "D,5.00"] { _ = checker.push(classify(line)) }
  expect checker.push(classify("T,1,5.00")).size == 1

  report = checker.finish()
  expect report.is_clean() and report.groups.is_empty()
  expect report.accepted("batch").is_empty() and report.rejected("batch").is_empty()
  expect_refused(report, "bacth")
}
