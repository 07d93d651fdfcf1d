import ./entries { InputId, Request }
import ./sheets

test "the report gives each reason, and is safe in a spreadsheet" {
  rejections = [
    Rejection { request: Request { id: "R1", trace: "007", amount: 5 }, reason: :no_original },
    Rejection { request: Request { id: "=A1", trace: "12" }, reason: :fully_reversed },
  ]
  expect csv.rows(text(rejections), ',') == [
    ["id", "trace", "amount", "reason", "explanation"],
    ["'R1", "'007", "5.00", "no_original", "no original has this trace number"],
    ["'=A1", "12", "", "fully_reversed", "the original is already fully reversed"],
  ]
}

test "the report marks an id or a trace number that a spreadsheet would take for a date" {
  code = each("MAR12", "JAN-07", "DEC-2026", "1-JAN", "10 AM")
  report = text([Rejection { request: Request { id: code, trace: code }, reason: :no_original }])
  expect csv.rows(report, ',')[1][..2] == ["'{code}", "'{code}"]
}

test "a report that's read as requests never gives one a new id" (id: InputId) {
  request = Request { id: each(id, "007", "R1", "1E5", "=A1", "a,=1", "'tis"), trace: "1" }
  report = text([Rejection { request, reason: :repeated_request }])
  sheet = sheets.read_requests(report) catch _ { return }
  expect sheet.requests == [request]
}
