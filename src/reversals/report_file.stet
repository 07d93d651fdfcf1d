// Writes the report of rejected requests, as CSV.
import csv
import ./builder { Rejection }
import ./entries { restore_zero }

// The report is for a spreadsheet, which mustn't change an id or a trace number, or run a formula.
pub fn text(rejections: [Rejection]) -> Text {
  var sheet = csv.Writer.for_people(',', [:codes, :codes])
  sheet.write_row(["id", "trace", "amount", "reason", "explanation"])
  for rejection in rejections {
    request = rejection.request
    amount = request.amount?.text() else ""
    reason = rejection.reason
    sheet.write_row([
      request.id,
      restore_zero(request.trace),
      amount,
      reason.name,
      reason.explanation,
    ])
  }

  "\u{feff}{sheet.take_text()}"  // Excel needs this mark to read the file as UTF-8.
}
