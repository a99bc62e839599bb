// For the tests that take an order all the way to its report.
import ./order
import ./report
import ./schedule

pub fn report_for(text: Str, reuse_wells: Bool = false) -> Text {
  wanted = order.parse(text)
  var bytes = List<u8>()
  report.write(schedule.make(wanted), piece => bytes.extend(piece), reuse_wells)
  bytes.into_text() else panic("a report is text")
}

// A test shows the lines that it's about, and then compares its whole report with one of these.
// They're the owner's answers, so don't write them again from what the program prints.
const pinned_reports: [(Str, Str)] = embed "../test/pinned/"

pub fn pinned(name: Str) -> Text {
  file = pinned_reports.first_where(((path, _)) => path == "{name}.txt")
    else panic("test/pinned/ has no {name}.txt")

  file.1
}
