// For the tests that take an order all the way to its report.
import ./order
import ./report
import ./schedule

pub fn report_for(text: Str, reuse_wells: Bool = false) -> Text {
  wanted = order.parse(text)
  var bytes = List<u8>()
  report.write(schedule.make(wanted), piece => bytes.extend(piece), reuse_wells)
  bytes.into_text() else panic("a report is text")
}
