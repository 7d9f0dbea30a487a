// The spreadsheets that the page gives out.
import time
import ./rules/fleet { Fleet }
import ./rules/report { Report }
import ./rules/sheet
import ./rules/workshop { WorkshopList }
import ./rules/workshop_sheet

fn download(name: Str, csv: Str) {
  Files.download(Files.from_bytes(name, "text/csv", csv.bytes))
}

pub fn download_records(fleet: Fleet) { download("tire-records.csv", sheet.write_records(fleet)) }

pub fn download_unaccounted(report: Report) {
  download(
    "tires-unaccounted-{report.date}.csv",
    sheet.write_tires(report.fleet, report.unaccounted()),
  )
}

pub fn download_workshop_list(list: WorkshopList, closed_on: time.Date? = none) {
  name = closed_on.map(date => "workshop-list-{date}.csv") else "workshop-list.csv"
  download(name, workshop_sheet.write(list))
}
