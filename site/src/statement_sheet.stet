// A statement as a spreadsheet, for an office's own accounts.
import browser
import csv
import ../../src/account { Me }
import ../../src/statements { StatementFile }
import ./wording { our_name, their_name }

pub fn download_statement(me: Me, file: StatementFile) {
  name = if file.closed is none {
    "statement-{file.month}-draft.csv"
  } else {
    "statement-{file.month}.csv"
  }

  // Without the byte-order mark, Excel garbles any letter that isn't ASCII.
  Files.download(File(["\u{feff}{sheet_for(me, file)}"], name))
}

fn sheet_for(me: Me, file: StatementFile) -> Text {
  us = our_name(me)
  var sheet = csv.Writer.for_people(',', [:words, :words])
  sheet.write_row([
    "Reference",
    "Customer",
    "Departs",
    "Kind",
    "Currency",
    "Shared profit",
    "Overrun borne by {us}",
    "Earned by {us}",
    "In hand at {us}",
    "Due to {us}",
    "Overrun borne by {their_name(me)}",
  ])
  for line in file.lines {
    kind = if line.is_correction { "Correction" } else { "Shipment" }
    facts: List<Text> = [
      line.reference,
      line.customer,
      "{line.departs_on}",
      kind,
      me.partnership.currency.code,
    ]
    amounts = [
      line.profit,
      line.own_overrun,
      line.earned,
      line.in_hand,
      line.due,
      line.their_overrun,
    ]
    sheet.write_row(facts + amounts.map(amount => "{amount}"))
  }

  sheet.take_text()
}
