// The files that the page offers.
import browser
import ../rules/sheet
import ../rules/steps
import ../state/ledger
import ../state/planner

pub fn save_year() { save_csv("guesthouse.csv", sheet.write(ledger.books)) }

pub fn save_plan() { save_csv("plan.csv", steps.write(planner.steps)) }

// Excel needs the byte-order mark to show accented names.
fn save_csv(name: Str, rows: Str) { Files.download(File(["\u{feff}{rows}"], name)) }
