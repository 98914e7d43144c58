// What can still be read on a small screen, under long names and warnings.
import ./desk { Desk, down, end, home, up }

const list_is_behind = "agreements.txt is out of date. Press s to replace it."

// The rows inside the panel of agreements.
fn agreement_rows(screen: Str) -> List<Text> {
  (_, some(below)) = screen.cut_text("╭ Agreements") else panic("the panel isn't shown")
  below.cut_text("╰").0.lines()[1..].map(row => Text(row.replace("┃", "").trim()))
}

test "at 80 by 24 with four sellers, the selected agreement is shown whole" {
  var desk = Desk()
  _ = desk.press("aFirst National Bank mortgage\r250000\r2015-03-02\r")
  _ = desk.press("aFirst National Bank credit line\r60000\r2018-09-14\r")
  _ = desk.press("aAcme Roofing and Siding Company\r30000\r2023-06-30\t4.10\r2028-02-15\r")
  _ = desk.press("aCounty Water and Sewer District\r5000\r2024-01-05\rp280000\r")
  _ = desk.press("{up}l20000\r{end}l{up}20000\rn4\r")
  desk.app.list_warning = list_is_behind
  expect agreement_rows(desk.press("\t{home}")) == [
    "1 First National Bank credit line gives up up to $20,000.00 overtaken",
    "its place to Acme Roofing and Siding",
    "Company",
  ]
  expect agreement_rows(desk.press(down)) == [
    "2 Acme Roofing and Siding Company gives up its place to up to $20,000.00",
    "County Water and Sewer District",
  ]
}
