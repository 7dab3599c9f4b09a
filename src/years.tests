expect parse(each("2600 BCE", "2600 bc", "2600  cal BC")) == -2600
expect parse(each("150 CE", "150 AD", "AD 150")) == 150
expect parse(each("", "2600", "-2600", "-26 BCE", "0 CE", "0 BCE", "4500 BP", "2.6 BCE")) is none
expect parse("9223372036854775808 BCE") is none

expect Range { from: -2600, to: -2450 }.text() == "2600–2450 BCE"
expect Range { from: -50, to: 100 }.text() == "50 BCE–100 CE"
expect Range { from: 127, to: 127 }.text() == "127 CE"
expect Range { from: -1900 }.text() == "1900 BCE or later"
expect Range { to: -1900 }.text() == "1900 BCE or earlier"
expect Range {}.text() == "undated"

test "a year reads back as it's shown" (number: i32) {
  year = Year.of(number) else return
  expect parse(text(year)) == year
}
