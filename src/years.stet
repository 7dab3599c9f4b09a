// Calendar years, as archaeologists write them.

// A year BCE is negative, so a later year is always greater.
pub type Year = Int where it != 0 and it > Int.min_value()

// The era is required, since a bare 2600 at a Harappan site almost certainly isn't 2600 CE.
pub fn parse(text: Str) -> Year? {
  lower = text.lower_ascii()
  (digits, era) = match lower.words().list() {
    ["ad", digits] => (digits, "ad")
    [digits, era] | [digits, "cal", era] => (digits, era)
    else => return none
  }

  number = try Int.of(try digits.parse_digits(10))
  match era {
    "bce" | "bc" => Year.of(-number)
    "ce" | "ad" => Year.of(number)
    else => none
  }
}

pub fn text(year: Year) -> Text { "{digits_of(year)} {era_of(year)}" }

fn digits_of(year: Year) -> Text { "{year.abs()}" }

fn era_of(year: Year) -> Str {
  if year < 0 { "BCE" } else { "CE" }
}

// When a find could have been made, or a context formed. Either end may be unknown.
pub data Range { from: Year? = none, to: Year? = none }

pub fn Range.ends_before(self, limit: Year?) -> Bool {
  @to is some(end) and limit is some(year) and end < year
}

pub fn Range.text(self) -> Text {
  match (@from, @to) {
    (none, none) => "undated"
    (some(from), none) => "{text(from)} or later"
    (none, some(to)) => "{text(to)} or earlier"
    (some(from), some(to)) if from == to => text(from)
    (some(from), some(to)) if era_of(from) == era_of(to) => "{digits_of(from)}–{text(to)}"
    (some(from), some(to)) => "{text(from)}–{text(to)}"
  }
}
