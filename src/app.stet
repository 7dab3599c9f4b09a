// Where the researcher is, and how they move. This module knows nothing about the screen.
import ./records { Records }

pub type App {
  // The screen's library copies the App for every key, so whatever is large is Frozen.
  pub readonly records: Frozen<Records>,
  pub selected: Size = 0,
}

pub fn App.new(take records: Records) -> App { App { records: Frozen.of(records) } }
