// Where the researcher is, and how they move. This module knows nothing about the screen.
import unicode
import ./filter { Choice, Facet, Filter }
import ./page { Page, Standing }
import ./records
import ./site { Loop, Site }
import ./strata { Order }

pub table Purpose | title: Str {
  go_to           | "Go to"
  compare         | "Compare with"
}

pub type Dialog =
  | menu(Facet, List<Choice>)
  | one_loop(Loop)
  | number(Purpose)
  | comparison(Size, Size, Order)
  | record

pub type App {
  // The screen's library copies the App for every key, so whatever is large is Frozen.
  pub readonly site: Frozen<Site>,
  pub readonly filter: Frozen<Filter>,
  pub readonly listed: Frozen<List<Size>>,  // the contexts that pass the filter
  pub readonly dialog: Frozen<Dialog>? = none,
  pub readonly page: Frozen<Page>? = none,
  pub readonly shows_loops: Bool = false,  // in place of the list, while no page is open
  pub readonly shows_all: Bool = false,
  pub selected: Size = 0,  // in the list of contexts
  pub cursor: Size = 0,    // in the page's rows
  pub evidence_cursor: Size = 0,
  pub contradiction_cursor: Size = 0,
  pub beside_cursor: Size = 0,  // in the steps beside a contradiction's loop
  pub dialog_cursor: Size = 0,
  pub typed: Text = "",
  pub notice: Text = "",
  trail: List<Size> = [],  // the pages that led to this one
}
  // The list is never stale, and nothing that the researcher does changes a date or a relation.
  claim @filter.value.lists(@site.records.contexts.size, @listed.value)
  claim if @page is some(shown) { shown.value.knows_the_ends(@site.value) }
  claim if @page is some(shown) and not @shows_all { shown.value.has_only_real_forks(@site.value) }
  claim every method { identical(@site, old @site) }

pub fn App.new(take site: Site) -> App {
  listed = Filter {}.apply(site.records.contexts.size)
  App { site: Frozen.of(site), filter: Frozen.of(Filter {}), listed: Frozen.of(listed) }
}

pub fn App.open_menu(edit self, facet: Facet) {
  choices = filter.choices(@site.records, facet)
  current = choices.find_where(choice => choice.name == @filter.choice(facet)?.name)
  @dialog_cursor = if current is some(at) { at + 1 } else { 0 }
  @dialog = Frozen.of(Dialog.menu(facet, choices))
}

pub fn App.close_dialog(edit self) { @dialog = none }

pub fn App.choose(edit self, facet: Facet, take choice: Choice?) {
  // A choice sets its own filter, and leaves the other as it was.
  claim @filter.trench == if facet is :trench { old choice } else { old @filter.trench }
  claim @filter.find_kind == if facet is :find_kind { old choice } else { old @filter.find_kind }

  @set_filter(match facet {
    :trench => Filter { ..@filter.value, trench: choice }
    :find_kind => Filter { ..@filter.value, find_kind: choice }
  })

  @close_dialog()
}

// The selected context stays selected, if it passes the new filter.
pub fn App.set_filter(edit self, take new_filter: Filter) {
  claim @filter.value == old new_filter

  listed = new_filter.apply(@site.records.contexts.size)
  @selected = listed.find_where(context => context == @listed.get(@selected)) else 0
  @listed = Frozen.of(listed)
  @filter = Frozen.of(new_filter)
}

pub fn App.open(edit self, context: Size) {
  if @page?.context is some(current) and current != context { @trail.push(current) }
  @show_page(context)
}

pub fn App.go_back(edit self) {
  if @trail.pop() is some(previous) { @show_page(previous) } else { @close_page() }
}

pub fn App.close_page(edit self) { (@page, @trail) = (none, []) }

// Shows the loop that the open context is in, or else all of the site's contradictions.
pub fn App.open_loops(edit self) {
  if @page?.own_loop is some(found) {
    @open_loop(@site.loop_of(found))
  } else if @site.contradictions.is_empty() {
    @notice = "The relations don't contradict each other."
  } else {
    @close_page()
    @shows_loops = true
  }
}

pub fn App.open_loop(edit self, take found: Loop) { @dialog = Frozen.of(Dialog.one_loop(found)) }

pub fn App.open_record(edit self) { @dialog = Frozen.of(Dialog.record) }

pub fn App.close_loops(edit self) { @shows_loops = false }

pub fn App.toggle_shows_all(edit self) {
  stale = @page.take()
  @shows_all = not @shows_all
  if stale?.context is some(current) { @show_page(current) }
}

fn App.show_page(edit self, context: Size) {
  opened = Page(@site.value, context, @shows_all)
  @cursor = opened.own_row
  @evidence_cursor = 0
  @page = Frozen.of(opened)
}

// Where `u`, `d` and `s` lead, with all the words in which their notices differ.
pub table Direction | standing: Standing | place: Str    | verb: Str | plural_verb: Str | age: Str? {
  up                | :directly_later    | "above"       | "lie"     | "lie directly"   | "later"
  down              | :directly_earlier  | "below"       | "lie"     | "lie directly"   | "earlier"
  across            | :same              | "the same as" | "be"      | "are"            | none
}

// Opens the context that's directly later, directly earlier or the same. If there are several, the
// researcher chooses.
pub fn App.walk(edit self, direction: Direction) {
  current = @page else return
  number = @site.number_of(current.context)
  choices = current.rows.filter(row => row.standing == direction.standing)
  match choices {
    [] => @notice = why_no_step(@site.value, current.value, direction)
    [only] => @open(only.context)
    else => {
      nearest = if direction is :up { choices[choices.size - 1] } else { choices[0] }
      @cursor = current.rows.find(nearest) else panic("it's one of the rows")
      @notice = "{choices.size} contexts {direction.plural_verb} {direction.place} {number}. "
        + "Choose one and press Enter."
    }
  }
}

// What to say when no context is one step away in this direction.
fn why_no_step(site: Site, shown: Page, direction: Direction) -> Text {
  proved require shown.knows_the_ends(site)

  // The harm: the researcher is told that the known sequence ends only where it does.
  claim result.starts_with("Nothing is known to lie above")
    == (direction is :up and page.is_top(site, shown.context))
  claim result.starts_with("Nothing is known to lie below")
    == (direction is :down and page.is_bottom(site, shown.context))

  number = site.number_of(shown.context)
  count = if direction is :up { shown.later_count } else { shown.earlier_count }
  if direction.age is some(age) and count > 0 {
    way_through_deposit("{direction.place} {number}", count, age)
  } else {
    "Nothing is known to {direction.verb} {direction.place} {number}."
  }
}

fn way_through_deposit(place: Str, count: Size, age: Str) -> Text {
  claim result.starts_with("Nothing is recorded")

  // `with_noun` would put commas in the count, which the page doesn't.
  noun = if count == 1 { "context" } else { "contexts" }
  "Nothing is recorded directly {place}, but {count} {noun} must be {age}. "
    + "Press s to go on through its deposit."
}

pub fn App.ask_for_number(edit self, purpose: Purpose) {
  @typed.clear()
  @dialog = Frozen.of(Dialog.number(purpose))
}

// A number that's refused stays in the dialog, to be corrected.
pub fn App.submit_number(edit self, purpose: Purpose) {
  number = records.parse_number(unicode.trim(@typed)) else {
    @notice = "Type a context's number."
    return
  }

  context = records.position_of(@site.records.contexts, number) else {
    @notice = "There's no context {number}."
    return
  }

  match purpose {
    :go_to => {
      @close_dialog()
      @open(context)
    }
    :compare => {
      here = @page?.context else panic("comparing is only offered on a page")
      @dialog = Frozen.of(Dialog.comparison(here, context, @site.strata.compare(here, context)))
    }
  }
}
