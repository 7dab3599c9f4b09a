// The whole record of the open context. Everything in it wraps, so nothing is cut.
part of view

// The page has to be found again as it was left, so this is an overlay. A `ui.dialog` would shorten
// the help line under it, and the page's lists would scroll to fill the room.
fn record_overlay(edit app: App) {
  site = copy app.site
  shown = copy app.page else panic("the record is only offered on a page")
  finds_row = shown.same.size + 1
  count = finds_row + 1 + shown.finds.size
  ui.overlay(:center, width: :fill, height: :fill, () => ui.panel("Whole record", () => {
    ui.scroll_list("record", count, takes_focus: false, row => {
      if row == 0 {
        whole_context(site.value, shown.value)
      } else if row < finds_row {
        whole_text("Same as {name_of(site.value, shown.same[row - 1])}")
      } else if row == finds_row {
        whole_text("\nFinds: {shown.finds.size}", style: heading)
      } else {
        whole_find(site.value, shown.value, shown.finds[row - finds_row - 1])
      }
    })

    label("↑ ↓ scroll  escape close", style: muted)
    ui.on_event(event => {
      match event {
        :key(:char('c' | 'z' | 'l'), :ctrl) => return false  // These quit, suspend and redraw.
        :key(:up, _) => ui.scroll_by("record", -1)
        :key(:down, _) => ui.scroll_by("record", 1)
        :mouse(mouse) if mouse.act is :scroll_up => ui.scroll_by("record", -3)
        :mouse(mouse) if mouse.act is :scroll_down => ui.scroll_by("record", 3)
        :key(:home, _) => ui.scroll_to("record", 0)
        :key(:end, _) => ui.scroll_to("record", count)
        :key(:escape, _) => app.close_dialog()
        else => {}  // Nothing else may reach the page.
      }

      true
    })
  }))
}

fn whole_context(site: Site, shown: Page) {
  record = site.records.contexts[shown.context]
  whole_text("Context {record.number}", style: heading)
  whole_text("Trench: {record.trench}")
  if not record.kind.is_empty() { whole_text("Type: {record.kind}") }
  recorded_range(record.formed)
  if not record.description.is_empty() { whole_text(record.description) }
}

fn whole_find(site: Site, shown: Page, at: Size) {
  find = site.records.finds[at]
  whole_text(find_name(site, at), style: heading)
  whole_text(find.made.text())
  find_marks(site, shown, at)
  if not find.description.is_empty() { whole_text(find.description, style: muted) }
}
