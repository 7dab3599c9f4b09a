// The contradictions in the records.
part of view

fn loops_screen(edit app: App) {
  site = copy app.site
  ui.label("Contradictions: {site.tangles.size}", style: warning)
  ui.text(
    "A context can't lie above itself, so a relation in each loop is wrong. Until it's mended, the loop's relations order nothing and carry no dates."
  )
  ui.row(() => {
    ui.panel("Contexts caught", width: :percent(35), () => {
      app.tangle_cursor = ui.list("tangles", site.tangles.size, app.tangle_cursor, at => {
        ui.label(numbers_of(site.value, site.tangles[at], ", "))
      })
    })

    tangle = site.tangles[app.tangle_cursor]
    found = site.strata.loop_through(tangle[0]) else panic("a tangle's contexts are in loops")
    ui.component("loop {tangle[0]}", () => ui.panel("Loop", width: :fill, () => {
      relation_list(site.value, found)
      if tangle.size > found.size - 1 {
        ui.text("Other loops cross this one. Each context's page shows its own.", style: muted)
      }
    }))
  })

  if ui.is_pressed(:enter, help: "open") { app.open(site.tangles[app.tangle_cursor][0]) }
  if ui.is_pressed(:escape, help: "close") or ui.is_pressed(:char('b')) { app.close_loops() }
}

// Lists a chain's relations from the top down, each with the line that records it.
fn relation_list(site: Site, chain: [Size], height: ui.Length = :fill) {
  ui.scroll_list("relations", chain.size - 1, height: height, step => {
    link = Link { from: chain[chain.size - 2 - step], to: chain[chain.size - 1 - step] }
    line = site.records.relations.get(link) else panic("a chain is made of recorded relations")
    style = if site.strata.is_disputed(link) { warning } else { Style {} }
    ui.row(gap: 1, () => {
      ui.label(numbers_of(site, [link.to, link.from], " lies above "), style: style, width: :fill)
      ui.label("{records.relations_file}:{line}", style: muted)
    })
  })
}

// The line on a context's page. A long loop is cut short, and is listed in full by `loop_dialog`.
fn loop_warning(site: Site, found: [Size]) {
  ui.label(
    "In a loop (l lists it): {numbers_of(site, found.reversed(), " above ")}",
    style: warning,
  )
}

fn loop_dialog(edit app: App, found: [Size]) {
  ui.dialog(
    "loop",
    "Loop through {numbers_of(app.site.value, found[..1], "")}",
    width: :fixed(60),
    () => {
      relation_list(app.site.value, found, :fixed(min(found.size - 1, max_dialog_rows)))
      if ui.is_pressed(:escape, help: "close") or ui.is_pressed(:enter) { app.close_dialog() }
      ui.key_help()
    },
  )
}

fn numbers_of(site: Site, contexts: [Size], separator: Str) -> Text {
  contexts.map(context => "{site.records.contexts[context].number}").join(separator)
}
