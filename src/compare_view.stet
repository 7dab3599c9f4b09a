// Asking for a context by its number, to go to it or to compare it with the open one.
part of view

fn number_dialog(edit app: App, purpose: Purpose) {
  widgets.dialog("number", purpose.title, () => {
    if ui.text_input("number", edit app.typed, placeholder: "context number") {
      app.submit_number(purpose)
    }

    if ui.is_pressed(:escape, help: "cancel") { app.close_dialog() }
    if app.notice.is_empty() { ui.key_help() } else { whole_text(app.notice, style: caution) }
  })
}

fn comparison_dialog(edit app: App, first: Size, second: Size, order: Order) {
  site = copy app.site
  (a, b) = (site.number_of(first), site.number_of(second))
  (verdict, chain): (Text, [Size]) = match order {
    :itself => ("That's the same context.", [])
    :one_deposit(steps) => ("{a} and {b} are the same deposit.", steps)
    :earlier(steps) => ("{a} must be earlier than {b}.", steps)
    :later(steps) => ("{a} must be later than {b}.", steps)
    :in_loop(steps) => ("The records put each of {a} and {b} above the other.", steps)
    :doubtful(steps) =>
      ("{a} and {b} are connected only through a loop, so their order is in doubt.", steps)
    :unconnected => ("No chain of relations connects {a} and {b}, so their order is unknown.", [])
  }

  widgets.dialog("comparison", "{a} and {b}", () => {
    whole_text(verdict, style: heading)
    count = chain.size - 1
    if count > 0 {
      step_list(site.value, count, room_for(count), at => site.step_at(chain, at))
    }

    if ui.is_pressed(:escape, help: "close") or ui.is_pressed(:enter) { app.close_dialog() }
    ui.key_help()
  })
}
