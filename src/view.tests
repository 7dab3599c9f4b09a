// A Session runs the view with no terminal.
import ./records { Files, Records }

test "the list shows every context, and the arrows move through it" {
  contexts = "context,trench,type,description\n2,B,wall,Baked brick\n1,A,floor,Rammed clay\n"
  var app = App.new(Records.read(Files { contexts, relations: "upper,lower" }))
  var session = ui.Session.new((80, 24))
  session.send_keys("\x1b[B")
  frame = session.render((edit provider) => with ui.View = edit provider { show(edit app) })
  expect frame.text().contains("Rammed clay")
  expect ui.highlighted_text(frame).words().list() == ["2", "B", "wall", "Baked", "brick"]
}
