// Some toolkits report the app's own update to a field a moment late, as if it were typed.
import colorpicker { Picker, hex }
import ./helpers { at, is_near, layout, rgb, sky, square }

test "a field's late text doesn't end a drag" {
  var picker = Picker(sky)
  expect picker.pointer_down(layout, at(20, 20)) and picker.text(:hex) == "#cfdae6"
  picker.pointer_move(at(100, 100))
  picker.type_text(:hex, "#cfdae6")
  expect picker.dragged() == square and is_near(picker.marker(square), at(100, 100))
  expect picker.text(:hex) == "#406080"

  picker.pointer_move(at(200, 0))
  picker.pointer_up()
  expect hex(picker.color()) == "#0080ff"
  expect picker.follow(rgb(255, 0, 0))
}

test "a drag ignores text whether it's valid or not, and cancel still undoes all of it" {
  var picker = Picker(sky)
  _ = picker.pointer_down(layout, at(20, 20))
  picker.pointer_move(at(41, 61))
  picker.pointer_move(at(81, 101))
  picker.type_text(:number(:saturation), "21")
  picker.type_text(:hex, "")
  expect picker.text(:number(:saturation)) == "41" and picker.text(:hex) == "#4b657e"
  expect picker.text_status(:number(:saturation)) == :valid and picker.text_status(:hex) == :valid
  expect picker.cancel() and picker.color() == sky
}

test "another field's late text loses no step from a run of keys" {
  var picker = Picker(sky)
  picker.press(:red, :increase)
  picker.press(:red, :increase)
  picker.type_text(:hex, "#6799cc")
  picker.press(:red, :increase)
  expect hex(picker.color()) == "#6999cc"
  expect picker.cancel() and picker.color() == sky
}

test "another field's text is ignored until the one that's typed in is left" {
  var picker = Picker(sky)
  picker.type_text(:hex, "#ff8")
  picker.type_text(:hex, "#ff88")
  picker.type_text(:number(:red), "255")
  expect picker.text(:hex) == "#ff88" and picker.text_status(:hex) == :incomplete
  expect picker.text(:number(:red)) == "102"

  picker.type_text(:hex, "#ff8800")
  picker.leave(:hex)
  picker.type_text(:number(:red), "10")
  expect hex(picker.color()) == "#0a8800"
}

test "typing in a channel's own field takes over from its run of keys" {
  var picker = Picker(sky)
  picker.press(:red, :increase)
  picker.type_text(:number(:red), "50")
  expect hex(picker.color()) == "#3299cc"
}

test "older text that comes after the release counts as typing" {
  var picker = Picker(sky)
  _ = picker.pointer_down(layout, at(20, 20))
  picker.pointer_move(at(100, 100))
  picker.pointer_up()
  picker.type_text(:hex, "#cfdae6")
  expect hex(picker.color()) == "#cfdae6"
}

test "text is ignored until the finger that's dragging is canceled" {
  var picker = Picker(sky)
  expect picker.pointer_down(layout, at(20, 20), 1)
  expect not picker.pointer_down(layout, at(50, 50), 2)
  picker.type_text(:hex, "#ff0000")
  expect picker.text(:hex) == "#cfdae6"

  picker.pointer_cancel(1)
  expect picker.color() == sky
  picker.type_text(:hex, "#ff0000")
  expect hex(picker.color()) == "#ff0000"
}

test "older text that comes to the field in use counts as typing" {
  var picker = Picker(sky)
  picker.press(:red, :increase)
  picker.press(:red, :increase)
  picker.type_text(:number(:red), "103")
  expect picker.reading(:red) == 103
}

test "older text that counted as typing shuts out the other fields until its own is left" {
  var picker = Picker(sky)
  picker.choose(rgb(255, 0, 0))
  picker.type_text(:hex, "#6699cc")
  picker.type_text(:number(:red), "10")
  expect picker.color() == sky and not picker.follow(rgb(255, 0, 0))

  picker.leave(:hex)
  expect picker.color() == sky
  picker.type_text(:number(:red), "10")
  expect hex(picker.color()) == "#0a99cc"
}
