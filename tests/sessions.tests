// Generated sessions that mix every control, checked by what the user would see.
import colorpicker { Channel, Field, Picker, Rgb, hex }
import ./events {
  Byte, Event, Opening, Snap, Spot, Steering, Stroke, Swatch, TypedSize, play, takes_alpha,
}
import ./helpers { at, layout, slider }
import ./model { Model, Session, controls_of, fields, has_channel, look, tidy_text }

fn expect_texts(picker: Picker, model: Model) {
  for field in fields {
    if model.activity is :typing(typed, text) and typed == field {
      expect picker.text(field) == text
    } else {
      expect picker.text(field) == tidy_text(picker, field)
    }
  }
}

fn expect_gestures_of_model(first: Opening, events: [Event]) {
  var session = Session(first)
  for event in events {
    session.play(event)
    Session { picker, model } = session
    expect (picker.dragged() is not none) == (model.activity is :dragging(_))
    expect_texts(picker, model)

    var canceled = copy picker
    expect canceled.cancel() == (model.activity != :idle)
    expect look(canceled) == if model.activity == :idle { look(picker) } else { model.start }
  }
}

// Sends a copy, which should act as a swatch does, except where it has the user's bytes.
fn expect_follow(edit picker: Picker, model: Model, color: Rgb, alpha: u8?) {
  var swatch = copy picker
  if alpha is some(byte) {
    if model.activity == :idle { _ = swatch.choose_rgba(color.with_alpha(byte)) }
    expect picker.follow_rgba(color.with_alpha(byte)) == (swatch.rgba() == color.with_alpha(byte))
  } else {
    if model.activity == :idle { swatch.choose(color) }
    expect picker.follow(color) == (swatch.color() == color)
  }

  expect picker.rgba() == swatch.rgba() and picker.dragged() == swatch.dragged()
  expect_texts(picker, model)

  shade = if model.given is some(left) and left.color() == swatch.color() { left } else { swatch }
  opacity = if model.given is some(left) and left.rgba().alpha == swatch.rgba().alpha {
    left
  } else {
    swatch
  }

  for control in layout.controls {
    expected = if control == slider(:opacity) { opacity } else { shade }
    expect picker.marker(control) == expected.marker(control)
  }

  for channel in Channel.all {
    expected = if channel == :opacity { opacity } else { shade }
    expect picker.reading(channel) == expected.reading(channel)
  }
}

test "each event changes only what it should" (first: Opening, events: List<Event>) {
  var session = Session(first), accepted = look(session.picker)
  for event in events {
    before = look(session.picker)
    dragged = session.picker.dragged()
    session.play(event)
    Session { picker, model } = session
    match event {
      :pointer_move(_, _, _) => expect picker.dragged() == dragged
      :pointer_up(_) | :leave(_) | :echo | :resend_text(_) => expect look(picker) == before
      :press(channel, _) | :type_number(channel, _) if not has_channel(picker, channel) =>
        expect look(picker) == before
      :type_hex(_, _, _) if not model.takes_text(:hex) => expect look(picker) == before
      :type_number(channel, _) if not model.takes_text(:number(channel)) =>
        expect look(picker) == before
      :type_hex(swatch, _, 7) => expect picker.rgba() == swatch.rgba(:top)
      :type_hex(swatch, alpha, 9) if picker.has_opacity =>
        expect picker.rgba() == swatch.rgba(alpha)
      :choose(swatch) => expect picker.color() == swatch.color()
      :type_number(channel, number) if number <= channel.maximum =>
        expect picker.reading(channel) == number
      :choose_rgba(_, alpha) if not takes_alpha(picker, alpha) => expect look(picker) == before
      :choose_rgba(swatch, alpha) => expect picker.rgba() == swatch.rgba(alpha)
      :accept => accepted = before
      :revert => expect look(picker) == accepted
      else => {}
    }

    expect picker.previous_rgba() == accepted.0 and picker.previous() == accepted.0.rgb()
  }
}

test "the opacity and the rest of the color leave each other alone" (
  first: Opening,
  events: List<Event>,
) {
  opacity = slider(:opacity)
  var picker = first.picker()
  for event in events {
    before = copy picker
    play(edit picker, event)
    if not picker.has_opacity { expect picker.marker(opacity) == at(300, 220) }

    is_on_opacity = match event {
      :pointer_down(_, _, _) | :pointer_move(_, _, _) => picker.dragged() == opacity
      :press(channel, _) | :type_number(channel, _) => channel == :opacity
      :choose(_) | :follow(_) => false
      :choose_rgba(_, alpha) | :follow_rgba(_, alpha) if alpha.value() == before.rgba().alpha =>
        false
      else => continue
    }

    for control in layout.controls {
      if (control == opacity) != is_on_opacity {
        expect picker.marker(control) == before.marker(control)
      }
    }
  }
}

test "a drag, typing or a run of keys lasts just as long as it should" (
  first: Opening,
  events: List<Event>,
) {
  expect_gestures_of_model(first, events)
}

test "an edit in the shade area lasts just as long as it should" (
  first: Opening,
  steering: List<Steering>,
) {
  expect_gestures_of_model(first, steering.map(input => input.event()))
}

test "text gives the same color whatever was typed earlier in its edit" (
  first: Opening,
  events: List<Event>,
  texts: List<(Swatch, Byte, TypedSize)>,
) {
  var picker = Session.after(first, events).picker
  picker.accept()
  before = copy picker
  for (swatch, alpha, size) in texts {
    var direct = copy before
    play(edit direct, :type_hex(swatch, alpha, size))
    play(edit picker, :type_hex(swatch, alpha, size))
    expect look(picker) == look(direct)
    if picker.text_status(:hex) != :valid { expect look(picker) == look(before) }
  }
}

test "a channel's keys and typing work from the color before them all" (
  first: Opening,
  events: List<Event>,
  strokes: List<Stroke>,
) {
  var picker = Session.after(first, events).picker
  picker.accept()
  before = copy picker
  channel = each(Channel.all.filter(channel => has_channel(before, channel)))
  field = Field.number(channel)
  for stroke in strokes {
    match stroke {
      :key(key) => picker.press(channel, key)
      :number(number) => picker.type_text(field, "{number.value()}")
      :erase => picker.type_text(field, "")
    }

    if stroke is :key(_) { expect picker.text(field) == tidy_text(picker, field) }
    if picker.text_status(field) != :valid { expect look(picker) == look(before) }
    if channel.is_rgb {
      var direct = copy before
      direct.choose(picker.color())
      expect look(picker) == look(direct)
    }

    var canceled = copy picker
    _ = canceled.cancel()
    expect look(canceled) == look(before)
  }
}

test "follow waits for a drag or an edit, and then acts as a swatch that brings my color back" (
  first: Opening,
  events: List<Event>,
  sent: Swatch,
  alpha: Byte?,
) {
  var session = Session(first)
  for event in events {
    session.play(event)
    Session { picker, model } = session

    // Another copy comes first, and then one of the latest color, which may be mine, or of mine.
    var followed = copy picker
    for echo in [picker.rgba(), (model.given else picker).rgba()] {
      expect_follow(edit followed, model, sent.color(), alpha?.value())
      expect_follow(edit followed, model, echo.rgb(), none)
      expect_follow(edit followed, model, sent.color(), echo.alpha)
      expect_follow(edit followed, model, echo.rgb(), echo.alpha)
    }
  }
}

test "no text that another field ever showed disturbs the control in use" (
  first: Opening,
  events: List<Event>,
) {
  var session = Session(first), resent = first.picker()
  var shown = Set<(Field, Text)>()
  for event in events {
    for field in fields { shown.add((field, session.picker.text(field))) }
    session.play(event)
    Session { picker, model } = session
    play(edit resent, event)
    for (field, text) in shown {
      if not model.takes_text(field) { resent.type_text(field, text) }
    }

    expect look(resent) == look(picker) and resent.dragged() == picker.dragged()
    expect fields.all(field => resent.text(field) == picker.text(field))
  }
}

test "once a control is finished with, what's typed in any field is reported exactly" (
  first: Opening,
  events: List<Event>,
  typed: Swatch,
  channel: Channel,
  number: u16,
) {
  var session = Session.after(first, events)
  edit picker = session.picker
  match session.model.activity {
    :idle => {}
    :dragging(finger) => picker.pointer_up(finger)
    :keying(pressed) => picker.leave(:number(pressed))
    :typing(field, _) => picker.leave(field)
  }

  var with_color = copy picker
  with_color.type_text(:hex, hex(typed.color()))
  expect with_color.color() == typed.color()

  reading = Int(number) % (channel.maximum + 1)
  picker.type_text(:number(channel), "{reading}")
  expect picker.reading(channel) == if has_channel(picker, channel) { reading } else { 100 }
}

test "every marker sits on the current color" (first: Opening, events: List<Event>) {
  picker = Session.after(first, events).picker
  for control in controls_of(picker) {
    // A marker on an edge may be a float's width outside, so this looks just around it.
    marker = picker.marker(control)
    around = [
      (1e-6, 0.0),
      (-1e-6, 0.0),
      (0.0, 1e-6),
      (0.0, -1e-6),
      (1e-6, 1e-6),
      (1e-6, -1e-6),
      (-1e-6, 1e-6),
      (-1e-6, -1e-6),
    ]
    under = around.filter_map(((x, y)) => picker.color_at(control, at(marker.x + x, marker.y + y)))
    is_hue = control is :ring(_) or (control is :slider(slider) and slider.channel == :hue)
    expect under.has(if is_hue { picker.pure_hue() } else { picker.color() })
  }
}

test "clicking every marker in turn changes nothing" (first: Opening, events: List<Event>) {
  snap = each(false, true)
  var picker = Session.after(first, events).picker
  for finger in 0..=1 { picker.pointer_up(finger) }
  before = look(picker)
  for control in controls_of(picker) {
    // A real pointer is on a whole pixel, and not at the marker's exact center.
    pixel = at(picker.marker(control).x.round(), picker.marker(control).y.round())
    expect picker.pointer_down(layout, pixel, snap: snap) and picker.dragged() == control
    picker.pointer_move(pixel, snap: snap)
    picker.pointer_up()
    expect look(picker) == before
  }
}

test "a move without snapping goes as if nothing in its drag had snapped" (
  first: Opening,
  events: List<Event>,
  press: Spot,
  path: List<(Spot, Snap)>,
) {
  var picker = Session.after(first, events).picker, plain = copy picker
  start = press.point(picker)
  expect picker.pointer_down(layout, start, snap: true) == plain.pointer_down(layout, start)
  for (spot, snap) in path {
    point = spot.point(picker)
    picker.pointer_move(point, snap: snap)
    plain.pointer_move(point)
    if not snap { expect look(picker) == look(plain) }
  }
}
