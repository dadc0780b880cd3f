// Generated sessions that mix every control, checked by what the user would see.
import colorpicker { Channel, Control, Field, Picker, Point, Rgb, Rgba, SliderKey, hex, hex_rgba }
import ./helpers { at, hsv_readings, is_near, layout, slider }

type Place = Int where 0 <= it < 11  // One of the layout's controls.
type Finger = Int where 0 <= it <= 1
type TypedSize = Int where 0 <= it <= 9  // How much of a color's text has been typed.

// Few enough values that grays and blacks are common.
type Byte = zero | one | half | top | other(u8)
data Swatch { red: Byte, green: Byte, blue: Byte }

// The picker has opacity if it opens with one.
data Opening { swatch: Swatch, alpha: Byte? }

// A point is given by its offset from a marker, so that most presses land on something.
data Spot { place: Place, right: i8, down: i8 }

type Snap = Bool

type Step =
  | down(Spot, Finger, Snap)
  | move(Spot, Finger, Snap)
  | up(Finger)
  | cancel_pointer(Finger)
  | press(Channel, SliderKey)
  | type_hex(Swatch, Byte, TypedSize)
  | type_number(Channel, u8)
  | leave(Field)
  | choose(Swatch)
  | choose_rgba(Swatch, Byte)
  | follow(Swatch)
  | follow_rgba(Swatch, Byte)
  | echo_color
  | echo_text(Field)
  | cancel
  | accept
  | revert

fn Byte.value(self) -> u8 {
  match self {
    :zero => 0
    :one => 1
    :half => 128
    :top => 255
    :other(value) => value
  }
}

fn Swatch.color(self) -> Rgb {
  Rgb { red: @red.value(), green: @green.value(), blue: @blue.value() }
}

fn Swatch.rgba(self, alpha: Byte) -> Rgba { @color().with_alpha(alpha.value()) }

fn Swatch.text(self, alpha: Byte) -> Text { hex(@color()) + Int(alpha.value()).hex(2) }

fn Opening.picker(self) -> Picker {
  alpha = @alpha else return Picker(@swatch.color())
  Picker.with_opacity(@swatch.rgba(alpha))
}

fn has_channel(picker: Picker, channel: Channel) -> Bool {
  picker.has_opacity or channel != :opacity
}

fn takes_alpha(picker: Picker, alpha: Byte) -> Bool { picker.has_opacity or alpha.value() == 255 }

fn controls_of(picker: Picker) -> List<Control> {
  layout.controls.filter(
    control => control is not :slider(slider) or has_channel(picker, slider.channel)
  )
}

fn Spot.point(self, picker: Picker) -> Point {
  marker = picker.marker(layout.controls[@place])
  at(marker.x + F64(@right) * 0.7, marker.y + F64(@down) * 0.7)
}

fn play(edit picker: Picker, step: Step) {
  match step {
    :down(spot, finger, snap) => _ = picker.pointer_down(layout, spot.point(picker), finger, snap)
    :move(spot, finger, snap) => picker.pointer_move(spot.point(picker), finger, snap)
    :up(finger) => picker.pointer_up(finger)
    :cancel_pointer(finger) => picker.pointer_cancel(finger)
    :press(channel, key) => picker.press(channel, key)
    :type_hex(swatch, alpha, size) => picker.type_text(:hex, swatch.text(alpha)[..size])
    :type_number(channel, number) => picker.type_text(:number(channel), "{number}")
    :leave(field) => picker.leave(field)
    :choose(swatch) => picker.choose(swatch.color())
    :follow(swatch) => _ = picker.follow(swatch.color())
    :choose_rgba(swatch, alpha) =>
      expect picker.choose_rgba(swatch.rgba(alpha)) == takes_alpha(picker, alpha)
    :follow_rgba(swatch, alpha) => _ = picker.follow_rgba(swatch.rgba(alpha))
    :echo_color => expect picker.follow(picker.color()) and picker.follow_rgba(picker.rgba())
    :echo_text(field) => picker.type_text(field, picker.text(field))
    :cancel => _ = picker.cancel()
    :accept => picker.accept()
    :revert => picker.revert()
  }
}

fn after(first: Opening, steps: [Step]) -> Picker {
  var picker = first.picker()
  for step in steps { play(edit picker, step) }
  picker
}

// Everything about the color that can be seen, including what only the markers show.
type Look = (Rgba, (Int, Int, Int), List<Point>)

fn look(picker: Picker) -> Look {
  (picker.rgba(), hsv_readings(picker), layout.controls.map(control => picker.marker(control)))
}

test "each step changes only what it should" (first: Opening, steps: List<Step>) {
  var picker = first.picker(), accepted = look(picker)
  var model = Model { activity: :idle, start: look(picker) }
  for step in steps {
    before = look(picker)
    dragged = picker.dragged()
    model.play(step, picker)
    play(edit picker, step)
    match step {
      :move(_, _, _) => expect picker.dragged() == dragged
      :up(_) | :leave(_) | :echo_color | :echo_text(_) => expect look(picker) == before
      :press(channel, _) | :type_number(channel, _) if not has_channel(picker, channel) =>
        expect look(picker) == before
      :type_hex(_, _, _) if not model.takes_text(:hex) => expect look(picker) == before
      :type_number(channel, _) if not model.takes_text(:number(channel)) =>
        expect look(picker) == before
      :type_hex(swatch, _, 7) => expect picker.rgba() == swatch.rgba(:top)
      :type_hex(swatch, alpha, 9) if picker.has_opacity =>
        expect picker.rgba() == swatch.rgba(alpha)
      :choose(swatch) => expect picker.color() == swatch.color()
      :type_number(channel, number) if number <= channel.maximum =>
        expect picker.reading(channel) == number
      :choose_rgba(_, alpha) if not takes_alpha(picker, alpha) => expect look(picker) == before
      :choose_rgba(swatch, alpha) => expect picker.rgba() == swatch.rgba(alpha)
      :accept => accepted = before
      :revert => expect look(picker) == accepted
      else => {}
    }

    expect picker.previous_rgba() == accepted.0 and picker.previous() == accepted.0.rgb()
  }
}

test "the opacity and the rest of the color leave each other alone" (
  first: Opening,
  steps: List<Step>,
) {
  opacity = slider(:opacity)
  var picker = first.picker()
  for step in steps {
    before = copy picker
    play(edit picker, step)
    if not picker.has_opacity { expect picker.marker(opacity) == at(300, 220) }

    is_on_opacity = match step {
      :down(_, _, _) | :move(_, _, _) => picker.dragged() == opacity
      :press(channel, _) | :type_number(channel, _) => channel == :opacity
      :choose(_) | :follow(_) => false
      :choose_rgba(_, alpha) | :follow_rgba(_, alpha) if alpha.value() == before.rgba().alpha =>
        false
      else => continue
    }

    for control in layout.controls {
      if (control == opacity) != is_on_opacity {
        expect picker.marker(control) == before.marker(control)
      }
    }
  }
}

// What the user is in the middle of, and how the picker looked when that began.
type Activity = idle | dragging(Finger) | keying(Channel) | typing(Field, Text)
data Model { activity: Activity, start: Look }

fn Model.begin(edit self, activity: Activity, picker: Picker) {
  is_same = match (@activity, activity) {
    (:keying(:saturation | :value), :keying(:saturation | :value)) => true
    (:keying(a), :keying(b)) => a == b
    (:typing(a, _), :typing(b, _)) => a == b
    (:keying(channel), :typing(field, _)) | (:typing(field, _), :keying(channel)) =>
      field == :number(channel)
    else => false
  }

  if not is_same { @start = look(picker) }
  @activity = activity
}

fn Model.takes_text(self, field: Field) -> Bool {
  match @activity {
    :idle => true
    :dragging(_) => false
    :keying(channel) => field == :number(channel)
    :typing(typed, _) => field == typed
  }
}

fn Model.is_typing(self, field: Field, text: Str, picker: Picker) -> Bool {
  @takes_text(field) and text != picker.text(field)
}

fn Model.type_text(edit self, field: Field, text: Str, picker: Picker) {
  if @is_typing(field, text, picker) { @begin(:typing(field, text), picker) }
}

// Takes a step by the rules in NOTES.md. The picker hasn't taken it yet.
fn Model.play(edit self, step: Step, picker: Picker) {
  match step {
    :down(spot, finger, _) => {
      if @activity is :dragging(other) and other != finger { return }
      if @activity == :dragging(finger) { @activity = :idle }
      if is_on_control(picker, spot.point(picker)) { @begin(:dragging(finger), picker) }
    }
    :up(finger) | :cancel_pointer(finger) => if @activity == :dragging(finger) { @activity = :idle }
    :press(channel, _) | :type_number(channel, _) if not has_channel(picker, channel) => {}
    :press(channel, _) => @begin(:keying(channel), picker)
    :type_hex(swatch, alpha, size) => @type_text(:hex, swatch.text(alpha)[..size], picker)
    :type_number(channel, number) => @type_text(:number(channel), "{number}", picker)
    :leave(field) => match @activity {
      :keying(channel) if field == :number(channel) => @activity = :idle
      :typing(typed, _) if field == typed => @activity = :idle
      else => {}
    }
    :choose(_) | :cancel | :accept | :revert => @activity = :idle
    :choose_rgba(_, alpha) => if takes_alpha(picker, alpha) { @activity = :idle }
    :move(_, _, _) | :follow(_) | :follow_rgba(_, _) | :echo_color | :echo_text(_) => {}
  }
}

fn is_on_control(picker: Picker, point: Point) -> Bool {
  controls_of(picker).any(
    control => picker.color_at(control, point) is not none
      or is_near(picker.marker(control), point, layout.marker_radius)
  )
}

// What a field shows when it isn't being typed in.
fn tidy_text(picker: Picker, field: Field) -> Text {
  if field is :number(channel) { "{picker.reading(channel)}" } else { hex_rgba(picker.rgba()) }
}

const fields: List<Field> = [Field.hex] + Channel.all.map(channel => Field.number(channel))

fn Model.expect_texts(self, picker: Picker) {
  for field in fields {
    if @activity is :typing(typed, text) and typed == field {
      expect picker.text(field) == text
    } else {
      expect picker.text(field) == tidy_text(picker, field)
    }
  }
}

fn expect_gestures_of_model(first: Opening, steps: [Step]) {
  var picker = first.picker()
  var model = Model { activity: :idle, start: look(picker) }
  for step in steps {
    model.play(step, picker)
    play(edit picker, step)
    expect (picker.dragged() is not none) == (model.activity is :dragging(_))
    model.expect_texts(picker)

    var canceled = copy picker
    expect canceled.cancel() == (model.activity != :idle)
    expect look(canceled) == if model.activity == :idle { look(picker) } else { model.start }
  }
}

test "a drag, typing or a run of keys lasts just as long as it should" (
  first: Opening,
  steps: List<Step>,
) {
  expect_gestures_of_model(first, steps)
}

// Mostly the shade area's two channels, whose keys are seldom together in a session of any steps.
type Axis = Channel where it is :saturation | :value
type Steering = press(Axis, SliderKey) | type_number(Axis, u8) | leave(Axis) | other(Step)

test "an edit in the shade area lasts just as long as it should" (
  first: Opening,
  steps: List<Steering>,
) {
  expect_gestures_of_model(first, steps.map(step => match step {
    :press(axis, key) => Step.press(axis, key)
    :type_number(axis, number) => Step.type_number(axis, number)
    :leave(axis) => Step.leave(:number(axis))
    :other(other) => other
  }))
}

test "text gives the same color whatever was typed earlier in its edit" (
  first: Opening,
  steps: List<Step>,
  texts: List<(Swatch, Byte, TypedSize)>,
) {
  var picker = after(first, steps)
  picker.accept()
  before = copy picker
  for (swatch, alpha, size) in texts {
    var direct = copy before
    play(edit direct, :type_hex(swatch, alpha, size))
    play(edit picker, :type_hex(swatch, alpha, size))
    expect look(picker) == look(direct)
    if picker.text_status(:hex) != :valid { expect look(picker) == look(before) }
  }
}

// Numbers near the ends and the middle, so that keys and typing often come back to a gray.
type Stroke = key(SliderKey) | number(Byte) | erase

test "a channel's keys and typing work from the color before them all" (
  first: Opening,
  steps: List<Step>,
  strokes: List<Stroke>,
) {
  var picker = after(first, steps)
  picker.accept()
  before = copy picker
  channel = each(Channel.all.filter(channel => has_channel(before, channel)))
  field = Field.number(channel)
  for stroke in strokes {
    match stroke {
      :key(key) => picker.press(channel, key)
      :number(number) => picker.type_text(field, "{number.value()}")
      :erase => picker.type_text(field, "")
    }

    if stroke is :key(_) { expect picker.text(field) == tidy_text(picker, field) }
    if picker.text_status(field) != :valid { expect look(picker) == look(before) }
    if channel.is_rgb {
      var direct = copy before
      direct.choose(picker.color())
      expect look(picker) == look(direct)
    }

    var canceled = copy picker
    _ = canceled.cancel()
    expect look(canceled) == look(before)
  }
}

// Whether this step gives my color. The picker hasn't taken it yet.
fn Model.gives_color(self, step: Step, picker: Picker) -> Bool {
  match step {
    :down(_, finger, _) if @activity is :dragging(other) and other != finger => false
    :down(spot, _, _) => is_on_control(picker, spot.point(picker))
    :move(_, finger, _) | :cancel_pointer(finger) => @activity == :dragging(finger)
    :press(channel, _) | :type_number(channel, _) if not has_channel(picker, channel) => false
    :type_hex(swatch, alpha, size) => @is_typing(:hex, swatch.text(alpha)[..size], picker)
    :type_number(channel, number) => @is_typing(:number(channel), "{number}", picker)
    :press(_, _) | :choose(_) | :revert => true
    :choose_rgba(_, alpha) => takes_alpha(picker, alpha)
    :cancel => @activity != :idle
    :follow(_) | :follow_rgba(_, _) | :echo_color | :echo_text(_) => false
    :up(_) | :leave(_) | :accept => false
  }
}

// Sends a copy. `mine` is the picker as it was when it last got my color.
fn Model.expect_follow(self, edit picker: Picker, mine: Picker?, color: Rgb, alpha: u8?) {
  var swatch = copy picker
  if alpha is some(byte) {
    if @activity == :idle { _ = swatch.choose_rgba(color.with_alpha(byte)) }
    expect picker.follow_rgba(color.with_alpha(byte)) == (swatch.rgba() == color.with_alpha(byte))
  } else {
    if @activity == :idle { swatch.choose(color) }
    expect picker.follow(color) == (swatch.color() == color)
  }

  expect picker.rgba() == swatch.rgba() and picker.dragged() == swatch.dragged()
  @expect_texts(picker)

  shade = if mine is some(left) and left.color() == swatch.color() { left } else { swatch }
  opacity = if mine is some(left) and left.rgba().alpha == swatch.rgba().alpha {
    left
  } else {
    swatch
  }

  for control in layout.controls {
    expected = if control == slider(:opacity) { opacity } else { shade }
    expect picker.marker(control) == expected.marker(control)
  }

  for channel in Channel.all {
    expected = if channel == :opacity { opacity } else { shade }
    expect picker.reading(channel) == expected.reading(channel)
  }
}

test "follow waits for a drag or an edit, and then acts as a swatch that brings my color back" (
  first: Opening,
  steps: List<Step>,
  sent: Swatch,
  alpha: Byte?,
) {
  var picker = first.picker(), mine: Picker? = none
  var model = Model { activity: :idle, start: look(picker) }
  for step in steps {
    is_mine = model.gives_color(step, picker)
    model.play(step, picker)
    play(edit picker, step)
    if is_mine { mine = picker }

    // Another copy comes first, and then one of the latest color, which may be mine, or of mine.
    var followed = copy picker
    for echo in [picker.rgba(), (mine else picker).rgba()] {
      model.expect_follow(edit followed, mine, sent.color(), alpha?.value())
      model.expect_follow(edit followed, mine, echo.rgb(), none)
      model.expect_follow(edit followed, mine, sent.color(), echo.alpha)
      model.expect_follow(edit followed, mine, echo.rgb(), echo.alpha)
    }
  }
}

test "no text that another field ever showed disturbs the control in use" (
  first: Opening,
  steps: List<Step>,
) {
  var picker = first.picker(), echoed = first.picker()
  var model = Model { activity: :idle, start: look(picker) }
  var shown = Set<(Field, Text)>()
  for step in steps {
    for field in fields { shown.add((field, picker.text(field))) }
    model.play(step, picker)
    play(edit picker, step)
    play(edit echoed, step)
    for (field, text) in shown {
      if not model.takes_text(field) { echoed.type_text(field, text) }
    }

    expect look(echoed) == look(picker) and echoed.dragged() == picker.dragged()
    expect fields.all(field => echoed.text(field) == picker.text(field))
  }
}

test "once a control is finished with, what's typed in any field is reported exactly" (
  first: Opening,
  steps: List<Step>,
  typed: Swatch,
  channel: Channel,
  number: u16,
) {
  var picker = first.picker()
  var model = Model { activity: :idle, start: look(picker) }
  for step in steps {
    model.play(step, picker)
    play(edit picker, step)
  }

  match model.activity {
    :idle => {}
    :dragging(finger) => picker.pointer_up(finger)
    :keying(pressed) => picker.leave(:number(pressed))
    :typing(field, _) => picker.leave(field)
  }

  var with_color = copy picker
  with_color.type_text(:hex, hex(typed.color()))
  expect with_color.color() == typed.color()

  reading = Int(number) % (channel.maximum + 1)
  picker.type_text(:number(channel), "{reading}")
  expect picker.reading(channel) == if has_channel(picker, channel) { reading } else { 100 }
}

test "every marker sits on the current color" (first: Opening, steps: List<Step>) {
  picker = after(first, steps)
  for control in controls_of(picker) {
    // A marker on an edge may be a float's width outside, so this looks just around it.
    marker = picker.marker(control)
    around = [
      (1e-6, 0.0),
      (-1e-6, 0.0),
      (0.0, 1e-6),
      (0.0, -1e-6),
      (1e-6, 1e-6),
      (1e-6, -1e-6),
      (-1e-6, 1e-6),
      (-1e-6, -1e-6),
    ]
    under = around.filter_map(((x, y)) => picker.color_at(control, at(marker.x + x, marker.y + y)))
    is_hue = control is :ring(_) or (control is :slider(slider) and slider.channel == :hue)
    expect under.has(if is_hue { picker.pure_hue() } else { picker.color() })
  }
}

test "clicking every marker in turn changes nothing" (first: Opening, steps: List<Step>) {
  snap = each(false, true)
  var picker = after(first, steps)
  for finger in 0..=1 { picker.pointer_up(finger) }
  before = look(picker)
  for control in controls_of(picker) {
    // A real pointer is on a whole pixel, and not at the marker's exact center.
    pixel = at(picker.marker(control).x.round(), picker.marker(control).y.round())
    expect picker.pointer_down(layout, pixel, snap: snap) and picker.dragged() == control
    picker.pointer_move(pixel, snap: snap)
    picker.pointer_up()
    expect look(picker) == before
  }
}

test "a move without snapping goes as if nothing in its drag had snapped" (
  first: Opening,
  steps: List<Step>,
  press: Spot,
  path: List<(Spot, Snap)>,
) {
  var picker = after(first, steps), plain = after(first, steps)
  start = press.point(picker)
  expect picker.pointer_down(layout, start, snap: true) == plain.pointer_down(layout, start)
  for (spot, snap) in path {
    point = spot.point(picker)
    picker.pointer_move(point, snap: snap)
    plain.pointer_move(point)
    if not snap { expect look(picker) == look(plain) }
  }
}
