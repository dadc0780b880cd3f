// What a session's events should do, by the rules in README.md and NOTES.md. It reads the picker
// only as an app would, and shares no code with it, so that one slip can't be in both.
import colorpicker { Channel, Control, Field, Picker, Point, Rgba, hex_rgba }
import ./events { Event, Finger, Opening, takes_alpha }
import ./helpers { hsv_readings, is_near, layout, slider }

pub const fields: List<Field> = [Field.hex] + Channel.all.map(channel => Field.number(channel))

// Everything about the color that can be seen, including what only the markers show.
pub type Look = (Rgba, (Int, Int, Int), List<Point>)

pub fn look(picker: Picker) -> Look {
  (picker.rgba(), hsv_readings(picker), layout.controls.map(control => picker.marker(control)))
}

// What the user is in the middle of.
pub type Activity = idle | dragging(Finger) | keying(Channel) | typing(Field, Text)

// `start` is how the picker looked when the activity began, and `given` is the picker as it was
// when the user last gave it a color.
pub data Model { activity: Activity, start: Look, given: Picker? }

// A picker and its model, which have had the same events.
pub data Session { picker: Picker, model: Model }

pub fn Session.new(opening: Opening) -> Session {
  picker = opening.picker()
  Session { picker, model: Model { activity: :idle, start: look(picker), given: none } }
}

// The model goes first, since it reads the picker as it was before the event.
pub fn Session.play(edit self, event: Event) {
  gives_color = @model.gives_color(event, @picker)
  @model.play(event, @picker)
  events.play(edit @picker, event)
  if gives_color { @model.given = @picker }
}

pub fn Session.after(opening: Opening, played: [Event]) -> Session {
  var session = Session(opening)
  for event in played { session.play(event) }
  session
}

fn Model.begin(edit self, activity: Activity, picker: Picker) {
  is_same = match (@activity, activity) {
    (:keying(:saturation | :value), :keying(:saturation | :value)) => true
    (:keying(a), :keying(b)) => a == b
    (:typing(a, _), :typing(b, _)) => a == b
    (:keying(channel), :typing(field, _)) | (:typing(field, _), :keying(channel)) =>
      field == :number(channel)
    else => false
  }

  if not is_same { @start = look(picker) }
  @activity = activity
}

pub fn Model.takes_text(self, field: Field) -> Bool {
  match @activity {
    :idle => true
    :dragging(_) => false
    :keying(channel) => field == :number(channel)
    :typing(typed, _) => field == typed
  }
}

fn Model.is_typing(self, field: Field, text: Str, picker: Picker) -> Bool {
  @takes_text(field) and text != picker.text(field)
}

fn Model.type_text(edit self, field: Field, text: Str, picker: Picker) {
  if @is_typing(field, text, picker) { @begin(:typing(field, text), picker) }
}

fn Model.play(edit self, event: Event, picker: Picker) {
  match event {
    :pointer_down(spot, finger, _) => {
      if @activity is :dragging(other) and other != finger { return }
      if @activity == :dragging(finger) { @activity = :idle }
      if is_on_control(picker, spot.point(picker)) { @begin(:dragging(finger), picker) }
    }
    :pointer_up(finger) | :pointer_cancel(finger) => if @activity == :dragging(finger) {
      @activity = :idle
    }
    :press(channel, _) | :type_number(channel, _) if not has_channel(picker, channel) => {}
    :press(channel, _) => @begin(:keying(channel), picker)
    :type_hex(swatch, alpha, size) => @type_text(:hex, swatch.text(alpha)[..size], picker)
    :type_number(channel, number) => @type_text(:number(channel), "{number}", picker)
    :leave(field) => match @activity {
      :keying(channel) if field == :number(channel) => @activity = :idle
      :typing(typed, _) if field == typed => @activity = :idle
      else => {}
    }
    :choose(_) | :cancel | :accept | :revert => @activity = :idle
    :choose_rgba(_, alpha) => if takes_alpha(picker, alpha) { @activity = :idle }
    :pointer_move(_, _, _) | :follow(_) | :follow_rgba(_, _) | :echo | :resend_text(_) => {}
  }
}

// Whether the user gives a color by this event.
fn Model.gives_color(self, event: Event, picker: Picker) -> Bool {
  match event {
    :pointer_down(_, finger, _) if @activity is :dragging(other) and other != finger => false
    :pointer_down(spot, _, _) => is_on_control(picker, spot.point(picker))
    :pointer_move(_, finger, _) | :pointer_cancel(finger) => @activity == :dragging(finger)
    :press(channel, _) | :type_number(channel, _) if not has_channel(picker, channel) => false
    :type_hex(swatch, alpha, size) => @is_typing(:hex, swatch.text(alpha)[..size], picker)
    :type_number(channel, number) => @is_typing(:number(channel), "{number}", picker)
    :press(_, _) | :choose(_) | :revert => true
    :choose_rgba(_, alpha) => takes_alpha(picker, alpha)
    :cancel => @activity != :idle
    :follow(_) | :follow_rgba(_, _) | :echo | :resend_text(_) => false
    :pointer_up(_) | :leave(_) | :accept => false
  }
}

pub fn has_channel(picker: Picker, channel: Channel) -> Bool {
  picker.has_opacity or channel != :opacity
}

pub fn controls_of(picker: Picker) -> List<Control> {
  layout.controls.filter(
    control => control is not :slider(slider) or has_channel(picker, slider.channel)
  )
}

fn is_on_control(picker: Picker, point: Point) -> Bool {
  controls_of(picker).any(
    control => picker.color_at(control, point) is not none
      or is_near(picker.marker(control), point, layout.marker_radius)
  )
}

// What a field shows when it isn't being typed in.
pub fn tidy_text(picker: Picker, field: Field) -> Text {
  if field is :number(channel) { "{picker.reading(channel)}" } else { hex_rgba(picker.rgba()) }
}
