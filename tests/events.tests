// The events that sessions are generated from, and the calls that they stand for.
import colorpicker { Channel, Field, Picker, Point, Rgb, Rgba, SliderKey, hex }
import ./helpers { at, layout }

pub type Place = Int where 0 <= it < 11  // One of the layout's controls.
pub type Finger = Int where 0 <= it <= 1
pub type TypedSize = Int where 0 <= it <= 9  // How much of a color's text has been typed.

// Few enough values that grays and blacks are common.
pub type Byte = zero | one | half | top | other(u8)
pub data Swatch { red: Byte, green: Byte, blue: Byte }

// The picker has opacity if it opens with one.
pub data Opening { swatch: Swatch, alpha: Byte? }

// A point is given by its offset from a marker, so that most presses land on something.
pub data Spot { place: Place, right: i8, down: i8 }

pub type Snap = Bool

// Each is named for its call, except that `echo` sends the picker its own color, and `resend_text`
// sends a field its own text.
pub type Event =
  | pointer_down(Spot, Finger, Snap)
  | pointer_move(Spot, Finger, Snap)
  | pointer_up(Finger)
  | pointer_cancel(Finger)
  | press(Channel, SliderKey)
  | type_hex(Swatch, Byte, TypedSize)
  | type_number(Channel, u8)
  | leave(Field)
  | choose(Swatch)
  | choose_rgba(Swatch, Byte)
  | follow(Swatch)
  | follow_rgba(Swatch, Byte)
  | echo
  | resend_text(Field)
  | cancel
  | accept
  | revert

// Mostly the shade area's two channels, whose keys are seldom together in a session of any events.
pub type Axis = Channel where it is :saturation | :value
pub type Steering = press(Axis, SliderKey) | type_number(Axis, u8) | leave(Axis) | other(Event)

// Numbers near the ends and the middle, so that keys and typing often come back to a gray.
pub type Stroke = key(SliderKey) | number(Byte) | erase

pub fn Steering.event(self) -> Event {
  match self {
    :press(axis, key) => :press(axis, key)
    :type_number(axis, number) => :type_number(axis, number)
    :leave(axis) => :leave(:number(axis))
    :other(event) => event
  }
}

pub fn Byte.value(self) -> u8 {
  match self {
    :zero => 0
    :one => 1
    :half => 128
    :top => 255
    :other(value) => value
  }
}

pub fn Swatch.color(self) -> Rgb {
  Rgb { red: @red.value(), green: @green.value(), blue: @blue.value() }
}

pub fn Swatch.rgba(self, alpha: Byte) -> Rgba { @color().with_alpha(alpha.value()) }

pub fn Swatch.text(self, alpha: Byte) -> Text { hex(@color()) + Int(alpha.value()).hex(2) }

pub fn Opening.picker(self) -> Picker {
  alpha = @alpha else return Picker(@swatch.color())
  Picker.with_opacity(@swatch.rgba(alpha))
}

pub fn takes_alpha(picker: Picker, alpha: Byte) -> Bool {
  picker.has_opacity or alpha.value() == 255
}

pub fn Spot.point(self, picker: Picker) -> Point {
  marker = picker.marker(layout.controls[@place])
  at(marker.x + F64(@right) * 0.7, marker.y + F64(@down) * 0.7)
}

pub fn play(edit picker: Picker, event: Event) {
  match event {
    :pointer_down(spot, finger, snap) =>
      _ = picker.pointer_down(layout, spot.point(picker), finger, snap)
    :pointer_move(spot, finger, snap) => picker.pointer_move(spot.point(picker), finger, snap)
    :pointer_up(finger) => picker.pointer_up(finger)
    :pointer_cancel(finger) => picker.pointer_cancel(finger)
    :press(channel, key) => picker.press(channel, key)
    :type_hex(swatch, alpha, size) => picker.type_text(:hex, swatch.text(alpha)[..size])
    :type_number(channel, number) => picker.type_text(:number(channel), "{number}")
    :leave(field) => picker.leave(field)
    :choose(swatch) => picker.choose(swatch.color())
    :follow(swatch) => _ = picker.follow(swatch.color())
    :choose_rgba(swatch, alpha) =>
      expect picker.choose_rgba(swatch.rgba(alpha)) == takes_alpha(picker, alpha)
    :follow_rgba(swatch, alpha) => _ = picker.follow_rgba(swatch.rgba(alpha))
    :echo => expect picker.follow(picker.color()) and picker.follow_rgba(picker.rgba())
    :resend_text(field) => picker.type_text(field, picker.text(field))
    :cancel => _ = picker.cancel()
    :accept => picker.accept()
    :revert => picker.revert()
  }
}
