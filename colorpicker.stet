// Keeps a color picker's hue ring, shade area, sliders and text fields in agreement.
//
// An app passes its events to a Picker, and draws what the Picker then reports. There's one color
// inside, which is finer than any control shows. Only the control in use writes to it, and the
// others only read it, so their rounding never comes back.

pub module

must not panic

import ./channels { only_moves, remembers }
import ./color as colors
import ./fields

pub type Rgb = colors.Rgb
pub type Hsv = colors.Hsv
pub type Level = colors.Level
pub type Channel = channels.Channel
pub type SliderKey = channels.SliderKey
pub type Field = fields.Field
pub type TextStatus = fields.TextStatus

// One use of one control. Each of its events works from `start` and not from the event before, so a
// color that it only passes through leaves no trace.
type Gesture { start: Hsv, input: Input }
type Input = keys(Channel) | typing(Draft)

// What's in the field that's being typed in. While that isn't valid, the color is `settled`, which
// is the last one typed with all six digits, or else the one from before the typing. So the "#808"
// on the way to "#808080" is forgotten, and so is the "30" on the way to a mistaken "300".
type Draft { field: Field, text: Text, settled: Hsv }

pub type Picker { current: Hsv, accepted: Hsv, gesture: Gesture? }
  claim if @gesture is some(gesture) { gesture.allows(@current) }

// Opens a picker on a color, which is also its previous color.
pub fn Picker.new(color: Rgb) -> Picker {
  claim result.color() == color and result.previous() == color

  Picker { current: color.hsv(), accepted: color.hsv(), gesture: none }
}

// What to draw

pub fn Picker.color(self) -> Rgb { @current.rgb() }

// The color that the picker opened with, or that was last accepted.
pub fn Picker.previous(self) -> Rgb { @accepted.rgb() }

// The channel as a whole number, from 0 to `channel.maximum`.
pub fn Picker.reading(self, channel: Channel) -> Int {
  claim 0 <= result <= channel.maximum
  claim if channel == :red { result == @color().red }
  claim if channel == :green { result == @color().green }
  claim if channel == :blue { result == @color().blue }

  channels.reading(@current, channel)
}

// What a field should show. While it's being typed in, that's just what was typed.
pub fn Picker.text(self, field: Field) -> Text {
  if @draft(field) is some(draft) { return draft.text }
  match field {
    :hex => fields.hex_text(@color())
    :number(channel) => "{@reading(channel)}"
  }
}

pub fn Picker.text_status(self, field: Field) -> TextStatus { fields.status(field, @text(field)) }

// Swatches

// Takes a swatch's color.
pub fn Picker.choose(edit self, color: Rgb) {
  claim @color() == color and remembers(old @current, @current)
  claim @accepted == old @accepted and @gesture is none

  @gesture = none
  @current = color.remembering(@current)
}

// Follows a color that the app keeps elsewhere. Unlike `choose`, it does nothing if that's the
// picker's own color coming back, so it's safe to call after every event.
pub fn Picker.follow(edit self, color: Rgb) {
  claim @color() == color and remembers(old @current, @current)
  claim @accepted == old @accepted
  claim if color == (old self).color() { identical(self, old self) }

  if color != @color() { @choose(color) }
}

// Keys

// Moves a channel by 1, by 10 or to an end. It stops at the ends, even for the hue.
pub fn Picker.press(edit self, channel: Channel, key: SliderKey) {
  spec before = (old self).reading(channel)

  claim @reading(channel) == match key {
    :increase => min(before + 1, channel.maximum)
    :decrease => max(before - 1, 0)
    :page_up => min(before + 10, channel.maximum)
    :page_down => max(before - 10, 0)
    :home => 0
    :end => channel.maximum
  }

  claim every other: Channel {
    if other != channel and other.is_rgb == channel.is_rgb {
      channels.level(@current, other) == channels.level(old @current, other)
    }
  }

  claim only_moves(channel, (old self).start_of_keys(channel), @current)
  claim @accepted == old @accepted

  start = @start_of_keys(channel)
  level = channels.after_key(channels.level(@current, channel), channel, key)
  @current = channels.with_level(start, channel, level)
  @gesture = Gesture { start, input: :keys(channel) }
}

// A run of keys on one slider is a single gesture.
fn Picker.start_of_keys(self, channel: Channel) -> Hsv {
  if @gesture is some(gesture) and gesture.input is :keys(pressed) and pressed == channel {
    return gesture.start
  }

  @current
}

// Text

// Takes the whole text of a field, after each change to it. Text that the field already shows
// changes nothing, since some toolkits report the app's own updates as if they were typed.
pub fn Picker.type_text(edit self, field: Field, text: Str) {
  spec is_new = text != (old self).text(field)
  spec settled = (old self).settled(field)

  claim @text(field) == text
  claim if not is_new { identical(self, old self) }
  claim if is_new and field is :hex {
    every color: Rgb {
      if fields.spells(fields.hex_digits(text), color) { @color() == color }
    } and remembers(settled, @current)
  }

  claim if is_new and field is :number(channel) {
    (fields.read_number(text, channel) is not :number(number) or @reading(channel) == number)
      and only_moves(channel, settled, @current)
  }

  claim if is_new and fields.status(field, text) != :valid { @current == settled }
  claim @accepted == old @accepted

  if text == @text(field) { return }

  start = if @draft(field) is not none and @gesture is some(gesture) {
    gesture.start
  } else {
    @current
  }

  var draft = Draft { field, text, settled: @settled(field) }
  color = draft.read()
  @current = color
  @gesture = Gesture { start, input: :typing(draft) }
}

// Ends the typing in a field, as Enter or a loss of focus should, so that it shows the color again.
// For a channel's field, this also ends a run of its keys. It doesn't end a drag, since a field
// loses the focus just after the press that begins one.
pub fn Picker.leave(edit self, field: Field) {
  claim @current == old @current and @accepted == old @accepted
  claim @draft(field) is none

  gesture = @gesture else return
  is_over = match gesture.input {
    :keys(channel) => field == :number(channel)
    :typing(draft) => field == draft.field
  }

  if is_over { @gesture = none }
}

fn Picker.draft(self, field: Field) -> read Draft? {
  gesture = try @gesture
  if gesture.input is :typing(draft) and draft.field == field { draft } else { none }
}

fn Picker.settled(self, field: Field) -> Hsv { @draft(field)?.settled else @current }

// Returns the color that the text stands for, and settles on it if it has all six digits.
fn Draft.read(edit self) -> Hsv {
  match @field {
    :hex => match fields.read_hex(fields.hex_digits(@text)) {
      :color(color) => {
        @settled = color.remembering(@settled)
        @settled
      }
      :shorthand(color) => color.remembering(@settled)
      :incomplete | :invalid => @settled
    }
    :number(channel) => match fields.read_number(@text, channel) {
      :number(number) => channels.with_level(@settled, channel, number * channels.unit(channel))
      :incomplete | :invalid => @settled
    }
  }
}

// Keeping and undoing

// Undoes the drag, the typing or the run of keys that's under way, as Escape should. Returns false
// if there's none.
pub fn Picker.cancel(edit self) -> Bool {
  claim result == (old @gesture is not none)
  claim @current == if old @gesture is some(gesture) { gesture.start } else { old @current }
  claim @accepted == old @accepted and @gesture is none

  gesture = @gesture.take() else return false
  @current = gesture.start
  true
}

// Makes the current color the previous one too.
pub fn Picker.accept(edit self) {
  claim @current == old @current and @accepted == @current and @gesture is none

  @gesture = none
  @accepted = @current
}

// Goes back to the previous color, with the hue and saturation that it had.
pub fn Picker.revert(edit self) {
  claim @accepted == old @accepted and @current == @accepted and @gesture is none

  @gesture = none
  @current = @accepted
}

// What a gesture may have made of the color that it began with.
spec fn Gesture.allows(self, color: Hsv) -> Bool {
  match @input {
    :keys(channel) => only_moves(channel, @start, color)
    :typing(_) => true
  }
}
