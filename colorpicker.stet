// Keeps a color picker's hue ring, shade area, sliders and text fields in agreement.
//
// An app passes its events to a Picker, and draws what the Picker then reports. There's one color
// inside, which is finer than any control shows. Only the control in use writes to it, and the
// others only read it, so their rounding never comes back.

pub module

must not panic

import ./channels { brings_back, only_moves, remembers, remembers_opacity }
import ./color as colors { Hsva }
import ./controls { is_snapped, stays_with }
import ./fields { is_shown_by }
import ./geometry
import ./paint
import ./triangle as triangles

pub type Rgb = colors.Rgb
pub type Rgba = colors.Rgba
pub type Channel = channels.Channel
pub type SliderKey = channels.SliderKey
pub type Field = fields.Field
pub type TextStatus = fields.TextStatus
pub type Point = geometry.Point
pub type Length = controls.Length
pub type Layout = controls.Layout
pub type Control = controls.Control
pub type Slider = controls.Slider
pub type Square = controls.Square
pub type Ring = controls.Ring
pub type Triangle = controls.Triangle
pub type Corners = triangles.Corners
pub type Stop = paint.Stop
pub type RgbaStop = paint.RgbaStop

// One use of one control: a drag, or an edit, which is all the typing in one field together with
// its channel's keys. Each of its events works from `start` and not from the event before, so a
// color that it only passes through leaves no trace. Escape goes back to `undo`, and `input` is the
// latest kind of event. `gesture_for` says when one gesture ends and the next begins.
type Gesture { start: Hsva, undo: Hsva, input: Input }
type Input = dragging(Drag) | keys(Channel) | typing(Draft)

// `grip` is where the pointer took hold of the marker, if it did.
type Drag { control: Control, pointer: Int, grip: Point? }

// What's in the field that's being typed in.
type Draft { field: Field, text: Text }

// `user_color` is the last color that the user gave. The app's copies don't replace it, so one that
// catches up with it can bring back what its bytes leave out.
pub type Picker {
  current: Hsva,
  accepted: Hsva,
  user_color: Hsva? = none,
  gesture: Gesture?,
  pub readonly has_opacity: Bool,
}
  claim if @gesture is some(gesture) { gesture.allows(@current, @has_opacity) }
  claim every pub method except [accept] { @accepted == old @accepted }
  claim every pub method { @has_opacity == old @has_opacity }

  // Any color that doesn't come from a copy is the user's. Whenever the picker has that color's
  // bytes, it has the rest of it too.
  claim every pub method except [follow, follow_rgba] {
    @user_color == @current or (@user_color == old @user_color and @current == old @current)
  }
  claim if @gesture is not none { @user_color == @current }
  claim if @user_color is some(given) { brings_back(given, @current) }

  // A picker without opacity is opaque, and so is any color that it could go back to.
  claim if not @has_opacity {
    @current.opacity == colors.full and @accepted.opacity == colors.full
  }
  claim if not @has_opacity and @user_color is some(given) { given.opacity == colors.full }
  claim if not @has_opacity and @gesture is some(gesture) { gesture.is_opaque() }

// Opens a picker without opacity on a color, which is also its previous color.
pub fn Picker.new(color: Rgb) -> Picker {
  claim result.color() == color and result.previous() == color and not result.has_opacity

  Picker { current: color.hsva(), accepted: color.hsva(), gesture: none, has_opacity: false }
}

// Opens a picker that has opacity.
pub fn Picker.with_opacity(color: Rgba) -> Picker {
  claim result.rgba() == color and result.previous_rgba() == color and result.has_opacity

  Picker { current: color.hsva(), accepted: color.hsva(), gesture: none, has_opacity: true }
}

// A picker without opacity ignores that channel's slider, keys and field.
fn Picker.has_channel(self, channel: Channel) -> Bool { @has_opacity or channel != :opacity }

fn Picker.has_control(self, control: Control) -> Bool {
  control is not :slider(slider) or @has_channel(slider.channel)
}

// The gesture that this input is part of. An edit goes on through one field's typing and its
// channel's keys. When keys switch between the shade area's two channels, it goes on for Escape
// alone. Anything else begins a new gesture, from the current color.
fn Picker.gesture_for(self, take input: Input) -> Gesture {
  var start = @current, undo = @current
  if @gesture is some(last) {
    if input.field() is some(field) and last.input.field() == field {
      (start, undo) = (last.start, last.undo)
    } else if input.steers_shade() and last.input.steers_shade() {
      undo = last.undo
    }
  }

  Gesture { start, undo, input }
}

// The one field that can end this input's gesture or send it text. A drag has none.
fn Input.field(self) -> Field? {
  match self {
    :dragging(_) => none
    :keys(channel) => :number(channel)
    :typing(draft) => draft.field
  }
}

fn Input.steers_shade(self) -> Bool { self is :keys(:saturation | :value) }

// Every change of color comes through here, except the app's copies. `gesture` is the one that's
// under way afterward, which the picker's claims need to change along with the color.
inline fn Picker.set_by_user(edit self, color: Hsva, take gesture: Gesture?) {
  proved require @has_opacity or color.opacity == colors.full
  proved require if gesture is some(next) {
    next.allows(color, @has_opacity) and (@has_opacity or next.is_opaque())
  }

  @current = color
  @user_color = color
  @gesture = gesture
}

// What to draw

pub fn Picker.color(self) -> Rgb { @current.rgb() }

// The color that the picker opened with, or that was last accepted.
pub fn Picker.previous(self) -> Rgb { @accepted.rgb() }

// The current color, with its opacity.
pub fn Picker.rgba(self) -> Rgba {
  claim @has_opacity or result.alpha == 255

  @current.rgba()
}

pub fn Picker.previous_rgba(self) -> Rgba {
  claim @has_opacity or result.alpha == 255

  @accepted.rgba()
}

// The channel as a whole number, from 0 to `channel.maximum`.
pub fn Picker.reading(self, channel: Channel) -> Int {
  claim 0 <= result <= channel.maximum
  claim if channel == :red { result == @color().red }
  claim if channel == :green { result == @color().green }
  claim if channel == :blue { result == @color().blue }

  channels.reading(@current, channel)
}

// The center of a control's marker.
pub fn Picker.marker(self, control: Control) -> Point { controls.marker(control, @current) }

// Where a triangle's corners are, now that it has turned.
pub fn Picker.corners(self, triangle: Triangle) -> Corners { controls.corners(triangle, @current) }

// The stops of a slider's track, from its `from` to its `to`. The hue's are also the ring's.
pub fn Picker.gradient(self, channel: Channel) -> List<Stop> {
  if @has_channel(channel) { paint.gradient(@current, channel) } else { [] }
}

// The same, with each stop's opacity, which the opacity's own track needs.
pub fn Picker.gradient_rgba(self, channel: Channel) -> List<RgbaStop> {
  if @has_channel(channel) { paint.gradient_rgba(@current, channel) } else { [] }
}

// The color of the square's top right corner, and of the triangle's hue corner.
pub fn Picker.pure_hue(self) -> Rgb { paint.pure_hue(@current) }

// The color of a control at a point, or none if it isn't there. This is for painting by pixels.
pub fn Picker.color_at(self, control: Control, point: Point) -> Rgb? {
  if @has_control(control) { paint.color_at(control, @current, point) } else { none }
}

// The same, with its opacity. Every control but the opacity's slider is opaque.
pub fn Picker.rgba_at(self, control: Control, point: Point) -> Rgba? {
  if @has_control(control) { paint.rgba_at(control, @current, point) } else { none }
}

// The control that's being dragged.
pub fn Picker.dragged(self) -> Control? { @drag()?.control }

// What a field should show. While it's being typed in, that's just what was typed.
pub fn Picker.text(self, field: Field) -> Text {
  claim is_shown_by(field, result, @current, @has_opacity)
  claim if @draft(field) is none { fields.status(field, result, @has_opacity) == :valid }

  if @draft(field) is some(draft) { return draft.text }
  match field {
    :hex => fields.hex_text(@rgba())
    :number(channel) => fields.number_text(@reading(channel))
  }
}

pub fn Picker.text_status(self, field: Field) -> TextStatus {
  fields.status(field, @text(field), @has_opacity)
}

// A color as "#rrggbb", for CSS and SVG.
pub fn hex(color: Rgb) -> Text {
  claim fields.spells(fields.hex_digits(result), color.with_alpha(255))
  claim fields.hex_digits(result).size == 6

  fields.hex_text(color.with_alpha(255))
}

// The same if it's opaque, and otherwise "#rrggbbaa".
pub fn hex_rgba(color: Rgba) -> Text {
  claim fields.spells(fields.hex_digits(result), color)
  claim fields.hex_digits(result).size == if color.alpha == 255 { 6 } else { 8 }

  fields.hex_text(color)
}

// The pointer

// Begins a drag, and returns false if there's no control at that point. `pointer` tells fingers
// apart, and while one of them is dragging, the others are ignored. `snap` rounds the channels that
// this press sets to their steps, and has no say in the moves that follow.
pub fn Picker.pointer_down(
  edit self,
  layout: Layout,
  point: Point,
  pointer: Int = 0,
  snap: Bool = false,
) -> Bool {
  spec is_busy = (old self).drag() is some(drag) and drag.pointer != pointer
  spec was_dragging = (old self).drag() is some(drag) and drag.pointer == pointer
  spec target = controls.hit((old self).usable(layout), old @current, point)

  claim result == (not is_busy and point.is_finite() and target is not none)
  claim if not result and not was_dragging { identical(self, old self) }
  claim if not result and was_dragging { @current == old @current and @gesture is none }
  claim if result {
    @drag()?.pointer == pointer and @gesture?.start == old @current
  }

  claim if result and target is some(hit) {
    identical(@dragged(), some(hit.control))
      and stays_with(hit.control, old @current, @current)
      and (not hit.is_on_marker or @current == old @current)
  }

  claim if snap and result and target is some(hit) and not hit.is_on_marker {
    is_snapped(hit.control, @current)
  }

  // If this pointer is still dragging, its release was never reported.
  @pointer_up(pointer)
  if @drag() is not none or not point.is_finite() { return false }

  hit = controls.hit(@usable(layout), @current, point) else return false
  drag = Drag { control: hit.control, pointer, grip: if hit.is_on_marker { point } else { none } }
  @set_by_user(drag.color_at(@current, point, snap), @gesture_for(:dragging(drag)))
  true
}

// The layout without the controls that this picker ignores, so that they hide nothing under them.
fn Picker.usable(self, layout: Layout) -> Layout {
  spec others =
    layout.controls.filter(control => control is not :slider(slider) or slider.channel != :opacity)

  claim identical(result, if @has_opacity { layout } else { Layout { ..layout, controls: others } })

  Layout { ..layout, controls: layout.controls.filter(control => @has_control(control)) }
}

// Moves the control where this pointer's drag began, wherever the pointer is now. A point that
// isn't finite, as from scaling by a hidden element's width, is nowhere and moves nothing. Each
// move goes by its own `snap`, so one to the same point turns snapping on or off.
pub fn Picker.pointer_move(edit self, point: Point, pointer: Int = 0, snap: Bool = false) {
  claim identical(@gesture, old @gesture)
  claim if @drag() is some(drag) and drag.pointer == pointer and point.is_finite() {
    @gesture is some(gesture) and @current == drag.color_at(gesture.start, point, snap)
  } else {
    identical(self, old self)
  }

  claim if snap and @drag() is some(drag) and drag.pointer == pointer and point.is_finite() {
    drag.grip == point or is_snapped(drag.control, @current)
  }

  gesture = @gesture else return
  if gesture.input is :dragging(drag) and drag.pointer == pointer and point.is_finite() {
    color = drag.color_at(gesture.start, point, snap)
    same = @gesture.take()  // Copying it would cost as much as the rest of the move.
    @set_by_user(color, gesture: same)
  }
}

pub fn Picker.pointer_up(edit self, pointer: Int = 0) {
  claim @current == old @current
  claim if (old self).drag() is some(drag) and drag.pointer == pointer {
    @gesture is none
  } else {
    identical(self, old self)
  }

  if @drag()?.pointer == pointer { @gesture = none }
}

// Undoes this pointer's drag, for when the system takes a touch away, as it does to scroll or to
// reject a palm. Unlike `cancel`, it leaves any other gesture alone.
pub fn Picker.pointer_cancel(edit self, pointer: Int = 0) {
  claim if (old self).drag() is some(drag) and drag.pointer == pointer {
    @gesture is none and @current == (old @gesture)?.start
  } else {
    identical(self, old self)
  }

  if @drag()?.pointer == pointer { _ = @cancel() }
}

fn Picker.drag(self) -> Drag? {
  gesture = try @gesture
  if gesture.input is :dragging(drag) { drag } else { none }
}

// A marker that's held moves as far as the pointer has, and doesn't jump to it.
fn Drag.color_at(self, start: Hsva, point: Point, snap: Bool) -> Hsva {
  claim stays_with(@control, start, result)
  claim if @grip == point { result == start }

  grip = @grip else return controls.pick(@control, start, point, snap)
  if point == grip { return start }

  marker = controls.marker(@control, start)
  target = Point { x: marker.x + (point.x - grip.x), y: marker.y + (point.y - grip.y) }
  controls.pick(@control, start, target, snap)
}

// Swatches

// Takes a swatch's color, and leaves the opacity alone.
pub fn Picker.choose(edit self, color: Rgb) {
  claim @color() == color and remembers(old @current, @current)
  claim @current.opacity == old @current.opacity and @gesture is none

  @set_by_user(color.remembering(@current), gesture: none)
}

// Takes a swatch that has an opacity. A picker without opacity refuses one that isn't opaque, and
// returns false.
pub fn Picker.choose_rgba(edit self, color: Rgba) -> Bool {
  claim result == (@has_opacity or color.alpha == 255)
  claim if result { @rgba() == color and @gesture is none } else { identical(self, old self) }
  claim remembers(old @current, @current) and remembers_opacity(old @current, @current)

  if not @has_opacity and color.alpha != 255 { return false }

  @set_by_user(color.remembering(@current), gesture: none)
  true
}

// Follows a color that the app keeps elsewhere, and returns whether the picker now has it. Unlike
// `choose`, it never interrupts a drag or an edit, since it may be their late echo. A copy of the
// last color that the user gave brings back its hue, saturation and value.
pub fn Picker.follow(edit self, color: Rgb) -> Bool {
  claim result == (@color() == color) and @user_color == old @user_color
  claim @user_color?.rgb() == color or remembers(old @current, @current)
  claim @current.opacity == old @current.opacity
  claim if old @gesture is not none or color == (old self).color() {
    identical(self, old self)
  } else {
    result and @gesture is none
  }

  @follow_rgba(color.with_alpha(@rgba().alpha))
}

// The same, for a copy that has an opacity. One that differs only in that is a different color.
// One with the user's opacity byte brings back its fraction.
pub fn Picker.follow_rgba(edit self, color: Rgba) -> Bool {
  spec is_refused = old @gesture is not none or (not old @has_opacity and color.alpha != 255)

  claim result == (@rgba() == color) and @user_color == old @user_color
  claim @user_color?.rgb() == color.rgb() or remembers(old @current, @current)
  claim remembers_opacity(old @current, @current)
  claim if is_refused or color == (old self).rgba() {
    identical(self, old self)
  } else {
    result and @gesture is none
  }

  if color == @rgba() { return true }
  if @gesture is not none { return false }
  if not @has_opacity and color.alpha != 255 { return false }

  @current = color.remembering(@memory_for(color))
  true
}

// A copy works from the user's color where it has the same bytes, and from the current one
// elsewhere.
fn Picker.memory_for(self, color: Rgba) -> Hsva {
  given = @user_color else return @current
  shade = if given.rgb() == color.rgb() { given } else { @current }
  opacity = if given.rgba().alpha == color.alpha { given.opacity } else { @current.opacity }
  Hsva { ..shade, opacity }
}

// Keys

// Moves a channel by 1, by 10 or to an end. It stops at the ends, even for the hue.
pub fn Picker.press(edit self, channel: Channel, key: SliderKey) {
  spec before = (old self).reading(channel)
  spec is_heard = old @has_opacity or channel != :opacity

  claim if not is_heard { identical(self, old self) }
  claim if is_heard {
    @reading(channel) == match key {
      :increase => min(before + 1, channel.maximum)
      :decrease => max(before - 1, 0)
      :page_up => min(before + 10, channel.maximum)
      :page_down => max(before - 10, 0)
      :home => 0
      :end => channel.maximum
    }
  }

  // A step keeps the fraction that the reading rounds away, unless it's stopped by an end.
  claim if key is not :home | :end and 0 < @reading(channel) < channel.maximum {
    channels.level(@current, channel) - channels.level(old @current, channel)
      == (@reading(channel) - before) * channels.unit(channel)
  }

  // Home and End go all the way, and not just to where the reading rounds to an end.
  claim if is_heard and key == :home { channels.level(@current, channel) == 0 }
  claim if key == :end { channels.level(@current, channel) == colors.full }

  claim every other: Channel {
    if other != channel and other.is_rgb == channel.is_rgb {
      channels.level(@current, other) == channels.level(old @current, other)
    }
  }

  claim only_moves(channel, (old self).start_of_edit(:number(channel)), @current)

  if not @has_channel(channel) { return }

  level = channels.after_key(channels.level(@current, channel), channel, key)
  gesture = @gesture_for(:keys(channel))
  @set_by_user(channels.with_level(gesture.start, channel, level), gesture)
}

// Text

// Takes the whole text of a field, after each change to it. Some toolkits report the app's own
// updates as if they were typed, and may do so late. So text changes nothing if the field already
// shows it, or if another control is in use. Call `leave` before typing begins in another field.
pub fn Picker.type_text(edit self, field: Field, text: Str) {
  spec is_heard = (old self).listens_to(field)
  spec is_new = is_heard and text != (old self).text(field)
  spec before = (old self).start_of_edit(field)

  claim if is_heard {
    @text(field) == text and is_shown_by(field, text, @current, @has_opacity)
  }

  claim if not is_new { identical(self, old self) }
  claim if is_new and field is :hex { remembers(before, @current) }
  claim if field is :hex { remembers_opacity(old @current, @current) }
  claim if is_new and field is :number(channel) { only_moves(channel, before, @current) }
  claim if is_new and fields.status(field, text, @has_opacity) != :valid { @current == before }

  // A number is taken exactly, with no fraction that its reading would hide.
  claim if is_new
      and field is :number(channel)
      and fields.read_number(text, channel) is :number(number) {
    channels.level(@current, channel) * channel.maximum == number * colors.full
  }

  if field is :number(channel) and not @has_channel(channel) { return }
  if @gesture is some(gesture) and gesture.input.field() != field { return }
  if text == @text(field) { return }

  gesture = @gesture_for(:typing(Draft { field, text }))
  @set_by_user(typed_color(field, text, gesture.start, @has_opacity), gesture)
}

// Ends a field's edit, as Enter or a loss of focus should, so that it shows the color again. It
// doesn't end a drag, since a field loses the focus just after the press that begins one.
pub fn Picker.leave(edit self, field: Field) {
  spec was_typing = (old self).draft(field) is not none
  spec was_keying = (old @gesture)?.input is some(:keys(channel)) and field == :number(channel)

  claim @current == old @current
  claim @draft(field) is none and identical(@drag(), (old self).drag())
  claim if was_typing or was_keying { @gesture is none } else { identical(self, old self) }

  if @gesture?.input.field() == field { @gesture = none }
}

fn Picker.draft(self, field: Field) -> read Draft? {
  gesture = try @gesture
  if gesture.input is :typing(draft) and draft.field == field { draft } else { none }
}

// The color that the text stands for, or else the one from before the edit.
fn typed_color(field: Field, text: Str, start: Hsva, has_opacity: Bool) -> Hsva {
  match field {
    :hex => match fields.read_color(text, has_opacity) {
      :color(color) => color.remembering(start)
      :incomplete | :invalid => start
    }
    :number(channel) => match fields.read_number(text, channel) {
      :number(number) => channels.with_level(start, channel, number * channels.unit(channel))
      :incomplete | :invalid => start
    }
  }
}

// Keeping and undoing

// Undoes the drag or the edit that's under way, as Escape should. Returns false if there's none.
pub fn Picker.cancel(edit self) -> Bool {
  claim result == (old @gesture is not none)
  claim result or identical(self, old self)
  claim @current == if old @gesture is some(gesture) { gesture.undo } else { old @current }
  claim @gesture is none

  gesture = @gesture else return false
  @set_by_user(gesture.undo, gesture: none)
  true
}

// Makes the current color the previous one too.
pub fn Picker.accept(edit self) {
  claim @current == old @current and @accepted == @current and @gesture is none

  @gesture = none
  @accepted = @current
}

// Goes back to the previous color, with the hue, saturation and opacity that it had.
pub fn Picker.revert(edit self) {
  claim @current == @accepted and @gesture is none

  @set_by_user(@accepted, gesture: none)
}

// Terms for the claims

// The color before this field's edit, whether that's under way or about to begin.
spec fn Picker.start_of_edit(self, field: Field) -> Hsva {
  if @gesture is some(gesture) and gesture.input.field() == field {
    gesture.start
  } else {
    @current
  }
}

// What a gesture may have made of the color that it began with.
spec fn Gesture.allows(self, color: Hsva, has_opacity: Bool) -> Bool {
  match @input {
    :dragging(drag) => stays_with(drag.control, @start, color) and @undo == @start
    :keys(channel) => only_moves(channel, @start, color)
      and color == channels.with_level(@start, channel, channels.level(color, channel))
    :typing(draft) => is_shown_by(draft.field, draft.text, color, has_opacity)
      and draft.allows(@start, color, has_opacity)
      and color == typed_color(draft.field, draft.text, @start, has_opacity)
  }
}

// It began opaque, and isn't on the opacity's slider, keys or field.
spec fn Gesture.is_opaque(self) -> Bool {
  @start.opacity == colors.full and @undo.opacity == colors.full and match @input {
    :dragging(drag) => drag.control is not :slider(slider) or slider.channel != :opacity
    :keys(channel) => channel != :opacity
    :typing(draft) => draft.field != :number(:opacity)
  }
}

// The color is the one from before the edit, unless the text is valid, and then it has only moved
// as far as it had to. A color's text gives the opacity only as a byte, so one that has moved has
// no fraction. That's why more text with the same byte can't move it again.
spec fn Draft.allows(self, start: Hsva, color: Hsva, has_opacity: Bool) -> Bool {
  (fields.status(@field, @text, has_opacity) == :valid or color == start) and match @field {
    :hex => remembers(start, color)
      and remembers_opacity(start, color)
      and (color.opacity == start.opacity or is_whole_byte(color.opacity))
    :number(channel) => only_moves(channel, start, color)
  }
}

spec fn is_whole_byte(level: colors.Level) -> Bool { level * 255 % colors.full == 0 }

// The picker has this field, and no control is in use, unless it's this field or its channel's
// keys.
internal spec fn Picker.listens_to(self, field: Field) -> Bool {
  (@has_opacity or field != :number(:opacity))
    and (@gesture is none
      or @draft(field) is not none
      or (@gesture?.input is some(:keys(channel)) and field == :number(channel)))
}

// The channel whose key was the last thing in the gesture that's under way.
internal spec fn Picker.keyed(self) -> Channel? {
  if @gesture?.input is some(:keys(channel)) { channel } else { none }
}

// An edit of this field is under way.
internal spec fn Picker.is_editing(self, field: Field) -> Bool { @gesture?.input.field() == field }

// An edit of this field is under way, and works from the color of `first`.
internal spec fn Picker.is_editing_from(self, first: Picker, field: Field) -> Bool {
  @is_editing(field) and @gesture?.start == first.current
}

// Escape would go back to the color of `first`.
internal spec fn Picker.cancels_to(self, first: Picker) -> Bool { @gesture?.undo == first.current }

// The two pickers are the same, except that this pointer's drag may have reached another color.
internal spec fn Picker.is_in_drag_of(self, other: Picker, pointer: Int) -> Bool {
  identical(@gesture, other.gesture)
    and @accepted == other.accepted
    and @has_opacity == other.has_opacity
    and (@drag()?.pointer == pointer
      or (@current == other.current and @user_color == other.user_color))
}

// The picker has exactly the color of `other`, with the hue, saturation and fractions that it
// hides.
internal spec fn Picker.has_color_of(self, other: Picker) -> Bool { @current == other.current }

// The last color that the user gave is that of `other`.
internal spec fn Picker.was_given(self, other: Picker) -> Bool { @user_color == other.current }
