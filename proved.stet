// Laws about several calls in a row, in terms of what an app can see. Users can't import this.
// Those about typing begin with no other control in use, since the text is ignored otherwise.
import ./colorpicker { Channel, Field, Layout, Picker, Point, Rgb, Rgba, SliderKey, Square }
import ./controls { is_ordinary, rests_nearest }
import ./fields
import ./geometry { distance }

// A press or a move of the pointer, and whether it asks for snapping.
pub data Touch { point: Point, snap: Bool }

// However a drag wanders, it stays with its control, and is as it began once the pointer is back.
pub fn drag_and_return(edit picker: Picker, layout: Layout, start: Touch, path: [Touch]) -> Bool {
  claim result

  if not picker.pointer_down(layout, start.point, snap: start.snap) { return true }
  before = (picker.color(), picker.reading(:hue), picker.reading(:saturation))
  for move in path { picker.pointer_move(move.point, snap: move.snap) }

  picker.pointer_move(start.point, snap: start.snap)
  before == (picker.color(), picker.reading(:hue), picker.reading(:saturation))
}

// No drag that begins in the shade area turns the hue, even if it crosses the ring.
pub fn drag_in_shade(edit picker: Picker, layout: Layout, start: Touch, path: [Touch]) -> Bool {
  claim result

  hue = picker.reading(:hue)
  if not picker.pointer_down(layout, start.point, snap: start.snap) { return true }
  if picker.dragged() is not some(:square(_) | :triangle(_)) { return true }
  for move in path { picker.pointer_move(move.point, snap: move.snap) }

  picker.reading(:hue) == hue
}

// Wherever a drag on the square has been, a move that doesn't snap puts the marker at the square's
// nearest point. A marker that the press took hold of keeps its offset from the pointer.
pub fn drag_in_square(
  edit picker: Picker,
  layout: Layout,
  start: Touch,
  path: [Touch],
  end: Point,
) -> Square? {
  claim if result is some(square) and end.is_finite() {
    first = (old picker).marker(:square(square))
    last = picker.marker(:square(square))
    aim = Point { x: first.x + (end.x - start.point.x), y: first.y + (end.y - start.point.y) }
    if not (distance(first, start.point) <= layout.marker_radius) {
      not is_ordinary(square, end) or rests_nearest(square, end, last)
    } else if end == start.point {
      identical(last, first)
    } else {
      not is_ordinary(square, aim) or rests_nearest(square, aim, last)
    }
  }

  if not picker.pointer_down(layout, start.point, snap: start.snap) { return none }
  :square(square) = try picker.dragged() else return none
  for move in path { picker.pointer_move(move.point, snap: move.snap) }

  picker.pointer_move(end)
  square
}

// After a move that doesn't snap, the picker is just as if the drag had gone straight there, and
// had never snapped.
pub fn snap_and_stop(
  edit picker: Picker,
  layout: Layout,
  start: Touch,
  path: [Touch],
  end: Point,
) -> ProofOnly<Bool> {
  claim if end.is_finite() { result }

  var plain = copy picker
  _ = plain.pointer_down(layout, start.point)
  plain.pointer_move(end)

  _ = picker.pointer_down(layout, start.point, snap: start.snap)
  for move in path {
    invariant picker.is_in_drag_of(plain, 0)

    picker.pointer_move(move.point, snap: move.snap)
  }

  picker.pointer_move(end)
  proof_only(identical(picker, plain))
}

// A drag on the opacity changes nothing else, and no other drag changes the opacity.
pub fn drag_one_control(edit picker: Picker, layout: Layout, start: Touch, path: [Touch]) -> Bool {
  claim result

  before = look(picker)
  if not picker.pointer_down(layout, start.point, snap: start.snap) { return true }
  is_opacity = picker.dragged() is some(:slider(slider)) and slider.channel == :opacity
  for move in path { picker.pointer_move(move.point, snap: move.snap) }

  look(picker).keeps_apart(before, is_opacity)
}

// The same goes for a key, whatever was under way.
pub fn press_one_key(edit picker: Picker, channel: Channel, key: SliderKey) -> Bool {
  claim result

  before = look(picker)
  picker.press(channel, key)
  look(picker).keeps_apart(before, channel == :opacity)
}

// And for any text in a channel's field.
pub fn type_one_number(edit picker: Picker, channel: Channel, text: Str) -> Bool {
  claim result

  before = look(picker)
  picker.type_text(:number(channel), text)
  look(picker).keeps_apart(before, channel == :opacity)
}

// What happens as someone moves among the controls without using one.
pub type Visit = leave(Field) | echo(Field) | follow | follow_rgba | release(Int) | accept

// A typed color is reported exactly, and stays so whichever controls are visited next.
pub fn type_and_visit(edit picker: Picker, text: Str, color: Rgba, visits: [Visit]) {
  proved require picker.listens_to(:hex)

  claim if fields.stands_for(text, color, picker.has_opacity) { picker.rgba() == color }

  picker.type_text(:hex, text)
  for visit in visits {
    match visit {
      :leave(field) => picker.leave(field)
      :echo(field) => picker.type_text(field, picker.text(field))
      :follow => _ = picker.follow(picker.color())
      :follow_rgba => _ = picker.follow_rgba(picker.rgba())
      :release(pointer) => picker.pointer_up(pointer)
      :accept => picker.accept()
    }
  }
}

// What can reach the picker while someone is busy with one control, without their meaning it to.
pub type Distraction =
  | press(Touch, Int)
  | move(Touch, Int)
  | release(Int)
  | cancel_pointer(Int)
  | leave(Field)
  | echo(Field)
  | text(Field, Text)
  | follow(Rgb)
  | follow_rgba(Rgba)

// Returns whether it began a drag.
fn distract(edit picker: Picker, layout: Layout, distraction: Distraction) -> Bool {
  match distraction {
    :press(touch, pointer) => return picker.pointer_down(layout, touch.point, pointer, touch.snap)
    :move(touch, pointer) => picker.pointer_move(touch.point, pointer, touch.snap)
    :release(pointer) => picker.pointer_up(pointer)
    :cancel_pointer(pointer) => picker.pointer_cancel(pointer)
    :leave(field) => picker.leave(field)
    :echo(field) => picker.type_text(field, picker.text(field))
    :text(field, text) => picker.type_text(field, text)
    :follow(color) => _ = picker.follow(color)
    :follow_rgba(color) => _ = picker.follow_rgba(color)
  }

  false
}

// Half-typed text lasts until its own field is left or changed, or a press lands on a control.
pub fn type_and_be_distracted(
  edit picker: Picker,
  layout: Layout,
  field: Field,
  text: Str,
  distractions: [Distraction],
) -> Bool {
  proved require picker.listens_to(field)

  claim result

  if text == picker.text(field) { return true }
  picker.type_text(field, text)
  color = picker.rgba()
  spec typed = picker
  for distraction in distractions {
    invariant identical(picker, typed)

    if distraction is :leave(target) | :text(target, _) and target == field { return true }
    if distract(edit picker, layout, distraction) { return true }
  }

  picker.text(field) == text and picker.rgba() == color
}

// So does a run of keys.
pub fn press_and_be_distracted(
  edit picker: Picker,
  layout: Layout,
  channel: Channel,
  key: SliderKey,
  distractions: [Distraction],
) -> ProofOnly<Bool> {
  proved require picker.has_opacity or channel != :opacity

  claim result

  picker.press(channel, key)
  spec pressed = picker
  for distraction in distractions {
    if distraction is :leave(target) | :text(target, _) and target == :number(channel) {
      return proof_only(true)
    }

    if distract(edit picker, layout, distraction) { return proof_only(true) }
  }

  proof_only(identical(picker, pressed))
}

// Only its own finger moves or ends a drag.
pub fn drag_and_be_distracted(
  edit picker: Picker,
  layout: Layout,
  start: Touch,
  finger: Int,
  distractions: [Distraction],
) -> ProofOnly<Bool> {
  claim result

  if not picker.pointer_down(layout, start.point, finger, start.snap) { return proof_only(true) }
  spec pressed = picker
  for distraction in distractions {
    if distraction is :press(_, pointer)
          | :move(_, pointer)
          | :release(pointer)
          | :cancel_pointer(pointer)
        and pointer == finger {
      continue
    }

    _ = distract(edit picker, layout, distraction)
  }

  proof_only(identical(picker, pressed))
}

// The color, with the readings that it alone doesn't settle.
data Look { color: Rgba, hue: Int, saturation: Int, value: Int, opacity: Int }

fn look(picker: Picker) -> Look {
  Look {
    color: picker.rgba(),
    hue: picker.reading(:hue),
    saturation: picker.reading(:saturation),
    value: picker.reading(:value),
    opacity: picker.reading(:opacity),
  }
}

fn Look.keeps_apart(self, before: Look, is_opacity: Bool) -> Bool {
  if not is_opacity {
    return @color.alpha == before.color.alpha and @opacity == before.opacity
  }

  self == Look { ..before, color: before.color.rgb().with_alpha(@color.alpha), opacity: @opacity }
}

// A key is undone by its opposite, unless it reached the end of its slider.
pub fn step_and_return(edit picker: Picker, channel: Channel, key: SliderKey) -> Bool {
  claim result

  opposite: SliderKey = match key {
    :increase => :decrease
    :decrease => :increase
    :page_up => :page_down
    :page_down => :page_up
    :home | :end => return true
  }

  before = look(picker)
  picker.press(channel, key)
  if picker.reading(channel) == 0 or picker.reading(channel) == channel.maximum { return true }
  picker.press(channel, opposite)

  // The channel is back at its level, and a run of keys has just one color for each level.
  prove picker.reading(channel) == (old picker).reading(channel)
  prove if channel.is_rgb { picker.rgba() == before.color }
  prove if channel.is_rgb { look(picker) == before }
  look(picker) == before
}

// A gray has the hue that it had before, and black has the saturation too.
fn Look.remembers(self, before: Look) -> Bool {
  is_gray = @color.red == @color.green and @color.green == @color.blue
  is_black = is_gray and @color.red == 0
  (not is_gray or @hue == before.hue) and (not is_black or @saturation == before.saturation)
}

// Whichever colors a run of keys on red, green or blue passes, a gray has the hue that the run
// began with. On any channel, Escape undoes the whole run. Keys that are ignored begin none.
pub fn press_and_cancel(edit picker: Picker, channel: Channel, keys: [SliderKey]) -> Bool {
  proved require picker.has_opacity or channel != :opacity

  claim result

  if keys.is_empty() { return true }
  picker.leave(:number(channel))

  // Escape would undo the keys of the shade area's other channel too.
  if channel == :saturation { picker.leave(:number(:value)) }
  if channel == :value { picker.leave(:number(:saturation)) }
  first = copy picker
  for at, key in keys {
    invariant if at == 0 {
      identical(picker, first)
    } else {
      picker.is_editing_from(first, :number(channel)) and picker.cancels_to(first)
    }

    picker.press(channel, key)
  }

  if channel.is_rgb and not look(picker).remembers(look(first)) { return false }
  picker.cancel() and look(picker) == look(first)
}

// Escape undoes all of the keys that steer the shade area, however they switch between its two
// channels.
pub fn steer_and_cancel(edit picker: Picker, keys: [(Channel, SliderKey)]) -> ProofOnly<Bool> {
  claim result

  picker.leave(:number(:saturation))
  picker.leave(:number(:value))
  first = copy picker
  if keys.is_empty() { return proof_only(true) }
  for at, (channel, key) in keys {
    invariant if at == 0 {
      identical(picker, first)
    } else {
      picker.keyed() is some(:saturation | :value) and picker.cancels_to(first)
    }

    if channel is not :saturation | :value { return proof_only(true) }
    picker.press(channel, key)
  }

  is_undone = picker.cancel()
  proof_only(is_undone and picker.has_color_of(first))
}

// A color that's typed a character at a time is reported exactly. If it's a gray, it has the hue
// from before the typing, whatever its first three, four or six digits stood for.
pub fn type_slowly(edit picker: Picker, text: Str, color: Rgba) -> Bool {
  proved require picker.listens_to(:hex)

  spec digits = text.trim_prefix("#").bytes
  spec is_color = fields.spells(digits, color) and (old picker.has_opacity or digits.size is 3 | 6)

  claim if is_color { picker.rgba() == color }
  claim result

  picker.leave(:hex)
  first = copy picker
  for size in 0..text.size {
    invariant picker.listens_to(:hex) and picker.has_opacity == first.has_opacity
    invariant identical(picker, first) or picker.is_editing_from(first, :hex)

    picker.type_text(:hex, text.first_bytes(size))
  }

  // The last character completes a color, which `type_text` reports exactly.
  prove if is_color { fields.stands_for(text, color, picker.has_opacity) }
  picker.type_text(:hex, text)
  look(picker).remembers(look(first))
}

// One part of an edit. The hexadecimal field has no keys.
pub type Stroke = text(Text) | key(SliderKey)

// Returns false if there was nothing for the picker to take.
fn strike(edit picker: Picker, field: Field, stroke: Stroke) -> Bool {
  match stroke {
    :text(text) => {
      is_new = text != picker.text(field)
      picker.type_text(field, text)
      is_new
    }
    :key(key) => {
      :number(channel) = field else return false
      picker.press(channel, key)
      true
    }
  }
}

// However typing and keys are mixed in one field, the color works from the one before the edit.
// Escape undoes all of it.
pub fn edit_and_cancel(edit picker: Picker, field: Field, strokes: [Stroke]) -> Bool {
  proved require picker.listens_to(field)

  claim result

  picker.leave(field)
  first = copy picker
  var has_begun = false
  for stroke in strokes {
    invariant if has_begun {
      picker.is_editing_from(first, field) and picker.cancels_to(first)
    } else {
      identical(picker, first)
    }

    if strike(edit picker, field, stroke) { has_begun = true }
    if picker.text_status(field) != :valid and look(picker) != look(first) { return false }

    is_rgb = field is not :number(channel) or channel.is_rgb
    if is_rgb and not look(picker).remembers(look(first)) { return false }
  }

  not has_begun or (picker.cancel() and look(picker) == look(first))
}

// Whatever came earlier in an edit, text gives the color that it would have given at once. A number
// that the field already shows, at first or after a key, is left out, since it's ignored.
pub fn edit_and_type(
  edit picker: Picker,
  field: Field,
  earlier: [Stroke],
  text: Str,
) -> ProofOnly<Bool> {
  proved require picker.listens_to(field)

  claim result

  picker.leave(field)
  first = copy picker
  if field != :hex and text == first.text(field) { return proof_only(true) }

  var direct = copy picker
  direct.type_text(field, text)
  for stroke in earlier {
    invariant identical(picker, first) or picker.is_editing_from(first, field)

    _ = strike(edit picker, field, stroke)
  }

  spec is_ignored = picker.keyed() is not none and text == picker.text(field)
  picker.type_text(field, text)
  proof_only(is_ignored or picker.has_color_of(direct))
}

// Everything by which the user gives a color.
pub type Action =
  | press(Touch, Int)
  | move(Touch, Int)
  | cancel_pointer(Int)
  | key(Channel, SliderKey)
  | text(Field, Text)
  | choose(Rgb)
  | choose_rgba(Rgba)
  | cancel
  | revert

// Returns whether the color is now one that the user gave, by this action or by a drag under way.
fn act(edit picker: Picker, layout: Layout, action: Action) -> Bool {
  was_dragging = picker.dragged() is not none
  match action {
    :press(touch, pointer) => picker.pointer_down(layout, touch.point, pointer, touch.snap)
    :move(touch, pointer) => {
      picker.pointer_move(touch.point, pointer, touch.snap)
      was_dragging
    }
    :cancel_pointer(pointer) => {
      picker.pointer_cancel(pointer)
      was_dragging
    }
    :key(channel, key) => {
      picker.press(channel, key)
      picker.has_opacity or channel != :opacity
    }
    :text(field, text) => {
      shown = picker.text(field)
      picker.type_text(field, text)
      picker.text(field) != shown
    }
    :choose(color) => {
      picker.choose(color)
      true
    }
    :choose_rgba(color) => picker.choose_rgba(color)
    :cancel => picker.cancel()
    :revert => {
      picker.revert()
      true
    }
  }
}

// What can follow an action without being one.
pub type Sequel = follow(Rgb) | follow_rgba(Rgba) | release(Int) | leave(Field) | accept

// Once the app's copies have caught up with the color that the user gave, every reading and marker
// is where they left it, whichever copies came first.
pub fn act_and_be_echoed(
  edit picker: Picker,
  layout: Layout,
  action: Action,
  sequels: [Sequel],
) -> ProofOnly<Bool> {
  claim result

  if not act(edit picker, layout, action) { return proof_only(true) }
  left = copy picker
  for sequel in sequels {
    invariant picker.was_given(left)

    match sequel {
      :follow(color) => _ = picker.follow(color)
      :follow_rgba(color) => _ = picker.follow_rgba(color)
      :release(pointer) => picker.pointer_up(pointer)
      :leave(field) => picker.leave(field)
      :accept => picker.accept()
    }
  }

  proof_only(picker.rgba() != left.rgba() or picker.has_color_of(left))
}
