// The events that the laws play. A law takes any list of them, and skips those that it isn't about.
part of proved

// A press or a move of the pointer, and whether it asks for snapping.
pub data Touch { point: Point, snap: Bool }

// Each is a call of the Picker's method of that name. An Int is a pointer's id.
pub type Event =
  | pointer_down(Layout, Touch, Int)
  | pointer_move(Touch, Int)
  | pointer_up(Int)
  | pointer_cancel(Int)
  | press(Channel, SliderKey)
  | type_text(Field, Text)
  | leave(Field)
  | choose(Rgb)
  | choose_rgba(Rgba)
  | follow(Rgb)
  | follow_rgba(Rgba)
  | cancel
  | accept
  | revert

// Returns whether the user has given the picker's color, by this event or by a drag under way.
fn play(edit picker: Picker, event: Event) -> Bool {
  was_dragging = picker.dragged() is not none
  match event {
    :pointer_down(layout, touch, pointer) =>
      return picker.pointer_down(layout, touch.point, pointer, touch.snap)
    :pointer_move(touch, pointer) => {
      picker.pointer_move(touch.point, pointer, touch.snap)
      return was_dragging
    }
    :pointer_cancel(pointer) => {
      picker.pointer_cancel(pointer)
      return was_dragging
    }
    :press(channel, key) => {
      picker.press(channel, key)
      return picker.has_opacity or channel != :opacity
    }
    :type_text(field, text) => {
      shown = picker.text(field)
      picker.type_text(field, text)
      return picker.text(field) != shown
    }
    :choose(color) => {
      picker.choose(color)
      return true
    }
    :choose_rgba(color) => return picker.choose_rgba(color)
    :cancel => return picker.cancel()
    :revert => {
      picker.revert()
      return true
    }
    :pointer_up(pointer) => picker.pointer_up(pointer)
    :leave(field) => picker.leave(field)
    :follow(color) => _ = picker.follow(color)
    :follow_rgba(color) => _ = picker.follow_rgba(color)
    :accept => picker.accept()
  }

  false
}

// The user can give a color by it.
fn Event.is_action(self) -> Bool {
  self is not :pointer_up(_) | :leave(_) | :follow(_) | :follow_rgba(_) | :accept
}

// It sends the picker its own text or color.
fn Event.repeats(self, picker: Picker) -> Bool {
  match self {
    :type_text(field, text) => text == picker.text(field)
    :follow(color) => color == picker.color()
    :follow_rgba(color) => color == picker.rgba()
    else => false
  }
}

// It happens as someone moves among the controls without using one.
fn Event.is_visit(self, picker: Picker) -> Bool {
  self is :leave(_) | :pointer_up(_) | :accept or @repeats(picker)
}

// It can reach the picker while someone is busy with one control, without their meaning it to.
fn Event.is_distraction(self) -> Bool {
  self is not :press(_, _) | :choose(_) | :choose_rgba(_) | :cancel | :accept | :revert
}

fn Event.is_by(self, finger: Int) -> Bool {
  match self {
    :pointer_down(_, _, pointer) | :pointer_move(_, pointer) => pointer == finger
    :pointer_up(pointer) | :pointer_cancel(pointer) => pointer == finger
    else => false
  }
}

// It's text for this field, or a key of its channel.
fn Event.edits(self, field: Field) -> Bool {
  match self {
    :type_text(target, _) => target == field
    :press(channel, _) => field == :number(channel)
    else => false
  }
}

// Moves the pointer along a path.
fn wander(edit picker: Picker, path: [Touch]) {
  claim picker.is_in_drag_of(old picker, 0)

  for move in path { picker.pointer_move(move.point, snap: move.snap) }
}

// Plays the distractions that should leave this field's edit alone. Returns false if a press landed
// on a control, which ends the edit.
fn distract_from(edit picker: Picker, field: Field, events: [Event]) -> Bool {
  proved require picker.is_editing(field)

  claim if result { identical(picker, old picker) }

  for event in events {
    if not event.is_distraction() or (event is :leave(left) and left == field) { continue }
    if event.edits(field) and not event.repeats(picker) { continue }
    if play(edit picker, event) and event is :pointer_down(_, _, _) { return false }
  }

  true
}
