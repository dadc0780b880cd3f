// The events that the laws play.
part of proved

// A press or a move of the pointer, and whether it asks for snapping.
pub data Touch { point: Point, snap: Bool }

// What happens as someone moves among the controls without using one.
pub type Visit = leave(Field) | echo(Field) | follow | follow_rgba | release(Int) | accept

// What can reach the picker while someone is busy with one control, without their meaning it to.
pub type Distraction =
  | press(Touch, Int)
  | move(Touch, Int)
  | release(Int)
  | cancel_pointer(Int)
  | leave(Field)
  | echo(Field)
  | text(Field, Text)
  | follow(Rgb)
  | follow_rgba(Rgba)

// Returns whether it began a drag.
fn distract(edit picker: Picker, layout: Layout, distraction: Distraction) -> Bool {
  match distraction {
    :press(touch, pointer) => return picker.pointer_down(layout, touch.point, pointer, touch.snap)
    :move(touch, pointer) => picker.pointer_move(touch.point, pointer, touch.snap)
    :release(pointer) => picker.pointer_up(pointer)
    :cancel_pointer(pointer) => picker.pointer_cancel(pointer)
    :leave(field) => picker.leave(field)
    :echo(field) => picker.type_text(field, picker.text(field))
    :text(field, text) => picker.type_text(field, text)
    :follow(color) => _ = picker.follow(color)
    :follow_rgba(color) => _ = picker.follow_rgba(color)
  }

  false
}

// One part of an edit. The hexadecimal field has no keys.
pub type Stroke = text(Text) | key(SliderKey)

// Returns false if there was nothing for the picker to take.
fn strike(edit picker: Picker, field: Field, stroke: Stroke) -> Bool {
  match stroke {
    :text(text) => {
      is_new = text != picker.text(field)
      picker.type_text(field, text)
      is_new
    }
    :key(key) => {
      :number(channel) = field else return false
      picker.press(channel, key)
      true
    }
  }
}

// Everything by which the user gives a color.
pub type Action =
  | press(Touch, Int)
  | move(Touch, Int)
  | cancel_pointer(Int)
  | key(Channel, SliderKey)
  | text(Field, Text)
  | choose(Rgb)
  | choose_rgba(Rgba)
  | cancel
  | revert

// Returns whether the color is now one that the user gave, by this action or by a drag under way.
fn act(edit picker: Picker, layout: Layout, action: Action) -> Bool {
  was_dragging = picker.dragged() is not none
  match action {
    :press(touch, pointer) => picker.pointer_down(layout, touch.point, pointer, touch.snap)
    :move(touch, pointer) => {
      picker.pointer_move(touch.point, pointer, touch.snap)
      was_dragging
    }
    :cancel_pointer(pointer) => {
      picker.pointer_cancel(pointer)
      was_dragging
    }
    :key(channel, key) => {
      picker.press(channel, key)
      picker.has_opacity or channel != :opacity
    }
    :text(field, text) => {
      shown = picker.text(field)
      picker.type_text(field, text)
      picker.text(field) != shown
    }
    :choose(color) => {
      picker.choose(color)
      true
    }
    :choose_rgba(color) => picker.choose_rgba(color)
    :cancel => picker.cancel()
    :revert => {
      picker.revert()
      true
    }
  }
}

// What can follow an action without being one.
pub type Sequel = follow(Rgb) | follow_rgba(Rgba) | release(Int) | leave(Field) | accept
