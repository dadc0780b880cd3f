// Laws about drags.
part of proved

// However a drag wanders, it has the color that its press gave once the pointer is back.
pub fn drag_and_return(
  edit picker: Picker,
  layout: Layout,
  start: Touch,
  path: [Touch],
) -> ProofOnly<Bool> {
  claim result

  if not picker.pointer_down(layout, start.point, snap: start.snap) { return proof_only(true) }
  spec pressed = picker
  wander(edit picker, path)
  picker.pointer_move(start.point, snap: start.snap)
  proof_only(picker.has_color_of(pressed))
}

// No drag that begins in the shade area turns the hue, even if it crosses the ring.
pub fn drag_in_shade(edit picker: Picker, layout: Layout, start: Touch, path: [Touch]) -> Bool {
  claim result

  hue = picker.reading(:hue)
  if not picker.pointer_down(layout, start.point, snap: start.snap) { return true }
  if picker.dragged() is not some(:square(_) | :triangle(_)) { return true }
  wander(edit picker, path)
  picker.reading(:hue) == hue
}

// Wherever a drag on the square has been, a move that doesn't snap puts the marker at the square's
// nearest point. A marker that the press took hold of keeps its offset from the pointer.
pub fn drag_in_square(
  edit picker: Picker,
  layout: Layout,
  start: Touch,
  path: [Touch],
  end: Point,
) -> Square? {
  claim if result is some(square) and end.is_finite() {
    first = (old picker).marker(:square(square))
    last = picker.marker(:square(square))
    aim = Point { x: first.x + (end.x - start.point.x), y: first.y + (end.y - start.point.y) }
    if not (distance(first, start.point) <= layout.marker_radius) {
      not is_ordinary(square, end) or rests_nearest(square, end, last)
    } else if end == start.point {
      identical(last, first)
    } else {
      not is_ordinary(square, aim) or rests_nearest(square, aim, last)
    }
  }

  if not picker.pointer_down(layout, start.point, snap: start.snap) { return none }
  :square(square) = try picker.dragged() else return none
  wander(edit picker, path)
  picker.pointer_move(end)
  square
}

// After a move that doesn't snap, the picker is just as if the drag had gone straight there, and
// had never snapped.
pub fn snap_and_stop(
  edit picker: Picker,
  layout: Layout,
  start: Touch,
  path: [Touch],
  end: Point,
) -> ProofOnly<Bool> {
  claim if end.is_finite() { result }

  var plain = copy picker
  _ = plain.pointer_down(layout, start.point)
  plain.pointer_move(end)

  _ = picker.pointer_down(layout, start.point, snap: start.snap)
  wander(edit picker, path)
  picker.pointer_move(end)
  proof_only(identical(picker, plain))
}

// A drag on the opacity changes nothing else, and no other drag changes the opacity.
pub fn drag_one_control(edit picker: Picker, layout: Layout, start: Touch, path: [Touch]) -> Bool {
  claim result

  first = copy picker
  if not picker.pointer_down(layout, start.point, snap: start.snap) { return true }
  is_opacity = picker.dragged() is some(:slider(slider)) and slider.channel == :opacity
  wander(edit picker, path)
  keeps_opacity_apart(first, picker, is_opacity)
}

// Only its own finger moves or ends a drag.
pub fn drag_and_be_distracted(
  edit picker: Picker,
  layout: Layout,
  start: Touch,
  finger: Int,
  events: [Event],
) -> ProofOnly<Bool> {
  claim result

  if not picker.pointer_down(layout, start.point, finger, start.snap) { return proof_only(true) }
  spec pressed = picker
  for event in events {
    if event.is_distraction() and not event.is_by(finger) { _ = play(edit picker, event) }
  }

  proof_only(identical(picker, pressed))
}
