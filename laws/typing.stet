// Laws about typing, and about edits, which mix it with keys. Text is ignored while another control
// is in use, so most of these require that the picker listens to the field.
part of proved

// Text in the opacity's field changes nothing else, and no other channel's changes the opacity.
pub fn type_one_number(edit picker: Picker, channel: Channel, text: Str) -> Bool {
  claim result

  first = copy picker
  picker.type_text(:number(channel), text)

  // The opacity's field has no say in the other bytes, even in the middle of an edit.
  prove if channel == :opacity { picker.color() == first.color() }
  keeps_opacity_apart(first, picker, channel == :opacity)
}

// A color that's typed a character at a time is reported exactly. If it's a gray, it has the hue
// from before the typing, whatever its first three, four or six digits stood for.
pub fn type_slowly(edit picker: Picker, text: Str, color: Rgba) -> Bool {
  proved require picker.listens_to(:hex)

  spec digits = text.trim_prefix("#").bytes
  spec is_color = fields.spells(digits, color) and (old picker.has_opacity or digits.size is 3 | 6)

  claim if is_color { picker.rgba() == color }
  claim result

  picker.leave(:hex)
  first = copy picker
  for size in 0..text.size {
    invariant picker.listens_to(:hex) and picker.has_opacity == first.has_opacity
    invariant identical(picker, first) or picker.is_editing_from(first, :hex)

    picker.type_text(:hex, text.first_bytes(size))
  }

  // The last character completes a color, which `type_text` reports exactly.
  prove if is_color { fields.stands_for(text, color, picker.has_opacity) }
  picker.type_text(:hex, text)
  remembers_through_gray(first, picker)
}

// A typed color is reported exactly, and stays so whichever controls are visited next.
pub fn type_and_visit(edit picker: Picker, text: Str, color: Rgba, events: [Event]) {
  proved require picker.listens_to(:hex)

  claim if fields.stands_for(text, color, picker.has_opacity) { picker.rgba() == color }

  picker.type_text(:hex, text)
  for event in events {
    if event.is_visit(picker) { _ = play(edit picker, event) }
  }
}

// Half-typed text lasts until its own field is left or changed, or a press lands on a control.
pub fn type_and_be_distracted(
  edit picker: Picker,
  field: Field,
  text: Str,
  events: [Event],
) -> ProofOnly<Bool> {
  proved require picker.listens_to(field)

  claim result

  if text == picker.text(field) { return proof_only(true) }
  picker.type_text(field, text)
  spec typed = picker
  if not distract_from(edit picker, field, events) { return proof_only(true) }
  is_shown = picker.text(field) == text
  proof_only(is_shown and picker.has_color_of(typed))
}

// However typing and keys are mixed in one field, the color works from the one before the edit,
// and Escape undoes all of it. That holds even if the first key takes over from another control.
pub fn edit_and_cancel(edit picker: Picker, field: Field, events: [Event]) -> ProofOnly<Bool> {
  claim result

  // This ends any edit that the new one would go on with.
  picker.leave(field)
  if field == :number(:saturation) { picker.leave(:number(:value)) }
  if field == :number(:value) { picker.leave(:number(:saturation)) }

  first = copy picker
  var has_begun = false
  for event in events {
    invariant if has_begun {
      picker.is_editing_from(first, field) and picker.cancels_to(first)
    } else {
      identical(picker, first)
    }

    if event.edits(field) and play(edit picker, event) { has_begun = true }
  }

  is_rgb = field is not :number(channel) or channel.is_rgb
  remembers = not is_rgb or remembers_through_gray(first, picker)
  spec ignores_bad_text = picker.text_status(field) == :valid or picker.has_color_of(first)
  is_undone = not has_begun or picker.cancel()
  proof_only(remembers and ignores_bad_text and is_undone and picker.has_color_of(first))
}

// Whatever came earlier in an edit, text gives the color that it would have given at once. A number
// that the field already shows, at first or after a key, is left out, since it's ignored.
pub fn edit_and_type(
  edit picker: Picker,
  field: Field,
  earlier: [Event],
  text: Str,
) -> ProofOnly<Bool> {
  proved require picker.listens_to(field)

  claim result

  picker.leave(field)
  first = copy picker
  if field != :hex and text == first.text(field) { return proof_only(true) }

  var direct = copy picker
  direct.type_text(field, text)
  for event in earlier {
    invariant identical(picker, first) or picker.is_editing_from(first, field)

    if event.edits(field) { _ = play(edit picker, event) }
  }

  spec is_ignored = picker.keyed() is not none and text == picker.text(field)
  picker.type_text(field, text)
  proof_only(is_ignored or picker.has_color_of(direct))
}
