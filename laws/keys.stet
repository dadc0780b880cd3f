// Laws about slider keys. A run of them is an edit, so the laws in typing.stet cover it too.
part of proved

// An opacity key changes nothing else, and no other key changes the opacity, whatever was under
// way.
pub fn press_one_key(edit picker: Picker, channel: Channel, key: SliderKey) -> Bool {
  claim result

  first = copy picker
  picker.press(channel, key)
  keeps_opacity_apart(first, picker, channel == :opacity)
}

// A key is undone by its opposite, unless it reached the end of its slider.
pub fn step_and_return(edit picker: Picker, channel: Channel, key: SliderKey) -> ProofOnly<Bool> {
  claim result

  opposite: SliderKey = match key {
    :increase => :decrease
    :decrease => :increase
    :page_up => :page_down
    :page_down => :page_up
    :home | :end => return proof_only(true)
  }

  spec first = picker
  picker.press(channel, key)
  if not (0 < picker.reading(channel) < channel.maximum) { return proof_only(true) }
  picker.press(channel, opposite)

  // The channel is back at its level, and a run of keys has just one color for each level.
  prove picker.reading(channel) == first.reading(channel)
  prove if channel.is_rgb { picker.has_color_of(first) }
  proof_only(picker.has_color_of(first))
}

// Escape undoes all of the keys that steer the shade area, however they switch between its two
// channels.
pub fn steer_and_cancel(edit picker: Picker, keys: [(Channel, SliderKey)]) -> ProofOnly<Bool> {
  claim result

  picker.leave(:number(:saturation))
  picker.leave(:number(:value))
  first = copy picker
  if keys.is_empty() { return proof_only(true) }
  for at, (channel, key) in keys {
    invariant if at == 0 {
      identical(picker, first)
    } else {
      picker.keyed() is some(:saturation | :value) and picker.cancels_to(first)
    }

    if channel is not :saturation | :value { return proof_only(true) }
    picker.press(channel, key)
  }

  is_undone = picker.cancel()
  proof_only(is_undone and picker.has_color_of(first))
}

// A run of keys lasts until its channel's field is left or changed, or a press lands on a control.
pub fn press_and_be_distracted(
  edit picker: Picker,
  channel: Channel,
  key: SliderKey,
  events: [Event],
) -> ProofOnly<Bool> {
  proved require picker.has_opacity or channel != :opacity

  claim result

  picker.press(channel, key)
  spec pressed = picker
  if not distract_from(edit picker, :number(channel), events) { return proof_only(true) }
  proof_only(identical(picker, pressed))
}
