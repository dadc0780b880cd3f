// The law about the app's own copies of the color.
part of proved

// Once the app's copies have caught up with the color that the user gave, every reading and marker
// is where they left it, whichever copies came first.
pub fn act_and_be_echoed(edit picker: Picker, action: Event, later: [Event]) -> ProofOnly<Bool> {
  claim result

  if not play(edit picker, action) { return proof_only(true) }
  left = copy picker
  for event in later {
    invariant picker.was_given(left)

    if not event.is_action() { _ = play(edit picker, event) }
  }

  proof_only(picker.rgba() != left.rgba() or picker.has_color_of(left))
}
