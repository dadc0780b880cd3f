// The law about the app's own copies of the color.
part of proved

// Once the app's copies have caught up with the color that the user gave, every reading and marker
// is where they left it, whichever copies came first.
pub fn act_and_be_echoed(
  edit picker: Picker,
  layout: Layout,
  action: Action,
  sequels: [Sequel],
) -> ProofOnly<Bool> {
  claim result

  if not act(edit picker, layout, action) { return proof_only(true) }
  left = copy picker
  for sequel in sequels {
    invariant picker.was_given(left)

    match sequel {
      :follow(color) => _ = picker.follow(color)
      :follow_rgba(color) => _ = picker.follow_rgba(color)
      :release(pointer) => picker.pointer_up(pointer)
      :leave(field) => picker.leave(field)
      :accept => picker.accept()
    }
  }

  proof_only(picker.rgba() != left.rgba() or picker.has_color_of(left))
}
