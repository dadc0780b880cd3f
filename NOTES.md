# Notes

## Open questions about the spec
- **Should late text that counted as typing shut out the other fields?** Here it does, as any typing
  does. But a field that never had the focus is never left, so what I then type elsewhere is
  ignored, though I've finished with my control (rule 2). README.md tells apps how to stay clear of
  it. For the picker to rule it out, apps would have to say which field has the focus.

## Rules that must always hold
1. Going through black or gray never loses my hue, and going through black never loses my saturation.
   Nor does rounding: a swatch, an echo or hexadecimal text from my own shade area keeps my hue.
2. A color that I choose is reported with exactly those channel values. Once I've finished with one
   control, so is a color or number that I type in any field.
3. Moving from one control to another never changes my color.
4. A drag stays with the control where it began, and rests at that control's nearest edge.
5. The control that I'm using sets only its own channels. No other control's rounding comes back to
   move it.
6. My half-typed text is never rewritten while I type, and is never taken for a color.
7. I can always get the previous color back, exactly as it was. It's the one that the picker opened
   with or last accepted.
8. No text from another field ever moves, ends or rewrites the control that I'm using.

## Other rules
- Text that's incomplete or invalid shows the last color that was typed with all six digits, or else
  the color from before the typing. Three digits are a color for as long as they stand.
- A number that's out of range is invalid, and isn't clamped. Signs and fractions are invalid too.
- A field that isn't being typed in shows the color as lowercase `#rrggbb`, or as a whole number.
- During a drag, some typing or a run of keys, a gray has the hue from when that began (or from the
  last six-digit color), and not the hue of whatever was passed on the way.
- A very dark or pale color can show different readings depending on what came before, since many
  hues and saturations round to it.
- A key moves by 1, and a page key by 10. The hue stops at 0 and 360, and only the ring wraps.
- The square's bottom edge is all black, but still sets the saturation. The triangle's black corner
  and the ring's exact center keep what the drag began with.
- The ring's marker stays on the middle of its band, and a slider's on its center line.
- The hue's track is always vivid. Every other track shows the colors that it would pick.
- A press goes to the nearest marker in reach, and otherwise to the first control listed under it.
  Of markers that are equally near, the first listed gets it.
- A drag keeps the shape and place that its control had at the press.
- A key, a swatch, `accept` or `revert` ends a drag. Text, a second finger or a field losing the
  focus doesn't. Another press by the same finger does, wherever it is, since its release was lost.
- Typing ends when its own field is left, and a run of keys when its own channel is. Another
  control's key, a press on a control, a swatch, `accept` or `revert` ends them too, but a press
  that hits no control doesn't.
- A pointer position that isn't finite is ignored.
