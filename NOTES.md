# Notes

## Open questions about the spec
- **Which color is the "previous" one?** Here it's the color that the picker opened with, until the
  app accepts another, as in a dialog's old and new swatches. It doesn't follow each drag.
- **Is there an alpha channel?** The spec names none, so colors are opaque, and four or eight
  hexadecimal digits aren't a color.
- **Which channels have sliders?** Here they are red, green, blue, hue, saturation and value (HSV,
  not HSL), since the ring, square and triangle are all pictures of HSV.
- **Should `follow` tell a late echo from a change of the app's own?** Here it can't, since it only
  gets a color. It refuses both during a drag, typing or a run of keys, and the last two go on until
  `leave`. Afterward it takes both, so an echo that comes that late shows until the next one does.
  To tell them apart, the app would have to send a serial number back with each color.
- **Should text be ignored during a drag?** Here typing takes over from it. So if a toolkit reports
  the app's own update to a field late, that ends the drag. Ignoring it would drop real typing too.
- **Should typing the number that a field showed change the color?** Here a typed number is exact, so
  retyping the 89 of a value of 89.4 can move a byte. But replacing the text with itself in one
  event looks like an echo, so typing 0 over the value of #010101, which shows 0, doesn't give black.
- **Should a new finger take over a drag whose release was lost?** Here it's taken for a second
  finger, so the app has to report every release or cancellation, or touch is shut out until
  something else ends the drag.

## Rules that must always hold
1. Going through black or gray never loses my hue, and going through black never loses my saturation.
   Nor does rounding: a swatch, an echo or hexadecimal text from my own shade area keeps my hue.
2. A color that I type or choose is reported with exactly those channel values.
3. Moving from one control to another never changes my color.
4. A drag stays with the control where it began, and rests at that control's nearest edge.
5. The control that I'm using sets only its own channels. No other control's rounding comes back to
   move it.
6. My half-typed text is never rewritten while I type, and is never taken for a color.
7. I can always get the previous color back, exactly as it was.

## Other rules
- Text that's incomplete or invalid shows the last color that was typed with all six digits, or else
  the color from before the typing. Three digits are a color for as long as they stand.
- A number that's out of range is invalid, and isn't clamped. Signs and fractions are invalid too.
- A field that isn't being typed in shows the color as lowercase `#rrggbb`, or as a whole number.
- During a drag, some typing or a run of keys, a gray has the hue from when that began (or from the
  last six-digit color), and not the hue of whatever was passed on the way.
- A very dark or pale color can show different readings depending on what came before, since many
  hues and saturations round to it.
- A key moves by 1, and a page key by 10. The hue stops at 0 and 360, and only the ring wraps.
- The square's bottom edge is all black, but still sets the saturation. The triangle's black corner
  and the ring's exact center keep what the drag began with.
- The ring's marker stays on the middle of its band, and a slider's on its center line.
- The hue's track is always vivid. Every other track shows the colors that it would pick.
- A press goes to the nearest marker in reach, and otherwise to the first control listed under it.
  Of markers that are equally near, the first listed gets it.
- A drag keeps the shape and place that its control had at the press.
- A key, typing, a swatch, `accept` or `revert` ends a drag. A second finger or a field losing the
  focus doesn't. Another press by the same finger does, wherever it is, since its release was lost.
- Typing ends when its own field is left, and a run of keys when its own channel is. Using another
  control ends them too, but a press that hits no control doesn't.
- A pointer position that isn't finite is ignored.
