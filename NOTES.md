# Notes

## Rules that must always hold
1. Going through black or gray never loses my hue, and going through black never loses my
   saturation. Nor does rounding: a swatch, an echo or hexadecimal text from my own shade area keeps
   my hue. But the square's bottom edge sets the saturation.
2. A color that the picker takes from a swatch is reported with exactly those bytes, opacity
   included. Once I've finished with one control, so is a color or number that I type in any field.
3. Moving from one control to another never changes my color or its opacity.
4. A drag stays with the control where it began, and rests at that control's nearest edge. If it
   snaps, it does so from there.
5. The control that I'm using sets only its own channels, and no other control's rounding comes back
   to move it. So the opacity's slider, keys and field change nothing else, even through fully
   clear, and no other slider, key, number, ring or shade area changes my opacity.
6. My half-typed text is never rewritten while I type, and is never taken for a color. Three digits,
   or four in a picker with opacity, are a color and not half-typed text.
7. I can always get the previous color back, exactly as it was, opacity included. It's the one that
   the picker opened with or last accepted.
8. No text from another field ever moves, ends or rewrites the control that I'm using.
9. Once the app's echoes have caught up with my color, every reading and marker is where I left it.
   My color is the one that my last drag, key, typing, swatch, Escape, canceled pointer or return
   to the previous color gave.
10. A picker without opacity is always opaque.
11. A slider or ring that snaps sets its channel to exactly a step, with no hidden fraction. A marker
    that I hold doesn't snap while the pointer is just where it pressed.
12. A move without snapping gives the same color whatever was snapped earlier in that drag.
13. The color that my text gives doesn't depend on what I typed earlier in that edit. The exception
    is a number that the field already shows. That's ignored, even if its channel has a hidden
    fraction, and the same number is exact when I type it after other text.
14. Escape undoes my whole edit: all my typing in one field, together with that channel's keys.

## Other rules
Colors:
- During a drag or an edit, a gray has the hue from when that began, and not the hue of whatever was
  passed on the way.
- A very dark or pale color can show different readings depending on what came before, since many
  hues and saturations round to it. So a typed gray keeps a saturation that still rounds to it.
- The opacity keeps its fraction, and is reported as the nearest byte, with halves going up.
- A press on a marker, a key that's stopped by an end, or a swatch of the current color makes that
  color mine (rule 9). An ignored event doesn't, such as Escape with nothing to undo, or text that
  the field already shows. Only a copy brings my color back, and a swatch or text with its bytes
  doesn't.

The pointer:
- A pointer position that isn't finite is ignored.
- A drag keeps the shape and place that its control had at the press.
- The triangle's black corner keeps the saturation that the drag began with, fraction included, and
  so does all of the triangle that snaps to a value of 0. The ring's exact center keeps the hue that
  the drag began with, or snaps to the step nearest to it.
- A held marker keeps its offset from the pointer, and snaps from there.
- Snapping goes by where the pointer is, and not by the reading, so 44.999 snaps to 40. A point
  within a billionth of a step of a half counts as that half, since floats can't hold most halves.

Ending a drag or an edit:
- A swatch, `accept` or `revert` ends either one, and so does a key that isn't part of the edit. A
  key that's ignored, or a swatch that's refused, ends neither.
- A press ends an edit only if it hits a control. It ends a drag only if it's by the same finger,
  and then wherever it is, since that finger's release was lost.
- A saturation key straight after a value key, or the other way around, goes on with the same edit
  for Escape alone. The field in use is the latest key's, and its text works from the color before
  that channel took over. Typing between the two keys, or leaving the first one's channel, keeps
  them apart, and an ignored event doesn't.

Text:
- Five digits are incomplete, and so are seven in a picker with opacity.
- In CSS, `rgb(…)` and `rgba(…)` mean the same, in either case of letter. They hold three whole
  numbers to 255 and perhaps an opacity, as in `rgba(255, 136, 0, 0.3)` or `rgb(255 136 0 / 30%)`.
  The opacity is a decimal to 1 or a percentage to 100, and without it the color is opaque.
- A number in CSS may have leading zeros, and an opacity any number of places. A point needs a digit
  after it, and a slash needs no spaces. Tabs and line breaks count as spaces.
- Valid CSS counts as the six or eight digits that it stands for. Its opacity becomes the nearest
  byte, with halves going up, so a picker without opacity takes `0.999`.
- CSS is incomplete from its `r` until its closing bracket, if the name and the opening bracket are
  right so far. Anything else is invalid, including signs, exponents, numbers out of range, and a
  see-through color in a picker without opacity.

Drawing:
- A field that isn't being typed in shows a whole number, or the color's digits in lowercase.
- The ring's marker stays on the middle of its band, and a slider's on its center line.
- The hue's track is always vivid. Every other track shows the colors that it would pick.
