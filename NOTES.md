# Notes

## Open questions about the spec
- Should retyping the number that a field began with keep its fraction? On #6699ccfe, pasting `100`
  over the opacity's 100 does nothing, but `10` and then `100` makes it opaque, since a typed number
  is exact. For now, rule 13 counts the first as ignored, and not as text that gives a color.

## Rules that must always hold
1. Going through black or gray never loses my hue, and going through black never loses my
   saturation. Nor does rounding: a swatch, an echo or hexadecimal text from my own shade area keeps
   my hue. But the square's bottom edge sets the saturation.
2. A color that the picker takes from a swatch is reported with exactly those bytes, opacity
   included. Once I've finished with one control, so is a color or number that I type in any field.
3. Moving from one control to another never changes my color or its opacity.
4. A drag stays with the control where it began, and rests at that control's nearest edge. If it
   snaps, it does so from there.
5. The control that I'm using sets only its own channels. No other control's rounding comes back to
   move it.
6. My half-typed text is never rewritten while I type, and is never taken for a color. Three digits,
   or four in a picker with opacity, are a color and not half-typed text.
7. I can always get the previous color back, exactly as it was, opacity included. It's the one that
   the picker opened with or last accepted.
8. No text from another field ever moves, ends or rewrites the control that I'm using.
9. The opacity's slider, keys and field never change my red, green, blue, hue or saturation, even
   through fully clear. No other slider, key, number, ring or shade area changes my opacity.
10. A picker without opacity is always opaque.
11. A slider or ring that snaps sets its channel to exactly a step, with no hidden fraction. A marker
    that I hold doesn't snap while the pointer is just where it pressed.
12. A move without snapping gives the same color whatever was snapped earlier in that drag.
13. The color that my text gives doesn't depend on what I typed earlier in that edit.
14. Escape undoes my whole edit: all my typing in one field, together with that channel's keys.
15. Once the app's echoes have caught up with my color, every reading and marker is where I left it.
    My color is the one that my last drag, key, typing, swatch, Escape, canceled pointer or return
    to the previous color gave.

## Other rules
- Any text works from the color before the edit, for the remembered hue, saturation and fractions.
  Text that's incomplete or invalid gives that color.
- Late text that counts as typing shuts out the other fields, as any typing does.
- A number that the field already shows does nothing, even if its channel has a hidden fraction.
- A number that's out of range is invalid, and isn't clamped. Signs and fractions are invalid too.
- A field that isn't being typed in shows a whole number, or the color as lowercase `#rrggbb`.
  That's `#rrggbbaa` if the opacity's byte isn't 255.
- The opacity keeps its fraction, and is reported as the nearest byte, with halves going up. A
  swatch, a copy or a color's text with that same byte leaves the fraction alone. But a number in
  the opacity's own field is exact.
- Pasted CSS is opaque if its opacity rounds to 255, so a picker without opacity takes `0.999`.
- In pasted CSS, a number may have leading zeros and an opacity any number of places. A point needs
  a digit after it, and a slash needs no spaces. Tabs and line breaks count as spaces.
- A picker without opacity paints nothing for an opacity slider, and a press goes to whatever is
  under it. An opacity key, or a swatch that it refuses, doesn't end the control in use.
- During a drag or an edit, a gray has the hue from when that began, and not the hue of whatever was
  passed on the way.
- A very dark or pale color can show different readings depending on what came before, since many
  hues and saturations round to it. So a typed gray keeps a saturation that still rounds to it.
- A key moves by 1, and a page key by 10. The hue stops at 0 and 360, and only the ring wraps.
- The triangle's black corner and the ring's exact center keep what the drag began with. With
  snapping, that center gives the step nearest to the hue that the drag began with.
- All of the triangle that snaps to a value of 0 is its black corner, so the saturation there isn't
  snapped, and keeps its fraction (rule 1).
- Snapping goes by where the pointer is, and not by the reading, so 44.999 snaps to 40. A point
  within a billionth of a step of a half counts as that half, since floats can't hold most halves.
- The ring's marker stays on the middle of its band, and a slider's on its center line.
- The hue's track is always vivid. Every other track shows the colors that it would pick.
- A press goes to the nearest marker in reach, and otherwise to the first control listed under it.
  Of markers that are equally near, the first listed gets it.
- A drag keeps the shape and place that its control had at the press.
- A key, a swatch, `accept` or `revert` ends a drag. Text, a second finger or a field losing the
  focus doesn't. Another press by the same finger does, wherever it is, since its release was lost.
- An edit ends when its own field is left. Another control's key, a press on a control, a swatch,
  `accept` or `revert` ends it too, but a press that hits no control doesn't.
- For Escape alone, a saturation key straight after a value key, or the other way around, goes on
  with the same edit. Typing between the two, or leaving the first one's channel, keeps them apart,
  and an ignored event doesn't. Text works from the color before its own channel took over.
- A press on a marker, a key that's stopped by an end, or a swatch of the current color makes that
  color mine. Escape with nothing to undo, or text that the field already shows, is ignored and
  doesn't. Only a copy brings my color back, and a swatch or text with its bytes doesn't.
- A pointer position that isn't finite is ignored.
