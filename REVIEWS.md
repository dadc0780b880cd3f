# Reviews

## 2027-01-08, at 581fe3f
No bug found.

### What was tried
All of it went through a separate program that added the package as README.md says.
- 240,000 moves, with and without snapping, on every kind of control at sizes from 0.01 to 10,000
  and at any angle, against plain geometry. Also pointers as far away as 1.7e308.
- 8,820 held markers on the square that snap, many on exact halves, and 5,000 on every kind of
  control that barely move.
- 40,000 points of the shade areas and sliders, where the painted color has to be the picked one.
- 200,000 pieces of CSS, many of them damaged, against a separate reader with exact fractions.
- Odd text (doubled `#`, Unicode spaces and digits, signs, exponents, 30-digit numbers), and pastes
  of up to 10 MB, which take under half a second.
- Editing and erasing a color a character at a time, late text, a lost release, and the demo.

### Gaps for the owner to decide
README.md or NOTES.md allows each of these, but they could hurt a user. The worst is first.
1. **Editing eight digits can lose the hue.** With two digits deleted, the other six count as a
   color typed in full. Open with opacity on #ff000080, delete `ff` (`#000080`), and type `00`
   (`#00000080`). The hue is now 240 and not 0, so End on the value gives blue. A black with hue 210
   and saturation 50 likewise gets 240 and 100 if two of its zeros are deleted and retyped. NOTES.md
   allows it by "the last color typed in full", though rule 1 says that black never loses the hue.
2. **Erasing the hexadecimal field drops the opacity.** Open on #6699cc80, backspace until the field
   is empty, and leave it. The color is now an opaque #6699cc, and Escape no longer undoes it.
   Erasing an opaque color in that way changes nothing.
3. **One late text shuts out the other fields.** After a drag's release, send the red field its old
   `102`. Red goes back to 102, and then `#ff0000` in the hexadecimal field is ignored and `follow`
   refuses other colors, until red's field is left or another control takes over. A lost release
   shuts them out too. `type_text` returns nothing to say that it ignored the text.
4. **A number that the field already shows does nothing.** Open on #6699ccfe, whose opacity reads
   100, and paste `100` over that. The color stays see-through. Nor does `0` over the value of
   #010101 give black.
5. **Escape undoes only the last channel's keys.** That matters where arrow keys steer a shade area.
   Open on #6699cc, and press Page Up on the saturation and Page Down on the value. Escape gives
   #528fcc, and a second one does nothing.
6. **The square's black doesn't keep the saturation.** Open on #6699cc, drag the marker off the
   bottom near the left edge, release, and press End on the value. The saturation is 5, and not 50.
   The marker does show that, but rule 1 has no such exception.

### What's called proved
A scratch copy with these two slips still proved all 155 claims, so README.md now calls both only
tested. The committed code has neither slip.
- `previous()` and `previous_rgba()` return the current color.
- A press on the opacity's track that doesn't snap sets it to 0. The law about going back to where
  a drag was pressed doesn't compare the opacity.

## 2027-01-08, at 6ad8dea
No bug found. This looked where the review above didn't.

### What was tried
- 8,000 sessions (567,000 events) that mix two fingers, snapping, keys, typing, swatches, `follow`,
  Escape, `accept` and `revert`, with and without opacity, and with many grays and near blacks.
  After each event, the colors, readings, hidden fractions, texts and statuses were compared with a
  separate model. It took the triangle's geometry and the choice among fitting shades on trust.
- The promise that older programs get the same answers: one caller was built with this version, with
  the one before snapping and with the one before opacity, and given over 200,000 events for each.
  A caller that passes `Picker.pointer_move` as a function still compiles too.
- 150,000 swatches close to the current color, whose readings stay within rounding of the usual
  formula.
- The package inside a web page, and a caller's `stet release` and `stet prove deps`.
- Echoes that come after a release, and text that's abandoned halfway.

### Gaps for the owner to decide
The six above are still open. README.md or NOTES.md allows these too. The worst is first.

7. **A late echo can lose the hue or saturation for good.** README.md says that it "shows until the
   next one does", but the next one brings back only the bytes. In each case here, the app echoes
   two of the drag's own colors through `follow`, in order, just after the release.
   - Open on #6699cc, choose #808080, and drag red to #ab8080 and back. The hue is 210. After the
     echoes #ab8080 and #808080 it's 0, so End on the saturation gives #800000. SPEC.md says that
     dragging through gray and back keeps the hue.
   - Open on #6699cc, and drag the square from #737980 to black at a saturation of 90. After the
     echoes #737980 and #000000, the saturation is 10.
   - Open on #6699cc, type a value of 2, and drag the ring from 0 to a snapped 105. After the echoes
     #050303 and #030503, the hue is 120, and the saturation has gone from 50 to 40.
8. **Two backspaces can make a color see-through.** Open with opacity on #6699ccff, backspace to
   `#6699`, and click in the square. Those four digits stand as #66669999, so the click gives a hue
   of 240 at 60 percent opacity, and Escape goes back only to #66669999. Leaving the field keeps
   that color too. A picker without opacity stays on #6699cc. The ticket for opacity asked for four
   digits, but rule 6 says that half-typed text is never taken for a color.
9. **A typed gray can keep a tint.** Open on #6699cc, set the saturation to 5, and type `#111111`.
   The saturation still reads 5, so End on the value gives #f2f9ff and not white. SPEC.md asks to
   remember the saturation, but a user who typed a gray may expect 0.
10. **Escape undoes only half of an edit in one field.** Open on #6699cc, type `10` in red's field,
    and press its Increase key. Escape gives a red of 10 and not 102, and a second one does nothing.
    Keys and then typing go the same way. This is gap 5 within a single channel.
