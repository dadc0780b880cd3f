# Reviews

## 2027-01-08, at 581fe3f
No bug found.

### What was tried
All of it went through a separate program that added the package as README.md says.
- 240,000 moves, with and without snapping, on every kind of control at sizes from 0.01 to 10,000
  and at any angle, against plain geometry. Also pointers as far away as 1.7e308.
- 8,820 held markers on the square that snap, many on exact halves, and 5,000 on every kind of
  control that barely move.
- 40,000 points of the shade areas and sliders, where the painted color has to be the picked one.
- 200,000 pieces of CSS, many of them damaged, against a separate reader with exact fractions.
- Odd text (doubled `#`, Unicode spaces and digits, signs, exponents, 30-digit numbers), and pastes
  of up to 10 MB, which take under half a second.
- Editing and erasing a color a character at a time, late text, a lost release, and the demo.

### Gaps for the owner to decide
README.md or NOTES.md allows each of these, but they could hurt a user. The worst is first.
1. **Editing eight digits can lose the hue.** With two digits deleted, the other six count as a
   color typed in full. Open with opacity on #ff000080, delete `ff` (`#000080`), and type `00`
   (`#00000080`). The hue is now 240 and not 0, so End on the value gives blue. A black with hue 210
   and saturation 50 likewise gets 240 and 100 if two of its zeros are deleted and retyped. NOTES.md
   allows it by "the last color typed in full", though rule 1 says that black never loses the hue.
2. **Erasing the hexadecimal field drops the opacity.** Open on #6699cc80, backspace until the field
   is empty, and leave it. The color is now an opaque #6699cc, and Escape no longer undoes it.
   Erasing an opaque color in that way changes nothing.
3. **One late text shuts out the other fields.** After a drag's release, send the red field its old
   `102`. Red goes back to 102, and then `#ff0000` in the hexadecimal field is ignored and `follow`
   refuses other colors, until red's field is left or another control takes over. A lost release
   shuts them out too. `type_text` returns nothing to say that it ignored the text.
4. **A number that the field already shows does nothing.** Open on #6699ccfe, whose opacity reads
   100, and paste `100` over that. The color stays see-through. Nor does `0` over the value of
   #010101 give black.
5. **Escape undoes only the last channel's keys.** That matters where arrow keys steer a shade area.
   Open on #6699cc, and press Page Up on the saturation and Page Down on the value. Escape gives
   #528fcc, and a second one does nothing.
6. **The square's black doesn't keep the saturation.** Open on #6699cc, drag the marker off the
   bottom near the left edge, release, and press End on the value. The saturation is 5, and not 50.
   The marker does show that, but rule 1 has no such exception.

### What's called proved
A scratch copy with these two slips still proved all 155 claims, so README.md now calls both only
tested. The committed code has neither slip.
- `previous()` and `previous_rgba()` return the current color.
- A press on the opacity's track that doesn't snap sets it to 0. The law about going back to where
  a drag was pressed doesn't compare the opacity.
