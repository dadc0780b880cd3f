# Notes

## Open questions about the spec
- **Which color is the "previous" one?** Here it's the color that the picker opened with, until the
  app accepts another, as in a dialog's old and new swatches. It doesn't follow each drag.
- **Is there an alpha channel?** The spec names none, so colors are opaque, and four or eight
  hexadecimal digits aren't a color.
- **Which channels have sliders?** Here they are red, green, blue, hue, saturation and value (HSV,
  not HSL), since the ring, square and triangle are all pictures of HSV.

## Rules that must always hold
1. Going through black or gray never loses my hue, and going through black never loses my saturation.
2. A color that I type or choose is reported with exactly those channel values.
3. Moving from one control to another never changes my color.
4. A drag stays with the control where it began, and rests at that control's nearest edge.
5. The control that I'm using sets only its own channels. No other control's rounding comes back to
   move it.
6. My half-typed text is never rewritten while I type, and is never taken for a color.
7. I can always get the previous color back, exactly as it was.
