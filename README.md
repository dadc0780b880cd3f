# colorpicker
Keeps a color picker's hue ring, shade area, sliders and text fields in agreement. You pass it
events and draw what it reports. It remembers the hue and saturation through gray, black and
rounding, and reports a typed color exactly, with an opacity if you want one. It draws nothing
itself, and uses no ports.

Add it with `stet add PATH_TO_THIS_FOLDER ui/colorpicker`, and then:

```stet
import ui/colorpicker { Control, Layout, Picker, Point, Rgb, Ring, Triangle }

fn main() {
  center = Point { x: 100, y: 100 }
  ring: Control = :ring(Ring { center, inner_radius: 80, outer_radius: 100 })
  shades: Control = :triangle(Triangle { center, radius: 76 })
  layout = Layout { controls: [ring, shades], marker_radius: 6 }

  var picker = Picker(Rgb { red: 102, green: 153, blue: 204 })
  picker.type_text(:hex, "#000")
  picker.leave(:hex)
  Console.print("{picker.text(:hex)} has hue {picker.reading(:hue)}")  // #000000 has hue 210

  _ = picker.pointer_down(layout, Point { x: 190, y: 100 })  // On the ring,
  picker.pointer_move(Point { x: 100, y: 500 })  // and then far below it.
  picker.pointer_up()
  Console.print("the ring's marker is at y = {picker.marker(ring).y}")  // 190

  picker.press(:value, :end)
  Console.print(colorpicker.hex(picker.color()))  // #80ffff
}
```

demo/main.stet plays a longer session, and draws every kind of control in the terminal, with the
opacity over a checkerboard. Build it with `stet build demo/main.stet -o tmp/demo`.

## Laying it out
A `Layout` lists any controls that you like, in your own units, with y growing downward. A press
within `marker_radius` of a marker takes hold of it without changing the color.

| Control | What it sets |
|-|-|
| `:ring(Ring { center, inner_radius, outer_radius })` | The hue, clockwise from red at the top |
| `:triangle(Triangle { center, radius })` | Saturation and value. It turns with the hue, unless `turns_with_hue: false` |
| `:square(Square { top_left, width, height })` | Saturation to the right, and value upward |
| `:slider(Slider { channel, from, to, thickness })` | One channel, along a line in any direction |

The channels are `:red`, `:green` and `:blue` (to 255), `:hue` (to 360), and `:saturation`,
`:value` and `:opacity` (to 100). A field is `:hex` or `:number(channel)`. Building a control with
no length, or at a place that isn't finite, panics, so leave a hidden one out of the layout.

## Events
| Call | When |
|-|-|
| `pointer_down(layout, point)`, `pointer_move(point)`, `pointer_up()` | On pointer events. The first returns whether a drag began, so that you can capture the pointer. For touch, pass the finger's id after any point. A press or a move also takes `snap: true` (see "Snapping") |
| `pointer_cancel()` | When the system cancels a pointer, with the finger's id for touch. It undoes that pointer's drag, and nothing else |
| `press(channel, key)` | On a slider key: `:increase`, `:decrease`, `:page_up`, `:page_down`, `:home` or `:end`. The channel needs no slider, so this also gives keys to a ring or a shade area |
| `type_text(field, text)` | When the user changes a field's text. It's ignored while another control is in use (see "Late text"). Hexadecimal has three or six digits, and the `#` is optional. That field also takes an opacity and CSS (see below) |
| `leave(field)` | On Enter, or when a field, or whatever takes that channel's keys, loses the focus. An edit lasts until then, so call it before typing begins in another field |
| `choose(color)` | On a swatch |
| `follow(color)` | When your app's own copy of the color changes. During a drag or an edit, it refuses a different color and returns false, so use `choose` for one that has to win. See "Late echoes" |
| `cancel()` | On Escape. It undoes the drag or the edit that's under way (see "Edits") |
| `accept()`, `revert()` | To make the current color the previous one, or to go back to the previous one |

## Edits
An edit is all the typing in one field, together with that channel's keys, in any order. Escape
undoes the whole of it.
- Any text works from the color before the edit, for the remembered hue, saturation and fractions.
  Text that's incomplete or invalid gives that color, even if a whole color was typed on the way.
- A key steps from where its channel is now, and replaces the field's text. A gray that it reaches
  has the hue from before the edit.
- Arrow keys can steer a shade area. For Escape alone, a saturation key straight after a value key,
  or the other way around, goes on with the same edit, unless you call `leave` for the first one's
  channel. The field in use is still the latest key's, so leave both when the area loses the focus.

## Snapping
Pass `snap: true` with a press or a move to land on round numbers, as when Shift is held. Each event
goes by its own request. So when Shift goes down or up during a drag, move to the same point again.

```stet
track = Slider {
  channel: :hue,
  from: Point { x: 0, y: 0 },
  to: Point { x: 360, y: 0 },
  thickness: 10,
}

layout = Layout { controls: [:slider(track)], marker_radius: 6 }

var picker = Picker(Rgb { red: 102, green: 153, blue: 204 })
_ = picker.pointer_down(layout, Point { x: 94, y: 0 }, snap: true)
Console.print("{picker.reading(:hue)}")  // 90
picker.pointer_move(Point { x: 94, y: 0 }, snap: false)
Console.print("{picker.reading(:hue)}")  // 94
```

| Channel | Its steps, from 0 |
|-|-|
| Hue | 15 degrees. On the ring, 360 is 0, and a slider still ends at 360 |
| Saturation, value and opacity | 10 percent. The square and the triangle round their two separately |
| Red, green and blue | 17, which gives `00`, `11` and so on to `ff` |

Each channel that the drag sets goes to the nearest step, with halves going up, and the others keep
their fractions. Where the triangle snaps to black, it sets no saturation. A marker that's taken
hold of keeps its color while the pointer is just where it pressed. Elsewhere it keeps its offset
from the pointer, and snaps from there. Keys, fields, swatches and painting don't snap.

## Opacity
A picker has opacity if you open it with `Picker.with_opacity`, and `picker.has_opacity` tells. Its
colors are `Rgba`, whose `alpha` is 255 for opaque. `color.rgb()` and `color.with_alpha(byte)`
convert.

```stet
var picker = Picker.with_opacity(Rgba { red: 102, green: 153, blue: 204, alpha: 255 })
picker.type_text(:hex, "rgba(255, 136, 0, 0.3)")
picker.leave(:hex)
picker.press(:opacity, :page_up)
Console.print(colorpicker.hex_rgba(picker.rgba()))  // #ff880067
```

`:opacity` has a slider, keys and a field, as `:saturation` does. Escape, a canceled pointer and
`revert` restore it exactly. Each call that takes or gives an `Rgb` leaves the opacity out, and has
a counterpart:

| Without the opacity | With it |
|-|-|
| `color()`, `previous()` | `rgba()`, `previous_rgba()` |
| `choose(color)` and `follow(color)`, which leave it alone | `choose_rgba(color)` and `follow_rgba(color)`, which return whether the picker now has that color |
| `gradient(channel)`, `color_at(control, point)` | `gradient_rgba(channel)`, `rgba_at(control, point)`. The opacity's track runs from clear to opaque, so paint it over a checkerboard. All else is opaque |
| `colorpicker.hex(color)` | `colorpicker.hex_rgba(color)`, which writes `#rrggbb` for an opaque color and otherwise `#rrggbbaa`, as the field does |

As in CSS, four or eight digits give an opacity, and three or six mean opaque. Five or seven are
incomplete.

A picker that's opened with `Picker(color)` is always opaque. It ignores an opacity slider, key or
field, and has no stops or pixels for that track. It refuses a swatch or a copy that isn't opaque,
and four or eight digits aren't a color to it.

### Programs from before opacity
They compile and get the same answers, except that the hexadecimal field now takes CSS, and unless
they go through every kind of channel, field or control:
- A `match` or a table that names every channel needs a case for `:opacity`. So does one that names
  every `:number(channel)` of a field, or every slider's channel.
- `Channel.all` now ends with `:opacity`, so the sliders or fields that are made from it have a
  seventh. Open the picker with opacity, or use
  `Channel.all.filter(channel => channel != :opacity)`.
- A channel that isn't `is_rgb` may now be the opacity, and so may one that reaches an `else`.

## Pasted CSS
The hexadecimal field takes `rgb(…)` and `rgba(…)`, which mean the same, in either case of letter.
They hold three whole numbers to 255 and perhaps an opacity, as in `rgba(255, 136, 0, 0.3)` or
`rgb(255 136 0 / 30%)`. The opacity is a decimal to 1 or a percentage to 100, and becomes the
nearest byte. Without it, the color is opaque. Valid text counts as the six or eight digits that it
stands for, and the field shows those once it's left.

The text is incomplete from its `r` until its closing bracket, if the name and the opening bracket
are right so far. Anything else is invalid, including signs, exponents, numbers out of range, and a
see-through color in a picker without opacity.

## Late text
Some toolkits report your own update to a field a moment late, as if it were typed. So during a
drag or an edit, text for any other field is ignored, and isn't kept for later. A drag has no field,
and ignores all text. Keys have their channel's field, where typing goes on with the same edit.

Older text can't be told from typing if it comes after the control is finished with, or to the field
that's in use. It then counts as typing: it sets the color back, and until that field is left or
another control takes over, the other fields are ignored and `follow` refuses other colors. To stay
clear of that:
- Call `type_text` only for the user's own edits, if your toolkit has an event for just those.
- Otherwise, call it only for the field that has the focus. Write `text(field)` to a field only when
  it shows something else, remember each text that you write, and drop the report of it.
- When a field gains the focus, call `leave` for each of the others, in case one took late text.

## Late echoes
`follow` can't tell a late echo from your app's own change. It refuses both while a control is in
use and takes both afterward, so an echo that comes that late shows until the next one does.

The picker remembers the user's color, which is the one that their last drag, key, typing, swatch,
Escape, canceled pointer or `revert` gave. Until the first of those there's none. Copies, `accept`,
`leave` and ignored events don't replace it. Either an echo or your app's own change brings it back,
whichever copies came between:
- A copy with its red, green and blue brings back its hue, saturation and value exactly.
- A copy with its opacity byte brings back the opacity's fraction.

In all else, a copy that's taken works as a swatch does.

## Other limits
- A typed number is exact, so retyping the 89 of a value of 89.4 can move a byte. But text that a
  field already shows changes nothing, so typing 0 over the value of #010101, which shows 0, doesn't
  give black.
- Report every release or cancellation of a pointer. A new finger doesn't take over a drag, so a
  lost release shuts out the other fingers and all typing until something else ends that drag.
- There's no HSL, and no CSS but hexadecimal, `rgb(…)` and `rgba(…)`.

## What to draw
| Call | Returns |
|-|-|
| `color()`, `previous()` | The current color, and the one that it opened with or last accepted. `colorpicker.hex(color)` writes one for CSS |
| `marker(control)` | The center of its marker |
| `gradient(channel)` | The stops of that slider's track. The hue's are also the ring's, as a conic gradient |
| `pure_hue()`, `corners(triangle)` | The shade area's one colored corner, and where a triangle's corners are. Paint a square from white across to that color, under a gradient from clear down to black |
| `color_at(control, point)` | A control's color at a point, or none if it isn't there, for painting by pixels |
| `text(field)`, `text_status(field)` | What the field should show, and whether that's `:valid`, `:incomplete` or `:invalid` |
| `reading(channel)`, `dragged()` | A channel as a whole number, and the control that's being dragged |

## What's proved
Colors and text:
- Each of the 16,777,216 colors is reported exactly when it's opened with, chosen or typed, with any
  opacity if the picker has one. So is a number that's typed in the field of a channel that it has,
  though one that the field already shows keeps its hidden fraction. Typing counts only when no
  other control is in use. Dropping the spaces around the digits is only tested.
- The color that's read from pasted CSS is reported exactly too. Its opacity, however many places it
  has, becomes the nearest byte, with halves going up. Finding the numbers in that text is only
  tested.
- During a drag, typing or a run of keys, no text that's sent to another field changes anything.
- A gray or black that's reached by a swatch, by typing or by a red, green or blue slider has the
  hue from before, and black has the saturation too. So does the triangle's black corner. The
  square's bottom edge keeps only the hue, since it still sets the saturation.
- Any color from a swatch, `follow`, hexadecimal text or a red, green or blue control keeps the hue
  from before, if some shade of that hue rounds to it. It keeps the saturation too, if one of those
  shades has it. But a copy of the user's color has that color's hue and saturation.
- Once the app's copies have caught up with the user's color, its hue, saturation, value and opacity
  are exactly as the user left them, whichever copies came between.
- A field that's being typed in shows just what was typed. If that text is valid, it's the current
  color or reading. If it isn't, the picker has the color from before.
- Text gives the same color, hue, saturation and fractions whatever typing or keys came earlier in
  that edit. The exception is a number that the field already shows, at first or after a key, which
  is ignored then, and exact if it's typed again.
- Half-typed text and a run of keys last through pointer moves, presses that hit no control,
  canceled pointers, `follow`, and leaving another field or sending it text.
- Leaving a field, releasing the pointer, pressing on a marker, or sending the picker its own color
  or text never changes the color.
- Only `accept` changes the previous color, and `revert` restores it with its hue, saturation and
  opacity. That `previous()` and `previous_rgba()` report it is only tested.
- `cancel` undoes the whole of a drag or an edit, however its typing and keys were mixed. It
  undoes all of a run of saturation and value keys too. Such a run with typing in it is only tested.

In these rules, "before" means before the whole drag or edit, so a gray that's typed a character at
a time keeps the hue. Where keys switch between the saturation and the value, it means before the
latest switch.

Opacity:
- Its slider, keys and field change nothing else. No other slider, key, number, ring or shade area
  changes it, and nor does a swatch or a copy that has none.
- A swatch, a copy or a color's text with the byte that it already has doesn't move it at all.
  Text with the byte from before brings back the fraction from before.
- A picker without opacity is always opaque. An opacity key or field, and a swatch or a copy that
  isn't opaque, change nothing in it, and it takes a press as if there were no opacity slider.

Drags, with or without snapping, and keys:
- The shade area never changes the hue, and the ring changes only the hue. A slider for red, green
  or blue leaves the other two exactly as they were, and so does one for hue, saturation or value.
- Moving the pointer never hands a drag to another control. Other fingers, even canceled ones, can't
  affect the drag. Nor can `follow`, `leave` or any field's text.
- Going back to where a drag was pressed, with the same `snap`, gives the color that the press gave.
  That the opacity's slider gives the same opacity again is only tested.
- A press goes to the nearest marker within `marker_radius`, or else to the first control listed
  under it. Where the markers are, the distance to them, and which points are on a ring, a triangle
  or a slider are only tested.
- The square takes presses up to its edges and no further, to within a millionth of a unit. A move
  on it that doesn't snap puts the marker at its nearest point, to within 1 in 50,000 of each side,
  and a marker that's held keeps its offset from the pointer. All that is proved for sides from
  0.001 to a million, a top left corner within a million of the origin, and a pointer within a
  billion.
- A press or a move that snaps puts each channel that its control sets exactly on a step, with no
  hidden fraction, and the ring never gives 360. The exception is a held marker with the pointer
  just where it pressed, whose color is as it was. Which step a point gives is only tested.
- A move that doesn't snap gives the same color whatever was snapped earlier in its drag.
- On a channel that the picker has, a key moves the reading by 1, a page key by 10, and Home or End
  all the way. They stop at the ends. Short of an end, the opposite key undoes a move of 1 or 10,
  and gives the same color and readings back.
- Leaving a field ends only its own typing or run of keys.

No call panics, though building an impossible control or layout does (see "Laying it out"). The laws
about several calls in a row are in proved.stet.

## What's only tested
- The edges of the ring, the triangle and the sliders, and that a drag rests at their nearest point.
  The prover can't follow their sines and distances. They're compared with plain geometry
  (tests/shapes.tests) on generated controls of many sizes, places and angles.
- In the same way, where each marker is for a color, and so which color a point picks.
- That a point snaps to its nearest step, with halves going up. Generated drags are compared with
  plain geometry, or with the same drag without snapping (tests/steps.tests).
- That a tie between markers goes to the first one listed.
- Which shade is taken, where several of the remembered hue round to a new color.
- Which text is valid CSS, and which numbers it holds.
- The gradients, `color_at`, `rgba_at`, and that HSV follows the usual formula.
- Whether text that isn't valid is called incomplete or invalid.
