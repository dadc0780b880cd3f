# colorpicker
This package keeps a color picker's hue ring, shade area, sliders and text fields in agreement. It
remembers the hue and saturation through gray, black and rounding, and it reports a typed color
exactly. Your app passes it events, and draws what it reports. It draws nothing itself, and uses no
ports.

Add it with `stet add PATH_TO_THIS_FOLDER ui/colorpicker`. Then lay out your controls, open a
`Picker` on a color, and send it events:

```stet
import ui/colorpicker { Control, Layout, Picker, Point, Rgb, Ring, Triangle }

fn main() {
  center = Point { x: 100, y: 100 }
  ring: Control = :ring(Ring { center, inner_radius: 80, outer_radius: 100 })
  shades: Control = :triangle(Triangle { center, radius: 76 })
  layout = Layout { controls: [ring, shades], marker_radius: 6 }

  var picker = Picker(Rgb { red: 102, green: 153, blue: 204 })
  picker.type_text(:hex, "#000")
  picker.leave(:hex)
  Console.print("{picker.text(:hex)} has hue {picker.reading(:hue)}")  // #000000 has hue 210

  _ = picker.pointer_down(layout, Point { x: 190, y: 100 })  // On the ring,
  picker.pointer_move(Point { x: 100, y: 500 })  // and then far below it.
  picker.pointer_up()
  Console.print("the ring's marker is at y = {picker.marker(ring).y}")  // 190

  picker.press(:value, :end)
  Console.print(colorpicker.hex(picker.color()))  // #80ffff
}
```

`stet run demo/main.stet` plays a longer session, and draws every kind of control in the terminal.

## Laying it out
A `Layout` lists your controls in your own units, with y growing downward.

| Control | What it sets |
|-|-|
| `:ring(Ring { center, inner_radius, outer_radius })` | The hue, clockwise from red at the top |
| `:triangle(Triangle { center, radius })` | Saturation and value. It turns with the hue, unless `turns_with_hue: false` |
| `:square(Square { top_left, width, height })` | Saturation to the right, and value upward |
| `:slider(Slider { channel, from, to, thickness })` | One channel, along a line in any direction |

The channels are `:red`, `:green` and `:blue` (to 255), `:hue` (to 360), and `:saturation`,
`:value` and `:opacity` (to 100). A field is `:hex` or `:number(channel)`.

A press within `marker_radius` of a marker takes hold of it without changing the color. Building a
control with no length, or at a place that isn't finite, panics, so leave a hidden one out.

## What to draw
Read these after each event.

| Call | What it returns |
|-|-|
| `color()`, `previous()` | The current color, and the one that the picker opened with or last accepted. `colorpicker.hex(color)` writes one for CSS |
| `marker(control)` | The center of its marker |
| `gradient(channel)` | The stops of that slider's track. The hue's are also the ring's, as a conic gradient |
| `pure_hue()`, `corners(triangle)` | The color of the shade area's colored corner, and where a triangle's corners are. Paint a square from white across to that color, under a gradient from clear down to black |
| `color_at(control, point)` | A control's color at a point, or none if it isn't there, for painting by pixels |
| `text(field)`, `text_status(field)` | What the field should show, and whether that's `:valid`, `:incomplete` or `:invalid` |
| `reading(channel)`, `dragged()` | A channel as a whole number, and the control that's being dragged |

## What to send
| Call | When to make it |
|-|-|
| `pointer_down(layout, point)`, `pointer_move(point)`, `pointer_up()` | On pointer events. The first returns whether a drag began, so that you can capture the pointer. For touch, pass the finger's id after any point |
| `pointer_cancel()` | When the system cancels a pointer, with the finger's id for touch. It undoes just that pointer's drag |
| `press(channel, key)` | On a slider key: `:increase`, `:decrease`, `:page_up`, `:page_down`, `:home` or `:end`. The channel needs no slider, so this also gives keys to a ring or a shade area |
| `type_text(field, text)` | When the user changes a field's text |
| `leave(field)` | On Enter, or when a field, or whatever takes that channel's keys, loses the focus |
| `choose(color)` | On a swatch |
| `follow(color)` | When your app's own copy of the color changes (see "Echoes") |
| `cancel()` | On Escape. It undoes the drag or the edit that's under way |
| `accept()`, `revert()` | To make the current color the previous one, or to go back to the previous one |

One control is in use at a time, and text for any other field is ignored until it's finished with.
So call `leave` before typing begins in another field. Report every release or cancellation of a
pointer too, since a drag shuts out all typing and the other fingers.

## Typing and keys
The hexadecimal field takes three or six digits, with or without a `#`. It also takes CSS such as
`rgb(255 136 0)`, but not HSL or a color's name. A number field takes a whole number. A sign, a
fraction or a number that's out of range is invalid.

An edit is all the typing in one field, together with that channel's keys, and Escape undoes the
whole of it. Any text works from the color before the edit, and text that's incomplete or invalid
gives that color, even if a whole color was typed on the way. A key steps from where its channel is
now, and replaces the field's text.

Arrow keys can steer a shade area, since Escape undoes a run of saturation and value keys as one
edit. Call `leave` for both channels when the area loses the focus.

A channel keeps the fraction that its reading rounds away. A typed number is exact, so retyping the
89 of a value of 89.4 can move a byte. But text that a field already shows is ignored.

## Opacity
A picker has opacity if you open it with `Picker.with_opacity`, and `picker.has_opacity` says so.
Its colors are `Rgba`, whose `alpha` is 255 for opaque. `color.rgb()` and `color.with_alpha(byte)`
convert between the two types.

```stet
import ui/colorpicker { Picker, Rgba }

fn main() {
  var picker = Picker.with_opacity(Rgba { red: 102, green: 153, blue: 204, alpha: 255 })
  picker.type_text(:hex, "rgba(255, 136, 0, 0.3)")
  picker.leave(:hex)
  picker.press(:opacity, :page_up)
  Console.print(colorpicker.hex_rgba(picker.rgba()))  // #ff880067
}
```

As in CSS, four or eight digits give an opacity, and three or six mean opaque. Each call that takes
or gives an `Rgb` leaves the opacity out, and these have counterparts:

| Without the opacity | With it |
|-|-|
| `color()`, `previous()` | `rgba()`, `previous_rgba()` |
| `choose(color)` and `follow(color)`, which leave it alone | `choose_rgba(color)` and `follow_rgba(color)`, which return whether the picker now has that color |
| `gradient(channel)`, `color_at(control, point)` | `gradient_rgba(channel)`, `rgba_at(control, point)`. The opacity's track runs from clear to opaque, so paint it over a checkerboard. All else is opaque |
| `colorpicker.hex(color)` | `colorpicker.hex_rgba(color)`, which writes `#rrggbb` for an opaque color and otherwise `#rrggbbaa`, as the field does |

A picker that's opened with `Picker(color)` is always opaque. It refuses a color that isn't, and
four or eight digits aren't a color to it. It ignores an opacity slider, key or field, and paints
no track for one. `Channel.all` ends with `:opacity`, so filter that out if you make such a picker's
sliders or fields from it.

## Snapping
Pass `snap: true` to `pointer_down` or `pointer_move` to land on round numbers, as when Shift is
held. Each event goes by its own request, so when Shift goes down or up, move to the same point
again.

| Channel | Its steps, from 0 |
|-|-|
| Hue | 15 degrees. On the ring, 360 is 0, and a slider still ends at 360 |
| Saturation, value and opacity | 10 percent |
| Red, green and blue | 17, which gives `00`, `11` and so on to `ff` |

Each channel that the drag sets goes to its nearest step, with halves going up, and the others keep
their fractions. Nothing but a drag snaps.

## Echoes
If your app keeps its own copy of the color, pass each change of it to `follow`. Many of those are
just echoes of the picker's own changes, and may come late. So during a drag or an edit, `follow`
refuses a different color and returns false. Use `choose` for a color that has to win.

At other times, a copy works as a swatch does, so a late echo shows until the next one comes. But
the picker remembers the last color that the user gave. A copy with its red, green and blue brings
back its hue, saturation and value, and one with its opacity byte brings back that fraction.

## Late text
Some toolkits report your own update to a field a moment late, as if it were typed. The picker
ignores that while another control is in use, but otherwise can't tell it from typing. It then sets
the color back and begins an edit, which shuts out the other fields and `follow`. To avoid that:
- Call `type_text` only for the user's own edits, if your toolkit has an event for just those.
- Otherwise, call it only for the field that has the focus. Write `text(field)` to a field only when
  it shows something else, remember each text that you write, and drop the report of it.
- When a field gains the focus, call `leave` for each of the others, in case one took late text.

## What's proved
Here, "before" means before the whole drag or edit, or else before the keys last switched between
saturation and value. The laws about several calls in a row are in laws/, and NOTES.md has the
finer rules.

Colors and text:
- Any color is reported exactly when it's opened with, chosen or typed, with its opacity if the
  picker has one. So is a typed number. But text changes nothing if its field already shows it, or
  if another control is in use.
- The color that's read from CSS is reported exactly too, and its opacity becomes the nearest byte.
- A gray that's reached by a swatch, hexadecimal text or a red, green or blue control has the hue
  from before, and black has the saturation too. So does the triangle's black corner.
- Any color from those, or from `follow`, keeps the hue if some shade of it rounds to that color,
  and the saturation if one of those shades has it. But a copy of the user's color has its own.
- Once the app's copies have caught up with the user's color, every reading and marker is exactly
  where the user left it, whichever copies came between.
- A field that's being typed in shows just what was typed. If that text is valid, it's the current
  color or reading. If it isn't, the picker has the color from before.
- Text gives the same color whatever came earlier in its edit, unless it's a number that the field
  already shows.
- An edit lasts through pointer events that begin no drag, `follow`, and leaving another field or
  sending it text. Leaving its own field ends it.
- Leaving a field, releasing the pointer, pressing on a marker, or sending the picker its own color
  or text never changes the color.
- Only `accept` changes the previous color, and `revert` restores it exactly.
- `cancel` undoes the whole of a drag, an edit, or a run of saturation and value keys.

Drags and keys:
- The shade area never changes the hue, and the ring changes only the hue. A slider for red, green
  or blue leaves the other two as they were, and so does one for hue, saturation or value.
- A drag stays with its control. Other fingers, `follow`, `leave` and text can't affect it.
- Going back to where a drag was pressed, with the same `snap`, gives the color that the press gave.
- A press goes to the nearest marker in reach, or else to the first control listed under it.
- The square takes presses up to its edges, to within a millionth of a unit. A move that doesn't
  snap puts its marker at the nearest point, to within 1 in 50,000 of each side, and a held marker
  keeps its offset from the pointer. That covers sides from 0.001 to a million, a top left corner
  within a million of the origin, and a pointer within a billion.
- Snapping puts each channel that the control sets exactly on a step, unless a held marker's pointer
  is just where it pressed. The ring never snaps to 360, and the triangle sets no saturation at
  black. A move that doesn't snap gives the same color whatever was snapped earlier.
- A key moves the reading by 1, a page key by 10, and Home or End all the way. They stop at the
  ends, even for the hue. Short of an end, the opposite key undoes a move of 1 or 10 exactly.

Opacity:
- Its slider, keys and field change nothing else. No other slider, key, number, ring or shade area
  changes it, and nor does a swatch or a copy that has none.
- A swatch, a copy or a color's text with the byte that it already has leaves its fraction alone.
  Text with the byte from before brings back the fraction from before.
- A picker without opacity is always opaque. An opacity key or field, or a see-through swatch or
  copy, changes nothing in it, and it takes a press as if there were no opacity slider.

No call panics, apart from building an impossible control or layout.

## What's only tested
- The prover can't follow sines and distances, so tests compare the rest of the geometry with a
  plain version, on generated controls. They check where each marker is and how far a press is from
  it, which points are on a ring, a triangle or a slider, and that a drag rests at the nearest one.
- Tests check which color a point picks, and that it snaps to its nearest step.
- They check that a tie between markers goes to the first one listed.
- They check which text is valid CSS and which numbers it holds, that spaces around text are
  dropped, and whether text that isn't valid is called incomplete or invalid.
- They check that `previous()` and `previous_rgba()` report the previous color.
- They check what Escape undoes when typing is mixed into a run of saturation and value keys.
- They check that HSV follows the usual formula, and which shade is taken when several of the
  remembered hue round to a new color.
- They check the gradients, `color_at` and `rgba_at`.
