// Laws about several calls in a row. Each one makes the real calls, and claims what comes of them.
// Users can't import this.

part laws/events, laws/comparing, laws/drags, laws/keys, laws/typing, laws/echoes

import ./colorpicker {
  Channel, Control, Field, Layout, Picker, Point, Rgb, Rgba, SliderKey, Square,
}
import ./controls { is_ordinary, rests_nearest }
import ./fields
import ./geometry { distance }
