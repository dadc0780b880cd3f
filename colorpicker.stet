// Keeps a color picker's hue ring, shade area, sliders and text fields in agreement.

pub module

import ./color

pub type Level = color.Level

pub type Hsv = color.Hsv

pub type Rgb = color.Rgb
