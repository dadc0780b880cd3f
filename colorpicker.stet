// Keeps a color picker's hue ring, shade area, sliders and text fields in agreement.

pub module
