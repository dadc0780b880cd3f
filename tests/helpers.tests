import colorpicker { Picker, Rgb }

pub fn rgb(red: u8, green: u8, blue: u8) -> Rgb { Rgb { red, green, blue } }

// Its hue is 210, its saturation is 50 and its value is 80.
pub const sky = Rgb { red: 102, green: 153, blue: 204 }

pub fn hsv_readings(picker: Picker) -> (Int, Int, Int) {
  (picker.reading(:hue), picker.reading(:saturation), picker.reading(:value))
}
