// Finds out whether this device can show Japanese. One that can't draws an empty box for each
// character.
import browser

pub port Fonts {
  can_draw_japanese() -> Bool
}

pub data DeviceFonts {}

pub DeviceFonts is Fonts {
  fn can_draw_japanese(self) -> Bool {
    pen = OffscreenCanvas(1, 1).get_context("2d") else return true

    // No font has U+10FFFF, so it's as wide as that box.
    pen.measure_text("語").width != pen.measure_text("\u{10ffff}").width
  }
}
