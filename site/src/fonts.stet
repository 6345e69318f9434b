// Finds out whether this device can show Japanese. One that can't draws an empty box for each
// character.
import browser

pub port Fonts {
  can_draw_japanese() -> Bool
}

pub data DeviceFonts {}

pub DeviceFonts is Fonts {
  fn can_draw_japanese(self) -> Bool {
    // No font has U+10FFFF, so it's drawn as that box.
    box = draw("\u{10ffff}") else return true
    draw("語") != box
  }
}

// Neither is enough alone. A Japanese font's box can be as wide as its kanji, and a browser that
// guards against fingerprinting may blank the pixels.
data Glyph { width: F64, pixels: List<u8> }

const canvas_size = 16

fn draw(character: Str) -> Glyph? {
  pen = try OffscreenCanvas(canvas_size, canvas_size).get_context("2d")
  pen.text_baseline = :top
  pen.fill_text(character, 0, 0)
  Glyph {
    width: pen.measure_text(character).width,
    pixels: pen.get_image_data(0, 0, canvas_size, canvas_size).data.list(),
  }
}
