// With this, a test's figures don't depend on the fonts of the machine that runs it.
import ./fonts { Fonts }

pub data FakeFonts { has_japanese: Bool = true }

pub FakeFonts is Fonts {
  fn can_draw_japanese(self) -> Bool { @has_japanese }
}
