// That the page asks before new wording counts as translated.
import test_tabs { css, wait }
import ./cases { last_csv, next_csv }
import ./fake_fonts { FakeFonts }
import ./fake_vault { FakeVault }
import ./fonts { Fonts }
import ./steps { agree, expect_left, load_correction, question, with_arm_in_german }
import ./vault { Vault }

with test_tabs, Fonts = FakeFonts {}, Vault = FakeVault {}

test "new wording in a manual that keeps its mark counts as translated only if we agree" {
  tab = with_arm_in_german()
  next = next_csv.replace(`"Stop the arm, then open the door."`, "Never open the door.")
    + "\nArm,4,Never reach into the cell.\nGripper,4,Close the door."
  load_correction(tab, next, last_csv)
  expect question(tab) == [
    "Count 2 added or reworded sentences as translated?",
    "This wording is in a manual that stays marked, so it won't be left to translate: "
      + "Arm 3 in German: Never open the door. Arm 4 in German: Never reach into the cell.",
  ]
  tab.click(css("dialog.confirm button", text: "Cancel"))
  expect_left(tab, "169", 3)
  tab.click("Load")
  wait(1s)
  expect not tab.has_text(css("dialog.confirm"), "iscard")
  agree(tab, "Count as translated")
  expect tab.texts(css(".marks")) == ["Arm: German"]
  expect_left(tab, "212", 3)
}

test "a removed sentence, or a change to a manual with no mark, brings no question" {
  tab = with_arm_in_german()
  next = next_csv.replace("Arm,2,Wipe the lens with a dry cloth.\n", "").replace("soft", "damp")
  load_correction(tab, next + "\nCart,1,Push the cart.", last_csv)
  expect tab.count(css("dialog")) == 0 and tab.texts(css(".marks")) == ["Arm: German"]
}
