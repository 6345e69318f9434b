# Reviews

Bugs 1, 2, 3, 5 and 6 have since been fixed. README.md gives 4, 7, 8 and 9 as known limits.

## 2027-01-08, of b33a3b8 (after "Keep our marks")

Everything here was seen in the built page, in Chromium. "The ticket's start" is TICKET.md's next.csv and last.csv, loaded, with Arm marked in German alone. A "correction" is a load with **Keep our marks** ticked.

### Bugs, worst first

**1. A number that a correction changes can miss its review, and cost nothing.**

- Input: load these, and mark Arm translated. Then load a correction with `25 Nm` for `30 Nm` in next.csv, and accept the question.

      next.csv:  Manual,Id,Source
                 Arm,1,Tighten the bolts to 30 Nm.
      last.csv:  Manual,Id,Source,German
                 Arm,1,Tighten the bolts to 25 Nm.,Die Schrauben mit 25 Nm anziehen.

- Right: Arm 1 goes to review. The finished German says 30 Nm, and the source now says 25. SPEC.md says that a sentence whose numbers changed always goes to review, however close the match, and README.md gives that as its reason for dropping the mark.
- Seen: the page asks "Arm in German: the numbers in Arm 1 have changed." Then it shows **0 left and 0 to review**, with Arm 1 a 100% match and no flag. Nothing on the page leads a translator to the wrong torque.
- Also: add `Arm,4,The payload is 5 kg.` to the ticket's start, and correct it to `3 kg`. The question names Arm 4, which is then New with no flag, so "to review" leaves it out. README.md does say that reviews are then against the last release and the match, but not that this can mean none.

**2. If the browser is killed soon after a correction, the release and all its marks are lost.**

- Input: the ticket's start, then quit and reopen the browser, so that it's all saved. Load a correction with "dry" for "soft". It asks nothing, and shows 128 left. Kill the browser (SIGKILL, as in a crash) a second later, and reopen it.
- Right: the earlier release or the corrected one, with Arm still finished in German. A load is all or nothing (rule 5), and the mark was saved in an earlier session.
- Seen: "This browser couldn't read back the release that you loaded", under the earlier file's name, with no figures and no marks shown. Reloading doesn't help. Loading the files again with the box ticked offers only to discard every mark, and declining leaves no way to see them.
- It happened with a kill after 1 s and after 3 s, but not after 8 s. With another mark made 7 s before the correction, it still happened after 20 s.

**3. A correction that the browser has no room for destroys the release that it had saved.**

- Input: load a release with a 1 MB last.csv, mark Arm, and reopen the browser to see that it's saved. Leave room for one and a half such releases (DevTools' `Storage.overrideQuotaForOrigin`). Load the same files as a correction, and reload.
- Right: either release, with its marks, or a question before the saved one is given up. The ticket says that kept marks outlast a reload, and there was room for one release throughout.
- Seen: it asks nothing, and only afterwards warns that the release "may be gone after a reload". After the reload, neither release can be read, and the marks can only be discarded, as in bug 2.

**4. Rewording alone can cost a manual its marks.**

- Input: add `Arm,4,周囲に注意してください。` to the ticket's start, and correct it to `周囲に十分注意してください。` ("take enough care"). Or correct Arm 3 to `Once the arm has stopped, open the door.`
- Right: Arm stays finished, and nothing is asked. No quantity changed, the ticket keeps marks by name, and README.md says that rewording alone never costs a mark.
- Seen: "the numbers in Arm 4 have changed" (or Arm 3), and the correction can't be loaded without discarding the mark. The work goes from 181 to 265 (or 169 to 284). The same happens for "a dry cloth" to "a dry one", and for `Tighten the M6 bolts to 9 Nm.` to `Apply 9 Nm to the M6 bolts.`

### For the owner to decide

README.md allows each of these, but each could hurt.

- **Should one changed number drop a whole manual's marks?** The ticket carries marks over by name. As it is, the finished manual is charged again, or else marked again by hand, which finishes its reviews too. The question names only the first changed sentence of each manual.
- **Should a marked manual's new wording count as translated?** `Open the cover while the arm moves.` corrected to `Never open the cover…` keeps the mark, with no question. So does replacing every sentence of the manual with new ones under new Ids.
- **Should these changed numbers stay finished, with no question?** Each starts from `Arm,4,The payload is 5 kg.` in a marked manual, with no such row in the last release.
  - The correction has `Arm,5,The payload is 3 kg.` in its place, or beside it.
  - One correction leaves the row out, and the next brings it back with `3 kg`.
- **Should an added sentence drop a mark when it has no review?** With Arm and Gripper marked in German, and `Gripper,4,Tighten the bolts to 40 Nm now.` loaded, add `Arm,4,Tighten the bolts to 40 Nm now!` The page says that Arm 4's numbers have changed, and then shows it as a 96% match with no review.
- **Should more units and bounds be noticed?** None of these brings a review, and `5 psi` to `5 bar` in a correction keeps its mark too.
  - Japanese forms of listed units: `５ｍｍ` to `５ｃｍ`, `5㎜` to `5㎝`, and `5 N・m` to `5 N・cm`.
  - Other units: `5 psi` to `5 bar`, `5-mm` to `5-cm`, `5 mm/min` to `5 mm/h`, `5 months` to `5 years`, and `1ヶ月` to `1年`.
  - Bounds and signs: `4本以上` to `4本以下`, "not more than 5 mm" to "more than 5 mm", and `5-` to `5+`.
- **Should a repeated heading row be refused?** Two files joined end to end load with a manual named "Manual", whose one sentence is "Source".

### What held

- The ticket's seven cases give its totals, reviews, marks and questions.
- On 70 random releases, 980 states after picks, marks, reloads and 139 corrections agreed with a separate model on the work, the reviews, the savings and the marks. No mark went unnamed, and none was added.
- Some 25 odd files were read properly or refused with a reason: byte order marks, each kind of line end, stray quotes, empty columns, swapped files, NUL and emoji, and names such as `__proto__`. One that's cut short inside its last Source loads, as it must.
- Of two tabs correcting at once, 40 times, one always won whole. Canceling at nine moments of a correction changed nothing.
- At the limits, with 96 marks and every Id changed, a correction took 13 to 19 s on four cores. Loads took 14 to 22 s, and 30 s for sentences made of 500 dots and dashes, where a mark took about 6 s.

Not tried: other browsers, two cores, and a real Japanese font.

## 2027-01-08, of e51b3e7 (a second look, at the same code)

This looked where the review above didn't: presses while the page is busy, the rates, the export, the list, an opened sentence, and where the page is served from. Bugs 1 to 4 weren't tried again, and the numbers go on from them. Everything was seen in the built page, in Chromium.

"The large release" is at the limits: 3,000 sentences of 50 characters in each file, in manuals M0 to M11 and 8 languages, like `ordinary` in `test/limits.mjs`. A pick or a mark froze its page for up to 3 s here. Bugs 5 to 7 were seen with mouse and key events that were sent during such a freeze, through DevTools' `Input`, without waiting for the page.

### Bugs, worst first

**5. A mark made in a busy tab undoes what another tab has just saved, and can lose the release and every mark.**

Each input starts with the large release open in windows A and B, with M0 and M1 marked. Where A loads a correction, it's the same files, with next.csv named fixed.csv.

- Input: in A, load the correction. From 6 s later, click M5's bar in B once a second, 11 times, and then press Mark M5 translated.
  - Seen, in both of two tries: A says "This browser couldn't read back the release that you loaded", under the name next.csv, with no figures or marks. Reloading doesn't help. Three picks and a mark are enough if they begin as A's matching ends (three of three tries). B looks fine until it's reloaded, and then says the same.
- Input: in A, load the correction. As its matching ends, pick M5 in B, and press Mark M5 translated a second later.
  - Seen, in three of three tries: A closes the dialog and shows fixed.csv. Then it goes back to next.csv by itself, with no message. The correction is gone, after a reload too.
- Input: pick M5 in B. Half a second later, mark M2 in A, and 0.7 s after that, mark M5 in B.
  - Seen: A shows M0, M1 and M2 finished, and then M0, M1 and M5. M2's eight marks are gone from both windows, with no message.
- Right: the correction stands or is refused with a message, the release can still be read, and both windows' marks are kept. A load is all or nothing (rule 5), README.md says that a load is refused if another tab changes the marks meanwhile, and the ticket says that no mark is lost without the page asking. Nothing crashed, and storage had room.

**6. A press while the page is busy marks, or puts back, a manual that wasn't the one under the pointer.**

- Input: in the large release, in one tab, press Mark translated on M0's row. A second later, while the page still shows the same rows, press it on M3's.
- Right: M0 and M3 are finished, or M0 alone if the second press is ignored.
- Seen: M0 and **M4** are finished. M4's work and reviews leave the figures in every language, and only "Translated so far" and the bars show it. Pressing M1 and M5 then finished M1 and M6.
- Also: nothing says that a press was heard, so it's natural to press again. Mark M7, pressed again after 0.7 s, finished M7 and M8. Put M3 back, pressed again after 1.2 s, **also removed M2's marks,** with no question. A quick double click did no harm.

**7. Setting a rate with the arrow keys freezes a large release for about a minute.**

- Input: in the large release with M0 marked, open Rates, and press → 30 times in 5 s, to take the review rate from 50% to 80%. There's no box to type a rate in.
- Right: the figures follow a second or two after the last press, as they do after a drag.
- Seen: the page took **54 s** to catch up. Holding ← for 2 s took **77 s**. The 30 presses took 26 s with three manuals marked, and 9 s with only 1,200 sentences.

**8. A past translation in Arabic is shown with its parts in the wrong order.**

- Input: give last.csv a column Arabic, with the translation `اربط البراغي بعزم 25 Nm ثم أغلق الباب.` ("Tighten the bolts to 25 Nm, then close the door"). Open a sentence that matches it.
- Right: it reads from the right, as it was written. Any column can be a language.
- Seen: it's laid out from the left. From the right, it reads as the full stop, "then close the door", "Nm", and "tighten the bolts to 25". So the steps are swapped, and the number is parted from its unit.

**9. A full-width space beside a quoted cell gets the file refused.**

- Input: the row `Arm,1,"Stop, now."`, with a full-width space (U+3000) just before or after the quoted cell.
- Right: it loads, as it does with a plain space. README.md says that spaces round a cell are ignored, "full-width ones too".
- Seen: "row 2: Its quotes are broken." Nothing is lost.

### For the owner to decide

- **Should more ways of writing a number be noticed?** README.md's definition leaves these out, and none brings a review: `Class II laser` to `Class III laser` (a 95% match, charged 5 of 22), "two thirds of a turn" to "two fifths", "three quarters" to "three eighths", "a minute" to "an hour", and `5 °C` to `—5 °C` with an em dash.
- **Should the export change a sentence's text?** It guards against formulas by adding apostrophes, even inside a sentence, and README.md doesn't say so. `Enter MOVE P1,-10,+5 to jog.` is exported as `Enter MOVE P1,'-10,'+5 to jog.`, and each line of a list that starts with `- ` gains one. A translator who works from the export could copy them.
- **Should the export protect its Ids?** `1.10`, `007`, `3-4` and `1E5` are written bare, and `stet doc csv` says that a spreadsheet changes such cells. Then 1.10 would look like 1.1. There was no spreadsheet here to try.
- **Should the page open from a file?** SPEC.md says "with no server", and the built index.html says "This page doesn't run from a file. Put it on a web server." Any static host will do.
- **Is 32 s on two cores a limit?** The ticket says that it stands. The slowest kind of release took 31 s and 40 s to load on two cores, and 35 s and 40 s to correct. The times varied too much to call that a bug.

### What held

- On 25 random releases, in 75 states with random rates and picks of manuals and bands, the headline and the export's classes, scores, reviews and charges agreed with a separate model. So did 220 rows of the list, and the edits, translation and charge of 62 opened sentences.
- The sample files of releases 1 to 10, from both sources, load to the invented release's bars, reviews and savings.
- The page works in a subfolder and over plain HTTP. With storage blocked, it works and warns. A tab that was frozen, or left and returned to with Back, catches up with another's correction.
- Holding Enter on Mark translated marks one manual, and on Load it doesn't agree to discard anything.
- Files with a million empty rows or 16,000 empty columns load in about 4 s. 100 MB of junk, and two million sentences, are refused in 4 s or less. At the limits, Japanese text loads in 13 s, and translations of 1,000 characters in 16 s.

Not tried: other browsers, a real Japanese font, and a screen reader.
