# Reviews

## 2027-01-08, of b33a3b8 (after "Keep our marks")

Everything here was seen in the built page, in Chromium. "The ticket's start" is TICKET.md's next.csv and last.csv, loaded, with Arm marked in German alone. A "correction" is a load with **Keep our marks** ticked.

### Bugs, worst first

**1. A number that a correction changes can miss its review, and cost nothing.**

- Input: load these, and mark Arm translated. Then load a correction with `25 Nm` for `30 Nm` in next.csv, and accept the question.

      next.csv:  Manual,Id,Source
                 Arm,1,Tighten the bolts to 30 Nm.
      last.csv:  Manual,Id,Source,German
                 Arm,1,Tighten the bolts to 25 Nm.,Die Schrauben mit 25 Nm anziehen.

- Right: Arm 1 goes to review. The finished German says 30 Nm, and the source now says 25. SPEC.md says that a sentence whose numbers changed always goes to review, however close the match, and README.md gives that as its reason for dropping the mark.
- Seen: the page asks "Arm in German: the numbers in Arm 1 have changed." Then it shows **0 left and 0 to review**, with Arm 1 a 100% match and no flag. Nothing on the page leads a translator to the wrong torque.
- Also: add `Arm,4,The payload is 5 kg.` to the ticket's start, and correct it to `3 kg`. The question names Arm 4, which is then New with no flag, so "to review" leaves it out. README.md does say that reviews are then against the last release and the match, but not that this can mean none.

**2. If the browser is killed soon after a correction, the release and all its marks are lost.**

- Input: the ticket's start, then quit and reopen the browser, so that it's all saved. Load a correction with "dry" for "soft". It asks nothing, and shows 128 left. Kill the browser (SIGKILL, as in a crash) a second later, and reopen it.
- Right: the earlier release or the corrected one, with Arm still finished in German. A load is all or nothing (rule 5), and the mark was saved in an earlier session.
- Seen: "This browser couldn't read back the release that you loaded", under the earlier file's name, with no figures and no marks shown. Reloading doesn't help. Loading the files again with the box ticked offers only to discard every mark, and declining leaves no way to see them.
- It happened with a kill after 1 s and after 3 s, but not after 8 s. With another mark made 7 s before the correction, it still happened after 20 s.

**3. A correction that the browser has no room for destroys the release that it had saved.**

- Input: load a release with a 1 MB last.csv, mark Arm, and reopen the browser to see that it's saved. Leave room for one and a half such releases (DevTools' `Storage.overrideQuotaForOrigin`). Load the same files as a correction, and reload.
- Right: either release, with its marks, or a question before the saved one is given up. The ticket says that kept marks outlast a reload, and there was room for one release throughout.
- Seen: it asks nothing, and only afterwards warns that the release "may be gone after a reload". After the reload, neither release can be read, and the marks can only be discarded, as in bug 2.

**4. Rewording alone can cost a manual its marks.**

- Input: add `Arm,4,周囲に注意してください。` to the ticket's start, and correct it to `周囲に十分注意してください。` ("take enough care"). Or correct Arm 3 to `Once the arm has stopped, open the door.`
- Right: Arm stays finished, and nothing is asked. No quantity changed, the ticket keeps marks by name, and README.md says that rewording alone never costs a mark.
- Seen: "the numbers in Arm 4 have changed" (or Arm 3), and the correction can't be loaded without discarding the mark. The work goes from 181 to 265 (or 169 to 284). The same happens for "a dry cloth" to "a dry one", and for `Tighten the M6 bolts to 9 Nm.` to `Apply 9 Nm to the M6 bolts.`

### For the owner to decide

README.md allows each of these, but each could hurt.

- **Should one changed number drop a whole manual's marks?** The ticket carries marks over by name. As it is, the finished manual is charged again, or else marked again by hand, which finishes its reviews too. The question names only the first changed sentence of each manual.
- **Should a marked manual's new wording count as translated?** `Open the cover while the arm moves.` corrected to `Never open the cover…` keeps the mark, with no question. So does replacing every sentence of the manual with new ones under new Ids.
- **Should these changed numbers stay finished, with no question?** Each starts from `Arm,4,The payload is 5 kg.` in a marked manual, with no such row in the last release.
  - The correction has `Arm,5,The payload is 3 kg.` in its place, or beside it.
  - One correction leaves the row out, and the next brings it back with `3 kg`.
- **Should an added sentence drop a mark when it has no review?** With Arm and Gripper marked in German, and `Gripper,4,Tighten the bolts to 40 Nm now.` loaded, add `Arm,4,Tighten the bolts to 40 Nm now!` The page says that Arm 4's numbers have changed, and then shows it as a 96% match with no review.
- **Should more units and bounds be noticed?** None of these brings a review, and `5 psi` to `5 bar` in a correction keeps its mark too.
  - Japanese forms of listed units: `５ｍｍ` to `５ｃｍ`, `5㎜` to `5㎝`, and `5 N・m` to `5 N・cm`.
  - Other units: `5 psi` to `5 bar`, `5-mm` to `5-cm`, `5 mm/min` to `5 mm/h`, `5 months` to `5 years`, and `1ヶ月` to `1年`.
  - Bounds and signs: `4本以上` to `4本以下`, "not more than 5 mm" to "more than 5 mm", and `5-` to `5+`.
- **Should a repeated heading row be refused?** Two files joined end to end load with a manual named "Manual", whose one sentence is "Source".

### What held

- The ticket's seven cases give its totals, reviews, marks and questions.
- On 70 random releases, 980 states after picks, marks, reloads and 139 corrections agreed with a separate model on the work, the reviews, the savings and the marks. No mark went unnamed, and none was added.
- Some 25 odd files were read properly or refused with a reason: byte order marks, each kind of line end, stray quotes, empty columns, swapped files, NUL and emoji, and names such as `__proto__`. One that's cut short inside its last Source loads, as it must.
- Of two tabs correcting at once, 40 times, one always won whole. Canceling at nine moments of a correction changed nothing.
- At the limits, with 96 marks and every Id changed, a correction took 13 to 19 s on four cores. Loads took 14 to 22 s, and 30 s for sentences made of 500 dots and dashes, where a mark took about 6 s.

Not tried: other browsers, two cores, and a real Japanese font.
