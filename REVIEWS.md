# Reviews

## 2027-01-09, at 552255b

I ran the built page in Chromium, and found one bug. Numbering itself, kept numbers included, gave no
wrong answer.

**What I tried.** 120 random runs, with ties, kept proofs, rival numbers, short editions and early
endings, all gave the draft, record, certificates and broken promises that a separate model did. I
also tried 22 odd entries for a number, drags to carved passes, double clicks, odd text in the CSV, a
phone, the printed record, certificates with every count and the longest texts, a traced picture,
tampered and cut backups, a killed browser, full storage, a damaged shelf and two tabs.

### Bug: on a large shelf, two windows lose a note that's saved a tenth of a second apart

README.md allowed a loss only "within a few milliseconds", which no person could bring about.

- **Input.** Put eight prints of 200 sheets and 12 passes on the shelf (3.9 MB), and open Heron at
  Dusk in two windows. In one, open sheet 1, type 0.9 in *Right, mm* and leave the field. 100 ms
  later, press *Add a sheet* in the other. That's about the length of one click, though I timed the
  two steps by script.
- **Right answer.** Both changes stay, or the page says that one was lost. Sheet 1 is misaligned,
  since the tolerance is 0.5 mm, and SPEC.md keeps such a sheet out of the edition.
- **What it did.** In two tries of three, the offset went back to its old value and the sheet read
  "Good so far", with no notice in either window. With 1.5 seconds between the steps, it stayed.

With *Add a sheet* in both windows, the longest gap that lost a change was under 10 ms with just the
examples, 50 ms with ten prints of 60 sheets and 6 passes, and 400 ms on the shelf above. A carving
that was saved at the same instant as the other window's change was undone eight times in eight.

### For the owner to decide

I saw each of these. They follow the rules as written, or are gaps that README.md names.

1. **A promise can be broken with no tick.** Keep sheets 4 and 8 for number 3, and sheet 9 for number
   10, and then plan an edition of 8. All three cards still say "Kept", and nothing warns. Sheets 8
   and 9 end up outside the edition, which only the numbering check's plain lines point out. The
   carving check doesn't say that a sheet which it leaves behind is promised, either.
2. **A tab that once failed to save may never save again.** Fill the storage, make a change in one
   tab, and then make room from a second. The first goes on advising you to delete an old print, which
   no longer helps. It also stops hearing the second, so it showed Heron at Dusk on pass 4 after that
   had been carved and numbered. It does warn that it isn't saved, and it overwrote nothing. Ten of
   the largest prints fill the storage.
3. **A large damaged shelf stops all saving.** With the 3.9 MB shelf cut short by five characters, the
   page shows the examples and keeps the text, as rule 8 says. But a change then can't be saved, even
   one added sheet, and the page has no way to download or clear that text.
4. **One block can still give two editions** (rule 1). Back up before numbering, number, delete the
   print and open the backup. I got a final record with sheet 9 as 7/10, and another with sheet 14.
5. **A numbered backup that was edited by hand is believed,** if its marked sheets match. One whose
   number 1 wasn't the sheet that was kept for it opened with no warning.

## 2027-01-09, second review, at 185c808

I ran the built page in Chromium, and looked where the review above didn't. I found one small bug,
and no wrong answer. The bug above is still open, since no code has changed.

**What I tried.**

- 900 random steps by mouse and keys, over 15 runs, left the sheets that a separate model did. So did
  the lists, supply and tick of their 108 carving checks.
- Shelves and backups from builds of four earlier versions opened. The table of a numbered record was
  the same for the two latest. For the others, its one change was to name the trial ink, by rule 7.
- An entry was kept when a tablet was turned, the tab was closed or the page was left. Going Back
  showed the newest shelf, and put no sheet's notes on another.
- I also tried decimal commas in English and German, composed text and emoji, the color picker, the
  target, reordering passes, repeated Escapes, a clock that's 400 days out, blocked storage, screens
  from 320 pixels wide, odd titles and pictures, and a record of 90 sheets printed in dark mode.
- With 200 sheets, 12 passes and a picture of noise, no step took over about 3 seconds, except that
  the record took 46 to print.

### Bug, small: a notice that's still showing adds a blank page to the certificates

- **Input.** At a first visit, type "0.9mm" in sheet 1's *Right, mm*. Open Harbor Light from *Your
  prints*, and leave the notice of the refused entry, which doesn't fade. Under *Certificates*,
  choose 1/8, and print it on Letter paper.
- **Right answer.** One page, by rule 13. README.md says that it prints what's shown.
- **What it did.** It printed two, and one after *Dismiss*. Whole sets were a page over too, as 11 for
  10 certificates, and the extra page that I looked at was blank. A4 wasn't affected.

### For the owner to decide

I saw each of these. None breaks a rule as it's written.

1. **Ctrl+Z undoes the last typed note, and not the last move.** Give sheet 4 an offset of 0.9 mm, so
   that it's out of the edition. Press *Set it aside* by mistake, then Ctrl+Z, and then *Put it back*.
   The old offset is saved, and the sheet reads "Good so far". That's the browser's own undo, and the
   field does show it, but there's no notice, and by rule 3 no trace.
2. **Letting go of a card outside the board doesn't cancel the drag.** It goes to the nearest line.
   One that I dropped on the sheet's panel, level with the pass on the press, was printed. One that I
   dropped well below the board was set aside. Neither asked, and both can be put right until the
   next carving.
3. **A final certificate's date depends on where it's printed.** Harbor Light's said December 15 in
   Honolulu's time zone, and December 16 in Auckland's.
4. **A misspelled ink can't be corrected once its pass is carved away.** The plan's form locks its
   name, so the record and every certificate carry the slip.
5. **A title of 80 Chinese or Japanese characters gives no backup.** The form allows it, but Chromium
   canceled the download, and the page said nothing. With 79, it worked.
