# Reduction Print Edition Board

This web page is for the publisher of a reduction print. Such a print is made from one block, in
several *passes*, each of which prints one color. The block is carved further after each pass, so a
sheet that misses one can never get it. The page follows every sheet through the passes, warns you
before a carving costs you any, and numbers only the sheets that match. It has no server, and saves
your prints in the browser.

To start it, run this in the project's folder, and open http://127.0.0.1:8080. It needs Stet, and
Node 22.15 or later.

    stet run --watch

## From a first visit to the certificates

A first visit has two examples. Harbor Light is finished, and Heron at Dusk is open, halfway through
the fourth of its five passes. Its panel reads "6 printed, 6 waiting, 4 out of the edition".

1. **Plan the proofs,** which are marked prints outside the numbered edition. The *B.A.T.* (*bon à
   tirer*) is the one that the artist approves, an *A/P* is an artist's proof, and a *P/P* is a
   printer's proof. Press *Edit plan*. Set *Edition size* to 8, *Artist's proofs* to 1 and *Printer's
   proofs* to 1, tick *B.A.T.*, and press *Save the plan*. The panel gives the supply as "12 good
   sheets for an edition of 8 and 3 proofs (1 to spare)."
2. **Print the pass.** Drag sheet 9 to the line *4. Deep teal*, and then press *Print the 5 waiting*.
   The panel reads "12 printed, 0 waiting, 4 out of the edition".
3. **Note a fault.** Click sheet 2, type 0.9 in *Right, mm*, and press Tab. The tolerance is 0.5 mm,
   so its card says "Misaligned", and the supply is 11 good sheets, with none to spare.
4. **Carve.** Press *Carve for pass 5…*. The check says "No good sheet would be left behind", so
   press *Carve the block*. If there were a loss, you would have to tick *I accept the loss* first.
5. **Print the last pass.** Press *Print the 11 waiting*. The page asks whether pass 4 has dried, so
   press *It's dry, so print*.
6. **Number the edition.** Press *Sort the edition* to see a draft of the record. Sheets 15, 10, 5, 6,
   1, 12, 13 and 4 are 1/8 to 8/8. Sheet 8 is the B.A.T., sheet 14 is A/P 1/1 and sheet 9 is P/P 1/1.
   Press *Number the edition…* and then *Number them*. The record is now final, and you can press
   *Print the record* or *Download CSV*.
7. **Print the certificates.** Open *Certificates*, and press *Print all 11 certificates*, or choose
   one first. Turn off the browser's headers and footers. Each certificate counts 8 in the edition,
   the three proofs, 1 variant, 4 state proofs and 16 in all.

For a print of your own, press *New print*, and give its inks, their drying times, the edition's size
and the tolerance. If you give it a sketch or a photo, it traces that into the block.

You can also move a sheet by tapping its peg and then a line, or by pressing Space on its peg and
using the arrows. Drag it back if that was a mistake. Click it to note a smudge, a drying time or a
trial ink, or to keep it for a collector's number or a proof. Each card is drawn from what its sheet
really got, with the offsets larger than life.

Clearing the browser's data erases your prints, so download a backup of each from the ⋯ menu.

## The rules

A *run* is one print's plan, block and sheets, and the *shelf* is all your prints. A sheet *matches*
if it has every planned pass in the planned ink, within the tolerance and unsmudged, and isn't set
aside. It's *good* if it's like that so far, and has missed no pass that's carved away. The four
*series* are the edition, the B.A.T., the A/Ps and the P/Ps, in that order.

Each subject lists what's proved and then what's only tested. The last says where the proofs stop.

### Printing and carving

These rules are proved.

- **No sheet can receive a pass whose surface has been carved away.** Nor can it lose that pass or
  have its ink changed. Nothing turns the block back.
- Until numbering, any dry sheet that lacks the pass on the press can get it, unless it's set aside.
  It may have missed an earlier pass. The new one counts as clean and on the marks until you note
  otherwise.
- A pass has to be on at least one sheet before it's carved away, or is the last of a numbered run.
- The carving check lists just the sheets that lack the pass. It calls the good ones a loss, and lists
  apart those that would be good if they were put back. Its supply counts just the sheets that will
  still be good, against the edition and all its proofs, of which the B.A.T. is one.
- A carving that leaves a good sheet behind, or too few of them, is refused unless that very loss has
  been accepted.

These are only tested.

- The page asks before it prints a sheet that missed the previous pass. It also asks whether wet ink
  is dry, and records the shorter drying time if it is.
- Printing several sheets saves all of them or none. Sheets hang in the order of their numbers.
- The supply is shown as tight when there are fewer spare sheets than passes to come.
- A loss has to be ticked again, at a carving or at numbering, if another window changes a sheet that
  the check counts or the planned size of any series.

### Notes and plans

These rules are proved.

- Alignment is a pass's straight-line distance from the marks, and the tolerance itself is allowed.
  So with 0.5 mm, two colors may be 1 mm apart. Any smudge spoils a sheet.
- Two inks are the same only if their colors and their exact names are, so "deep teal" for "Deep
  teal" makes a variant.
- Until numbering, you can correct a pass's alignment, smudge and drying time, set a sheet aside, and
  revise the tolerance and, where no promise is in the way, the size of each series.
- Corrections leave no trace, so clearing a smudge or loosening the tolerance lets a spoiled sheet
  back in. It becomes good again only if you correct its notes or ink, take its pass back, put it
  back or revise the plan.
- A change to a run touches only what it names, and a refused one touches nothing. So entering an
  offset leaves a smudge as it was, and renaming an ink leaves its color.
- Revising a plan never changes the planned ink of a pass that a sheet has.

These are only tested.

- A plan has a B.A.T. or none, and 0 to 50 each of A/Ps and P/Ps. A new print needs sheets for them
  all. The paper, sheet size, printer and publisher are optional, and can be of any length.
- An entry is saved however its field is left. A field that refuses a number gives its range and
  decimal places, and does so afterward if it was left by a reload.
- Undo and redo change only the field that the cursor is in. Moves have no undo.
- Escape or a reload asks before it discards a changed plan, and *Cancel* doesn't.

### Which sheet gets which mark

These rules are proved.

- **Every sheet in the edition, and every marked proof, has the same colors in the same order, and
  is within the tolerance.** It has every planned pass, and none is smudged.
- **No series has a gap or a repeat.** Its numbers run from 1 to its real size, which each mark is out
  of, and no sheet has two.
- The sheets that match fill each series before the next gets any, and that alone settles the sizes.
  So planning proofs never makes the edition smaller, and keeping a sheet changes the size of no
  series.
- Once the kept sheets have their places, the best aligned of the rest fill the free ones in order,
  and in a tie the lower sheet number wins. Each series is in order of alignment, apart from sheets
  that have the numbers that they were kept for.
- Matching sheets that are left over are extras, or unnumbered artist's proofs if no proofs are
  planned.

### Keeping a sheet for a number or a proof

These rules are proved.

- Until numbering, any sheet, even a spoiled one, can be released, or kept for one thing in place of
  any other. That has to be a planned kind of proof, or a number of the planned edition that's free or
  already its own.
- **No change promises a number to a second sheet, or takes a promised number out of the plan.** A
  spoiled or set-aside sheet holds its number too. Promises stop a new plan only if it would leave out
  a number that's in the plan now. If a kind of proof leaves the plan, its sheets stay kept until
  they're released.
- A sheet that matches gets its number if the edition reaches that far, even if better aligned sheets
  are left out. An earlier version could keep several sheets for one number, and then the best aligned
  that matches gets it.
- A sheet that matches gets its proof unless that series has no room. Better aligned sheets that are
  kept for it may fill it, and it has no places if it has left the plan or the earlier series need
  every sheet. A sheet that misses its number or its proof is placed with the rest.
- The carving check picks out just the kept sheets that it would leave behind, good or not. The
  numbering check names just those that won't get what they're kept for. Neither needs a tick.

These are only tested.

- A refusal names each sheet that's in the way, so that you can release it first. A blank in the
  number's field is refused, and releases nothing.
- Old shelves and backups that have a number promised twice, or outside the plan, still open, take
  other changes and can be numbered.
- The record, the CSV and the certificates don't say that a number was asked for.

### Numbering

These rules are proved.

- Numbering gives each sheet just the mark, kind, notes and remark that it had in the draft shown, or
  else is refused. The heading isn't compared, so another window's new title, artist, tolerance, paper,
  sheet size or makers don't stop it by themselves, and go on the record and the certificates.
- If numbering leaves a good sheet behind, or any series short or empty, it's refused unless that very
  loss has been accepted. Once a sheet has the last pass, only this or a changed draft can stop it.
- The numbering check lists just the set-aside sheets that would be good if they were put back. They
  are lost for good, but need no tick.
- A run can end early just when two or more passes are carved away and no sheet has the next. That
  has to be chosen. The run is then numbered as if only the carved passes had been planned. That
  loses no good sheet, and those that missed a carved pass need no new tick.
- Once a run is numbered, nothing changes it.

These are only tested.

- *Edition* offers the early ending. Until *Number them*, nothing changes, and the pass on the press
  can still be printed. Afterward the sheets are drawn as a print of that many passes would be. To
  finish on the pass on the press instead, remove the later passes from the plan.
- If the window hears of a new order while the numbering check is open, the check lists it.

### The record and the certificates

These rules are proved.

- The record has every sheet once, with a mark or under the right kind. A sheet that skipped a pass or
  has another ink is a variant, unless it's set aside. The record's table begins with the same marks
  and sheets.
- Once a run is numbered, each marked sheet has a certificate, in the record's order, and no two share
  a sheet or a mark. A draft has none.
- **Every certificate counts each sheet that has any ink exactly once,** under its series or its
  kind, and gives their total. A blank sheet isn't counted, even if it's set aside.

These are only tested, as are the rest of the table and the CSV.

- The record names a trial ink in the sheet's notes. If only the color differs, it just says that the
  pass isn't in the planned ink.
- The record leaves out a series that wasn't planned. Extras are listed by sheet number, and have no
  mark on their cards.
- A certificate gives its sheet's number, leaves out a count of none, and spells out initials, as in
  "2 artist's proofs (A/P)". It takes one upright page with margins of up to half an inch, and long
  texts are set in smaller type.
- No notice changes what's printed.

### The shelf and backups

These rules are proved, whatever you press.

- While a print stays on the shelf, no change turns its block back, alters its carved passes or
  touches its numbered run.
- No control can carve or number without meeting the rules above on losses and the draft. The
  examples and opened backups arrive with their carving and numbering already done.
- A print is deleted, or a pass taken back, only after a yes to a question.
- No change touches two prints, and no two prints are saved under one id.
- Each print has an identity, which never changes. The shelf refuses a print just when it already has
  one with that identity.

These are only tested.

- A new print gets an identity of its own, and a backup carries its print's. So a backup is refused
  while its print is on the shelf, whatever its age, and even after a renaming or a stay in another
  browser. Once you delete the print, the backup opens as it was saved. A different print with the same
  title still opens.
- The examples, and prints from before there were identities, go by their title and artist, and keep
  that identity when they're renamed. So every browser's Heron at Dusk is the same print. A print that
  an earlier version shelved twice stays twice.
- A shelf or a backup is turned down as it's read if its passes are out of order, if two prints share
  an id, or if its marked sheets are too many or too few, or have a repeat or one that doesn't match.
  A damaged shelf is turned down whole. Its text is kept, but none of its prints are opened.

### Saving, and two windows

These rules are proved.

- A plan that's saved has both your edits and whatever another window has saved since its form opened.
- Each change stamps the shelf, so that its window can tell whether it's still there. Stamping never
  makes a change that the shelf has look lost, or another window's recent loss look saved.

These are only tested.

- A change is really saved, and a carving outlasts a browser that's killed a few seconds later.
- If two windows change the same part of a plan differently, the second is refused. Each field is a
  part, and the passes together are one.
- **Whatever another window does, a change is never lost without the page saying so.** When two save
  at once, the later save wipes out the other's change, even a carving. That change is then made again
  by the usual rules, as if it had come second.
- It's lost instead if the rules now refuse it, if the other window entered something else in the same
  field or deleted the print, if it's a deletion or a take-back, which need a yes, or if its window
  took over a minute to find out. The window then names the print and shows what's really saved. That
  notice stays until it's dismissed, even after a reload.
- If its window has been closed or reloaded, the change isn't made again. After three seconds every
  open window, or else the next that's opened, says that it may have been lost.
- If storage is full, the page says so and asks before it's left. With one window, making room saves
  everything. If another window saves first, this one is out of date. It says so and refuses every
  change, but still gives backups of what it shows. It offers to discard its unsaved changes, which
  reloads the page without asking, and it then works as usual.

### Where the proofs stop

- **They stop at the screen.** Lists, marks and counts are proved as they're worked out. Everything
  that's drawn or worded is only tested, including that a check opens at all, the flaws on a card,
  dragging and when ink is dry.
- **They stop at the controls.** It's only tested that each passes on the right print, sheet and
  value, that a loss counts as accepted only when its box is ticked, and that a yes was to the right
  question. So is that the plan's form hands on what it opened with and what was typed, and that
  numbering is given the draft that's on the screen.
- **They stop at the browser's storage.** They're about each change that a window makes, and take on
  trust that it's stored as it was made. They don't cover a change that's wiped out or discarded.
- **They stop at code that replaces a whole run.** There's none today. If some were added, it could
  drop notes, promised numbers and the pass on the press, and every proof would still pass.

## Limits

- The page knows only what it's told. Carving and numbering can't be undone.
- A run has up to 200 sheets, and 2 to 12 passes.
- Stet's pages are experimental, and this one has only been tried in Chromium. That takes 2 seconds to
  prepare 11 certificates of five passes for printing, and over a minute for 200 of twelve.
- A card that's dropped outside the board goes to the nearest line, and so may be printed or set aside.
- An ink's name can't be corrected once its pass is carved away.
- Undo does nothing in a field if another has been typed in since.
- A certificate's date follows the time zone where it's printed.
- A title of 80 Chinese or Japanese characters gives no backup.
- Deleting a print and opening an older backup can turn its block back and give a second edition. So
  can opening a backup in another browser.
- A backup that's edited by hand is believed, if it passes the checks. They can't tell whether its
  history is true, or whether the best aligned and the kept sheets were given their places.
- A large damaged shelf can stop all saving, and the page can't download or clear it.
- A closed window's lost change is reported only if storage had room for a receipt of about 150 bytes.
- After an update, reload any tab that's still open, and don't roll back. An earlier version forgets a
  print's identity, planned proofs, paper, makers, kept sheets and promised numbers when it saves. It
  can't read a shelf that has a run that ended early or has a marked proof, and it doesn't notice when
  its own change is lost to another window.

## The code

    stet test              # runs the tests, some of them in Chromium
    stet test --scripts    # also kills a real browser, races two windows and counts printed pages
    stet prove             # proves the claims
    stet release           # writes the site to site/dist

The script in slow/ prints 200 certificates, and is run by hand. The page itself is in site/src.

| Files | What they hold |
|-|-|
| plan, color, sheet, matching, run, edition, record, certificate | A run's rules, with no vars or views |
| outlook, carving, numbering | What those two steps would cost, and accepting that |
| project, setup, shelf, stamps, step, change, obstacle | The shelf's rules, each change to it, and why one may not be made |
| lines, plan_input, ledger, words, examples | What a drop means, the plan's form, the table, the wording and the two examples |
| studio, pressing, backup, selection | What the controls call, and which print is open |
| journal, receipts, saved | Saving, and noticing a change that has been wiped out |
| notices | Every toast |
| typing/ | Entries that are unfinished or invalid, and undo |
| art/ | The pictures, tracing, and drawing sheets and the block |
| app, views/ | The page, and the claims about all its controls |

Every click that changes the shelf takes the same way to storage. *Add a sheet* calls `studio.attempt`
with a `Step`, which that puts in a `Change`. `journal.save` stamps the change and remembers it, and
`saved.save` applies it to the newest shelf and stores the result. If an `Obstacle` stops it,
`notices.refuse` says why. Nothing else writes the shelf but `saved.move_old_shelf`, which moves what
an earlier version saved. The page also stores the open print, receipts, and notices that have to
outlast a reload.

A file's tests are beside it, and a subject that spans several has a file of its own, such as
views/promises.tests. The helpers are in samples.tests, driver.tests, deeds.tests and windows.tests.
walkthrough.tests follows the example above.

The page uses Stet's look, sortable, data_table, uploads, icons, dialog, toasts, tabs and menus. It
leaves out extra/undo, since a carving can't be undone; extra/panes, since the sheet's panel has
nothing to gain from more width; and extra/zoomable's cropper, since a picture is fitted whole into
the frame. A certificate's counts are a plain list and not a data_table, since they have no headings
and mustn't turn into cards.
