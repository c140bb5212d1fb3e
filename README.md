# Reduction Print Edition Board

A web page that follows each sheet through the color passes of a reduction print, and then numbers
only the sheets that match. The block is carved further after each color, so a pass that a sheet
misses is lost for good. There's no server: prints are saved in the browser.

It's written in Stet, whose pages are experimental, and it has only been tried in Chromium.

    stet run --watch    # serves it at http://127.0.0.1:8080 (needs Node 22.15 or later)
    stet test           # runs the tests, some of them in Chromium
    stet prove          # proves the claims
    stet release        # writes the site to site/dist

## The owner's rules

The brief left these open, and the owner has settled them.

1. **A backup is refused while its print is on the shelf,** whatever its age, and even after a
   renaming or a stay in another browser. A different print with the same title still opens. Deleted
   prints and other browsers can't be known, so a backup can still give a second edition that way.
2. **The tolerance is measured from the marks.** With 0.5 mm, two colors may be 1 mm apart.
3. **Corrections leave no trace.** Until numbering, loosening the tolerance or clearing a smudge lets
   a spoiled sheet back in.
4. **A loss at numbering has to be ticked,** as at a carving: when a good sheet would be left behind,
   or the edition or a series of proofs would be smaller than planned, even empty. If it changes,
   it's ticked again.
5. **A run can end just after a carving,** while no sheet has the pass on the press and at least two
   are carved away. It's then numbered as if only the carved passes had been planned. Until *Number
   them*, nothing changes, and the pass on the press can still be printed.
6. **Ink names are compared exactly,** so "deep teal" for "Deep teal" makes a variant.
7. **The record names a trial ink,** in the sheet's notes. If only its color differs, the record just
   says that the pass isn't in the planned ink.
8. **A damaged shelf is turned down whole.** Its text is kept, but none of its prints are opened.
9. **The plan has proofs:** a B.A.T. or none, and 0 to 50 each of artist's proofs (A/P) and printer's
   proofs (P/P). The supply counts them, and a new print needs sheets for them. The paper, sheet
   size, printer and publisher are optional. Each is its own part when two tabs save.
10. **Only sheets that match get a mark.** They go to the edition until it's full, then the B.A.T.,
    the A/Ps and the P/Ps, and that alone settles each series' size. A mark is out of that real size.
    Those left over are extras, or unnumbered artist's proofs if no proofs are planned.
11. **A sheet can be kept for one planned kind of proof.** Each series first takes the matching
    sheets that are kept for it, as far as it has room. The rest fill the remaining places, in the
    order of the series. The best aligned go first, and have the lowest free numbers. The numbering
    check names each sheet that won't be what it's kept for, which needs no tick.
12. **The numbering check lists a set-aside sheet that would match if it were put back,** as lost for
    good. That needs no tick.
13. **Each sheet with a mark has a certificate** of one page, once the run is numbered. It counts
    every sheet that has any ink exactly once, and no two certificates share a sheet or a mark. Its
    count spells out the initials, as in "2 artist's proofs (A/P)".
14. **A sheet can be kept for a number instead,** from 1 to the planned edition size. It takes that
    number even if better aligned sheets are left out. The rest fill the free numbers from the lowest
    up, and then the proofs. In all else it's a kept sheet like any other. The record, the CSV and
    the certificates don't say that a number was asked for.
15. **Keeping a sheet for a number never changes the size of any series,** and with no sheet kept for
    a number, every sheet gets the mark that rules 10 and 11 give it.
16. **Another tab's new paper, sheet size, printer or publisher doesn't stop numbering.** It's the
    owner's own correction, so the record and the certificates get it.
17. **Whatever another window does, a change is never lost without the page saying so.** If two
    windows save at once, both changes should stay. If one can't, the window that made it names the
    print and shows what's really saved. That notice stays until it's dismissed.
18. **A window with unsaved changes is out of date once another has saved.** It says so and refuses
    every change, but still gives backups of what it shows. It offers to discard its unsaved changes,
    and then works as usual. With just one window, making room still saves everything.
19. **Undo and redo change only the field that the cursor is in.** Moves have no undo.
20. **No change promises a number to a second sheet, or takes a promised number out of the plan.** A
    spoiled or set-aside sheet holds its number too. The refusal names each sheet that's in the way,
    which can be released first. The carving check says what each sheet that it leaves behind is kept
    for, which needs no tick. Shelves and backups that already have such promises still open, take
    other changes, and are numbered by rule 14.
21. **No notice changes what's printed,** on the certificates or in the record.

## Using it

A first visit has two examples, one halfway through a pass and one finished.

1. **Plan.** *New print* takes the inks, their drying times, the edition's size, its proofs and
   the alignment tolerance. Give it a sketch or a photo, and it traces that into the block.
2. **Print.** Drag each sheet to the pass on the press. Or tap its peg and then the line, or press
   Space on its peg and use the arrows. Drag it back if that was a mistake.
3. **Note.** Click a sheet to record where a pass landed, a smudge, its drying time or a trial ink.
   Each card is drawn from what that sheet really got, with its offsets larger than life. You can
   keep the sheet for a collector's number, or for a proof if any are planned.
4. **Carve.** The page first lists the sheets that would be left behind, and says whether enough
   good ones remain. If the carving costs anything, you have to accept that.
5. **Number.** On the last pass, *Edition* sorts the sheets into the edition, proofs and variants.
   Just after a carving, it offers to end at the pass that was carved away instead. Number them, and
   print the record or download it as CSV.
6. **Certify.** A numbered run has *Certificates*. Show them all or choose one, and print what's
   shown. Turn off the browser's headers and footers. Chromium takes 2 seconds to prepare 11 of
   five passes, and over a minute for 200 of twelve.

Clearing the browser's data erases your prints, so download a backup from the ⋯ menu. A backup opens
as it was when it was saved. If its print is on the shelf, delete that first.

The examples, and prints that were begun before the page could tell prints apart, go by their title
and artist. They keep those as their identity when they're renamed. So every browser's Heron at Dusk
is the same print.

After an update, reload any tab that's still open, and don't roll back. An earlier version forgets a
print's identity, planned proofs, paper, makers, kept sheets and promised numbers when it saves. It
can't read a shelf that has a run that ended early, or that was numbered with a marked proof. It
also doesn't notice when one of its own changes is lost to another window.

## The rules, and what's proved

A *run* is one print's plan, block and sheets, and the *shelf* is all your prints. A sheet *matches*
if it has every planned pass in the planned ink, within the tolerance and unsmudged, and isn't set
aside. It's *good* if it's like that so far, and has missed no pass that's carved away. The four
*series* are the edition, the B.A.T., the A/Ps and the P/Ps.

Everything down to "Where the proofs stop" is proved. That part says what's only tested.

### Printing and carving

- **No sheet can receive a pass whose surface has been carved away.** Nor can it lose one or have
  that pass's ink changed. Nothing turns the block back, not even an early ending.
- Until numbering, any dry sheet that lacks the pass on the press can get it, unless it's set aside.
- The carving check lists just the sheets that lack the pass. It calls the good ones a loss, and
  lists apart those that would be good if they were put back. Its supply counts just the sheets that
  will still be good afterward.
- A carving that leaves a good sheet behind, or too few for the edition and its proofs, is refused
  unless that very loss has been accepted.
- Of the sheets that a carving would leave behind, the check picks out just those that are kept for
  a number or a proof.

### Notes and plans

- A change to a run touches only what it names, and a refused one touches nothing. So entering an
  offset leaves a smudge as it was, and renaming an ink leaves its color.
- A spoiled sheet becomes good again only if you correct its notes or ink, take its pass back, put it
  back or revise the plan.
- Until numbering, you can always note a pass that a sheet has, set a sheet aside or release it.
- Until numbering, any sheet can be kept for a proof or a number that's in the plan, and for no other,
  unless that number is another sheet's and not already its own. That replaces whatever it was kept
  for before.
- **No change to a run promises a number to a second sheet, or takes a promised number out of the
  plan.** Promises stop a new plan only if it would leave out a number that's in the plan now. Which
  sheets a refusal names is only tested.
- Revising a plan never changes the planned ink of a pass that a sheet has.
- If a plan is saved, it has both your edits and what another tab has saved since its form opened.

### Which sheet gets which mark

- **Every sheet in the edition, and every marked proof, has the same colors in the same order, and
  is within the tolerance.** It has every planned pass, and none is smudged.
- **No series has a gap or a repeat.** Its numbers run from 1 to its size, and no sheet has two.
- **Planning proofs never makes the edition smaller.** It has as many sheets as were planned, or all
  that match if that's fewer. Each series is full before the next gets any.
- **Keeping a sheet, for a number or for a proof, changes the size of no series.**
- **A sheet that matches gets the number that it's kept for,** if the edition reaches that number. If
  several that match are kept for it, the best aligned gets it.
- A sheet that matches gets the proof that it's kept for, unless that series has no room for it.
  Better aligned sheets that are kept for it may fill it. It has no places at all if it has left the
  plan, or if the earlier series need every sheet that matches.
- The remaining places go to the best aligned of the rest, in order. Each series is in order of
  alignment too, apart from the sheets that have their kept numbers. In a tie, the lower sheet number
  wins. So with no sheet kept for a number, the marks are those of rules 10 and 11.

### Numbering, the record and the certificates

- Numbering gives each sheet just the mark, kind and notes that it had in the draft shown, or else is
  refused. The record's heading isn't compared, so it gets another tab's newer title, tolerance, paper
  or makers.
- If numbering leaves a good sheet behind or any series short, it's refused unless that very loss has
  been accepted. Once a sheet has the last pass, only this or a changed draft can stop it.
- The numbering check names just the kept sheets that won't get what they're kept for, and just the
  set-aside sheets that would be good if they were put back.
- A run can end early just when two or more passes are carved away and no sheet has the next. That
  has to be chosen, drops only the passes that weren't printed, and loses no good sheet.
- Once a run is numbered, nothing changes it.
- The record has every sheet once, with a mark or under the right kind. One that skipped a pass, or
  has an ink of another name or color, is a variant unless it's set aside. The record's table begins
  with the same marks and sheets.
- **Every certificate counts each sheet that has any ink exactly once,** under its series or its
  kind, and gives their total. Each marked sheet has one, in the record's order, and no two share a
  sheet or a mark. A draft has none.

### The shelf, whatever you press

- While a print stays on the shelf, nothing turns its block back, alters its carved passes or changes
  its numbered run. Deleting it and opening an older backup can do all three, as rule 1 says.
- No change touches two prints, and no two prints are saved under one id.
- Each print has an identity, which never changes. The shelf refuses a print just when it already has
  one with that identity.
- A print is deleted, or a pass taken back, only after a yes to a question.
- No control can carve or number without meeting the rules above on losses and the draft. The
  examples and opened backups arrive with their carving and numbering already done.

### Where the proofs stop

- **At the screen.** The lists, marks and counts above are proved as they're worked out. It's only
  tested that the checks, the record and the certificates show them, and that a check opens at all.
- **At the controls.** It's only tested that each passes on the right print, sheet and value, that a
  loss counts as accepted only when its box is ticked, and that a yes was to the right question. So
  is that an entry is saved when its field closes, that the plan's form hands on what it opened with
  and what was typed, and that numbering is given the draft that's on the screen.
- **At the browser's storage.** It's only tested that a change is really saved, that printing several
  sheets saves all or none, and that a carving outlasts a browser that's killed a few seconds later.
  If storage is full, the page says so and asks before it's left. Only `change` and `remove` in
  saved.stet write the shelf, apart from `move_old_shelf`, which moves what an earlier version saved.
  The page also stores the open print, notices that have to outlast a reload, and receipts.
- **At two windows.** The shelf's rules are about each change that a window makes, and a change
  that's made again meets them too. But another window's save can wipe one out, even a carving, and
  so can discarding what's unsaved. Rules 17 and 18 are only tested, apart from this: stamping the
  shelf never makes a change that it has look lost, or another window's recent loss look saved.
- **At a backup.** It's only tested that it carries its print's identity and is opened under that,
  and that a new print gets one of its own. A print that an earlier version shelved twice stays twice.
- **At code that replaces a whole run.** There's none today. If some were added, it could drop notes,
  promised numbers and the pass on the press with no question, and every proof would still pass.

A saved shelf or a backup is checked as it's read. It's turned down if its passes are out of order,
if its marked sheets are too many or too few, or have a repeat or one that doesn't match, or if two
prints share an id. That can't tell whether its history is true, or whether the best aligned and the
kept sheets were given their places.

The rest is only tested. That includes everything that's drawn or worded, the flaws on a card,
dragging, when ink is dry, the questions before a variant or wet ink, what the field for a number
refuses, the rest of the table, the CSV, that a new print has enough sheets, that a tick lapses if the
same shortage moves to another series, that a certificate fits its page, that no notice is printed,
undo and redo, and several tabs at once.

The page knows only what it's told. A pass counts as clean and on the marks until you note otherwise.

## Where the brief was silent

- Alignment is each pass's straight-line distance from the marks, and the tolerance itself is allowed.
- Any smudge keeps a sheet out of the edition. Two inks are the same only if their names and their
  colors both are.
- A B.A.T. counts as one proof in the supply. The record leaves out a series that wasn't planned.
  Extras are listed by sheet number, and have no mark on their cards.
- Any sheet can be kept, even a spoiled one. If its kind of proof leaves the plan, it stays kept
  until it's released, and the numbering check names it.
- If an earlier version kept several sheets for one number, the best aligned that matches gets it. If
  the edition doesn't reach a number, no sheet gets it. A sheet that misses its number is placed with
  the rest, and the numbering check names it. A blank in the number's field is refused, and releases
  nothing.
- The carving check names kept proofs as well as numbers, and spoiled or set-aside sheets as well as
  good ones.
- A change that another window's save wipes out is made again, as if it had come second. It's lost
  instead if the rules now refuse it, if the other window entered something else in the same field, if
  it's a deletion or takes a pass back, which need a yes, or if its window took over a minute to find
  out. A change to a print that another window has just deleted is lost too. Its notice outlasts a
  reload.
- If the window that lost a change has been closed or reloaded, the change isn't made again. After
  three seconds every open window, or else the next that's opened, says that it may have been lost.
  That needs room in storage for a receipt of about 150 bytes.
- Discarding unsaved changes reloads the page, and doesn't ask first.
- Undo does nothing in a field if another has been typed in since.
- A certificate also gives its sheet's number, and leaves out a count of none. A blank sheet isn't
  counted, even if it's set aside. The paper and the makers can be of any length, and long texts are
  set in smaller type. It's laid out for upright paper, with margins of up to half an inch.
- A sheet that missed a pass can still take later ones, as a variant.
- Printing over wet ink asks whether it's dry, and records the shorter drying time if it is.
- An accepted loss has to be accepted again if another tab changes any sheet that its check counts,
  or the planned size of any series.
- Numbering is refused if a sheet's notes or remark differ from the draft shown, even with the same
  numbers. If the tab hears of a new order while the check is open, the check lists it. A title or
  artist that another tab has saved doesn't stop it, and is what the record gets.
- The carving check lists a sheet that's set aside only if it lacks the pass on the press.
- At an early ending, sheets that missed the last carved pass are out already, and need no new tick.
  The sheets are then drawn as a print of that many passes would be.
- A field that refuses a number gives its range and decimal places. If it was left by a reload, that's
  said afterward.
- If two tabs change the same part of a plan differently, the second is refused. The passes count as
  one part. Escape or a reload asks before it discards a changed plan, and Cancel doesn't.
- Alignment, smudges, drying times, the tolerance, the edition's size and its proofs can be
  corrected until the edition is numbered. Carving and numbering can't be undone.
- A pass has to be printed on at least one sheet before it's carved away or is the last of a numbered
  run. To finish on the pass on the press, remove the later passes from the plan.
- The supply is shown as tight when there are fewer spare sheets than passes to come.
- Sheets hang in the order of their numbers. A run has up to 200 sheets, and 2 to 12 passes.

## The code

It's all in site/src, with each file's tests beside it. `stet test --scripts` also runs the scripts in
test/, which kill a real browser, race two of its windows and count the pages that it prints. The one
in slow/ prints 200 certificates, and is run by hand.

| Files | What they hold |
|-|-|
| plan, sheet, matching, run, edition, outlook, record, numbering, certificate, setup, project, shelf, step, change, stamps | The rules, with no vars or views |
| lines, draft, ledger, words | What a drop means, the plan's form, the table and the wording |
| saved, studio, pressing, backup | What's saved, and the actions that change it |
| journal, receipts | Noticing a change that another window's save has wiped out |
| art/ | The pictures, tracing, and drawing sheets and the block |
| views/ | The page |

It uses Stet's look, sortable, data_table, uploads, icons, dialog, toasts, tabs and menus. It leaves
out extra/undo, since undoing a carving would break the first rule; extra/panes, since the sheet's
panel has nothing to gain from more width; and extra/zoomable's cropper, since a picture is fitted
whole into the frame. A certificate's counts are a plain list and not a data_table, since they have
no headings and mustn't turn into cards.
