# Reduction Print Edition Board

A web page that follows each sheet through the color passes of a reduction print, and then numbers
only the sheets that match. The block is carved further after each color, so a pass that a sheet
misses is lost for good. There's no server: prints are saved in the browser.

It's written in Stet, whose pages are experimental, and it has only been tried in Chromium.

    stet run --watch    # serves it at http://127.0.0.1:8080 (needs Node 22.15 or later)
    stet test           # runs the tests, some of them in Chromium
    stet prove          # proves the claims
    stet release        # writes the site to site/dist

## The owner's rules

The brief left these open, and the owner has settled them.

1. **A backup is refused while its print is on the shelf,** whatever its age, and even after a
   renaming or a stay in another browser. A different print with the same title still opens. Deleted
   prints and other browsers can't be known, so a backup can still give a second edition that way.
2. **The tolerance is measured from the marks.** With 0.5 mm, two colors may be 1 mm apart.
3. **Corrections leave no trace.** Until numbering, loosening the tolerance or clearing a smudge lets
   a spoiled sheet back in.
4. **A loss at numbering has to be ticked,** as at a carving: when a good sheet would be left behind,
   or the edition or a series of proofs would be smaller than planned, even empty. If it changes,
   it's ticked again.
5. **A run can end just after a carving,** while no sheet has the pass on the press and at least two
   are carved away. It's then numbered as if only the carved passes had been planned. Until *Number
   them*, nothing changes, and the pass on the press can still be printed.
6. **Ink names are compared exactly,** so "deep teal" for "Deep teal" makes a variant.
7. **The record names a trial ink,** in the sheet's notes. If only its color differs, the record just
   says that the pass isn't in the planned ink.
8. **A damaged shelf is turned down whole.** Its text is kept, but none of its prints are opened.
9. **The plan has proofs:** a B.A.T. or none, and 0 to 50 each of artist's proofs (A/P) and printer's
   proofs (P/P). The supply counts them, and a new print needs sheets for them. The paper, sheet
   size, printer and publisher are optional. Each is its own part when two tabs save.
10. **Only sheets that match get a mark.** They go to the edition until it's full, then the B.A.T.,
    the A/Ps and the P/Ps, and that alone settles each series' size. A mark is out of that real size.
    Those left over are extras, or unnumbered artist's proofs if no proofs are planned.
11. **A sheet can be kept for one planned kind of proof.** Each series first takes the matching
    sheets that are kept for it, as far as it has room. The rest fill the remaining places, in the
    order of the series. The best aligned go first, and have the lowest free numbers. The numbering
    check names each sheet that won't be what it's kept for, which needs no tick.
12. **The numbering check lists a set-aside sheet that would match if it were put back,** as lost for
    good. That needs no tick.
13. **Each sheet with a mark has a certificate** of one page, once the run is numbered. It counts
    every sheet that has any ink exactly once, and no two certificates share a sheet or a mark. Its
    count spells out the initials, as in "2 artist's proofs (A/P)".
14. **A sheet can be kept for a number instead,** from 1 to the planned edition size. It takes that
    number even if better aligned sheets are left out. The rest fill the free numbers from the lowest
    up, and then the proofs. In all else it's a kept sheet like any other. The record, the CSV and
    the certificates don't say that a number was asked for.
15. **Keeping a sheet for a number never changes the size of any series,** and with no sheet kept for
    a number, every sheet gets the mark that rules 10 and 11 give it.
16. **Another tab's new paper, sheet size, printer or publisher doesn't stop numbering.** It's the
    owner's own correction, so the record and the certificates get it.

## Using it

A first visit has two examples, one halfway through a pass and one finished.

1. **Plan.** *New print* takes the inks, their drying times, the edition's size, its proofs and
   the alignment tolerance. Give it a sketch or a photo, and it traces that into the block.
2. **Print.** Drag each sheet to the pass on the press. Or tap its peg and then the line, or press
   Space on its peg and use the arrows. Drag it back if that was a mistake.
3. **Note.** Click a sheet to record where a pass landed, a smudge, its drying time or a trial ink.
   Each card is drawn from what that sheet really got, with its offsets larger than life. You can
   keep the sheet for a collector's number, or for a proof if any are planned.
4. **Carve.** The page first lists the sheets that would be left behind, and says whether enough
   good ones remain. If the carving costs anything, you have to accept that.
5. **Number.** On the last pass, *Edition* sorts the sheets into the edition, proofs and variants.
   Just after a carving, it offers to end at the pass that was carved away instead. Number them, and
   print the record or download it as CSV.
6. **Certify.** A numbered run has *Certificates*. Show them all or choose one, and print what's
   shown. Turn off the browser's headers and footers. Chromium takes 2 seconds to prepare 11 of
   five passes, and over a minute for 200 of twelve.

Clearing the browser's data erases your prints, so download a backup from the ⋯ menu. A backup opens
as it was when it was saved. If its print is on the shelf, delete that first.

The examples, and prints that were begun before the page could tell prints apart, go by their title
and artist. They keep those as their identity when they're renamed. So every browser's Heron at Dusk
is the same print.

After an update, reload any tab that's still open, and don't roll back. An earlier version forgets a
print's identity, planned proofs, paper, makers, kept sheets and promised numbers when it saves. It
can't read a shelf that has a run that ended early, or that was numbered with a marked proof.

## The rules, and what's proved

These are proved for every run.

- **No sheet can receive a pass whose surface has been carved away.** Nor can it lose one or have
  that pass's ink changed, and no step turns the block back, not even an early ending. A run never
  refuses the pass on the press to a dry sheet that isn't set aside, unless it has it already or the
  run is numbered.
- **Every sheet in the edition, and every marked proof, has the same colors in the same order, and
  is within the tolerance.** It has every planned pass, and none is smudged.
- **Planning proofs or keeping sheets never makes the edition smaller.** It has as many sheets as
  were planned, or all that match if that's fewer. Each series is full before the next gets any.
- **Keeping a sheet for a number changes the size of no series.** Nor does keeping one for a proof.
- **A sheet that matches gets the number that it's kept for,** if the edition reaches that number. If
  several that match are kept for it, the best aligned gets it.
- **No series has a gap or a repeat.** Its numbers run from 1 to its size, and no sheet has two.
  Every sheet is listed once, with a mark or among the others. The record's table begins with those
  same marks and sheets.
- **Every certificate counts each sheet that has any ink exactly once,** under its series or its
  kind in the record, and gives their total. Each marked sheet has one, in the record's order, and
  no two share a sheet or a mark. A draft has none.
- Numbering puts the best aligned first in each series, apart from the sheets that have their kept
  numbers. Of two that are equally well aligned, the lower sheet counts as the better. A sheet that
  matches and is kept for a proof misses its series only if that's full of better kept sheets. Apart
  from the sheets that got what they were kept for, the best aligned take the earliest places. So with
  no sheet kept for a number, the marks are those of rules 10 and 11. The sheets that the check names
  as kept are just those that don't get it.
- Each of the others is of the right kind. One that skipped a pass, or has an ink of another name or
  color, is a variant unless it's set aside.
- A step changes only what it names, and a refused one changes nothing. So a spoiled sheet becomes
  good again only if you correct its notes or ink, take its pass back, put it back or revise the plan.
- An entry changes only what was entered, so an offset leaves a smudge, and an ink's name its color.
- Until it's numbered, a run never refuses a note on a pass that a sheet has, or to set a sheet aside,
  to release it or to keep it for a planned proof or number. It always refuses one that isn't planned.
  What a sheet is kept for replaces whatever it was kept for before.
- Before a carving, the sheets that are listed are just those that lack the pass. The ones called a
  loss are just the good ones among them, and the ones counted on are just those that will stay good.
  Those that would be good and waiting if they were put back are listed apart, and never as out.
- A carving that leaves a good sheet behind, or too few for the edition and its proofs, is refused
  unless that very loss has been accepted.
- Numbering gives just the draft that was shown. It's refused if any sheet or number would differ.
  If it leaves a good sheet behind or any series short, it's also refused unless that very loss has
  been accepted. Otherwise it's never refused once a sheet has the last pass. The set-aside sheets
  that it lists are just those that would be good if they were put back.
- A run can end early just when two or more passes are carved away and no sheet has the next. That
  drops only the passes that weren't printed, loses no good sheet, and has to have been chosen.
- Revising a plan never changes the planned ink of a pass that a sheet has.
- Saving a plan loses neither its edits nor what another tab has saved since its form opened.
- Once a run is numbered, no step changes it.

These are proved of the page, for all its handlers.

- No change to the shelf turns a saved print's block back, alters its carved passes or changes its
  numbered run, even by putting a fresh or an older run in its place. This doesn't cover notes or
  the pass on the press, since you may correct those.
- No two prints share an id, and no change touches two prints.
- No change adds a print with the identity of one that's on the shelf, or alters a print's identity.
  A print whose identity isn't there is never refused.
- The steps that delete a print and take a pass back come only after a yes to a question.
- Apart from making the examples, the step that carves a block is taken only by way of the check above.
  So are the steps that number a run.

### Where the proofs stop

- **At the browser's storage.** Only `change` and `remove` in saved.stet write to it, apart from
  `studio.open`, which remembers the open print, `entry.hold_notice`, which keeps a notice over a
  reload, and `move_old_shelf`, which moves what an earlier version saved. That those save what they
  should is only tested, as is that printing several sheets saves all or none, and that a carving
  outlasts a browser that's killed a few seconds later. If storage is full, the page says so and asks
  before it's left. A change can still be lost, even a carving, if two tabs save within a few
  milliseconds.
- **At a run that's replaced whole.** No handler does that, but one could drop the notes and the
  pass on the press that way, with no question, and leave every claim true.
- **At a backup.** It's only tested that it carries its print's identity and is opened under that,
  and that a new print gets one of its own. Twins that an earlier version shelved stay as they are.
- **At the views.** It's only tested that a control passes on the right print, sheet and value, that
  a loss counts as accepted only when its box is ticked, and that a yes was to the right question.
  So is that an entry is saved when its field goes, that a form remembers what it opened with, and
  that numbering is given the draft that's on the screen. So is that a certificate's page shows its
  own sheet, mark and counts.

A saved shelf or a backup is checked as it's read. It's turned down if its passes are out of order,
if its marked sheets are too many or too few, or have a repeat or one that doesn't match, or if two
prints share an id. That can't tell whether its history is true, or whether the best aligned and the
kept sheets were given their places.

The rest is only tested. That includes everything that's drawn or worded, the flaws on a card,
dragging, when ink is dry, the questions before a variant or wet ink, what the field for a number
refuses, the rest of the table, the CSV, that a new print has enough sheets, that a tick lapses if the
same shortage moves to another series, that a certificate fits its page, and several tabs at once.

The page knows only what it's told. A pass counts as clean and on the marks until you note otherwise.

## Where the brief was silent

- Alignment is each pass's straight-line distance from the marks, and the tolerance itself is allowed.
- Any smudge keeps a sheet out of the edition. Two inks are the same only if their names and their
  colors both are.
- A B.A.T. counts as one proof in the supply. The record leaves out a series that wasn't planned.
  Extras are listed by sheet number, and have no mark on their cards.
- Any sheet can be kept, even a spoiled one. If its kind of proof leaves the plan, it stays kept
  until it's released, and the numbering check names it. So it does if its number leaves the plan.
- Several sheets can be kept for one number, and the best aligned that matches gets it. If the
  edition comes out too short to reach a number, no sheet gets it. A sheet that misses its number is
  placed with the rest, and the numbering check names it. A blank in the number's field is refused,
  and releases nothing.
- A certificate also gives its sheet's number, and leaves out a count of none. A blank sheet isn't
  counted, even if it's set aside. The paper and the makers can be of any length, and long texts are
  set in smaller type. It's laid out for upright paper, with margins of up to half an inch.
- A sheet that missed a pass can still take later ones, as a variant.
- Printing over wet ink asks whether it's dry, and records the shorter drying time if it is.
- An accepted loss has to be accepted again if another tab changes any sheet that its check counts,
  or the planned size of any series.
- Numbering is refused if a sheet's notes or remark differ from the draft shown, even with the same
  numbers. If the tab hears of a new order while the check is open, the check lists it. A title or
  artist that another tab has saved doesn't stop it, and is what the record gets.
- The carving check lists a sheet that's set aside only if it lacks the pass on the press.
- At an early ending, sheets that missed the last carved pass are out already, and need no new tick.
  The sheets are then drawn as a print of that many passes would be.
- A field that refuses a number gives its range and decimal places. If it was left by a reload, that's
  said afterward.
- If two tabs change the same part of a plan differently, the second is refused. The passes count as
  one part. Escape or a reload asks before it discards a changed plan, and Cancel doesn't.
- Alignment, smudges, drying times, the tolerance, the edition's size and its proofs can be
  corrected until the edition is numbered. Carving and numbering can't be undone.
- A pass has to be printed on at least one sheet before it's carved away or is the last of a numbered
  run. To finish on the pass on the press, remove the later passes from the plan.
- The supply is shown as tight when there are fewer spare sheets than passes to come.
- Sheets hang in the order of their numbers. A run has up to 200 sheets, and 2 to 12 passes.

## The code

It's all in site/src, with each file's tests beside it. `stet test --scripts` also runs the scripts in
test/, which kill a real browser and count the pages that it prints. The one in slow/ prints 200
certificates, and is run by hand.

| Files | What they hold |
|-|-|
| plan, sheet, matching, run, edition, outlook, record, numbering, certificate, setup, project, shelf | The rules, with no vars or views |
| lines, draft, ledger, words | What a drop means, the plan's form, the table and the wording |
| saved, studio, pressing, backup | What's saved, and the actions that change it |
| art/ | The pictures, tracing, and drawing sheets and the block |
| views/ | The page |

It uses Stet's look, sortable, data_table, uploads, icons, dialog, toasts, tabs and menus. It leaves
out extra/undo, since undoing a carving would break the first rule; extra/panes, since the sheet's
panel has nothing to gain from more width; and extra/zoomable's cropper, since a picture is fitted
whole into the frame. A certificate's counts are a plain list and not a data_table, since they have
no headings and mustn't turn into cards.
