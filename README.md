# Reduction Print Edition Board

A web page that follows each sheet through the color passes of a reduction print, and then numbers
only the sheets that match. The block is carved further after each color, so a pass that a sheet
misses is lost for good. There's no server: prints are saved in the browser.

It's written in Stet, whose pages are experimental, and it has only been tried in Chromium.

    stet run --watch    # serves it at http://127.0.0.1:8080 (needs Node 22.15 or later)
    stet test           # runs the tests, some of them in Chromium
    stet prove          # proves the claims
    stet release        # writes the site to site/dist

## Using it

A first visit has two examples, one halfway through a pass and one finished.

1. **Plan.** *New print* takes the inks, their drying times, the edition's size and the alignment
   tolerance. Give it a sketch or a photo, and it traces that into the block.
2. **Print.** Drag each sheet to the pass on the press. Or tap its peg and then the line, or press
   Space on its peg and use the arrows. Drag it back if that was a mistake.
3. **Note.** Click a sheet to record where a pass landed, a smudge, its drying time or a trial ink.
   Each card is drawn from what that sheet really got, with its offsets larger than life.
4. **Carve.** The page first lists the sheets that would be left behind, and says whether enough
   good ones remain. If the carving costs anything, you have to accept that.
5. **Number.** On the last pass, *Edition* sorts the sheets into the edition, proofs and variants.
   Number them, and print the record or download it as CSV.

Clearing the browser's data erases your prints, so download a backup from the ⋯ menu. A backup opens
as a separate print, as it was when it was saved.

## The rules, and what's proved

These are proved for every run, in run.stet, edition.stet, record.stet and outlook.stet.

- **No sheet can receive a pass whose surface has been carved away.** Nor can it lose one or have
  that pass's ink changed, and no step turns the block back. A dry sheet that isn't set aside is
  never refused the pass on the press, unless it has it already or the run is numbered.
- **Every sheet in the edition has the same colors in the same order, and is within the tolerance.**
  It has every planned pass, and none is smudged. The edition has as many sheets as were planned, or
  all that match if that's fewer.
- **Edition numbers have no gaps or repeats.** They run from 1 to the edition's size, and no sheet
  has two. Every sheet is either in the edition or among the others.
- Before a carving, the sheets that are listed are just those that lack the pass, and the ones that
  are counted on are just those that will still be good.
- Revising a plan never changes the planned ink of a pass that a sheet has.
- Once a run is numbered, no step changes it.

It's also proved that the page deletes a print only after a yes to a question.

The rest is only tested. That includes everything that's drawn or worded, dragging, drying times,
which of the matching sheets get which numbers, what each proof or variant is called, the CSV,
saving, and several tabs at once. A saved print or a backup is checked as it's read, and is turned
down if its passes are out of order or its edition has a repeat or a sheet that doesn't match.

The page knows only what it's told. A pass counts as clean and on the marks until you note otherwise.

## Where the brief was silent

- Alignment is each pass's straight-line distance from the registration marks, and the tolerance
  itself is allowed. Two passes that are off in opposite directions may be up to twice that apart.
- Any smudge keeps a sheet out of the edition. Two inks are the same only if their names and their
  colors both are.
- If more sheets match than the edition needs, the best aligned are numbered, best first, and the
  rest are artist's proofs. If fewer match, the numbers are out of the smaller size.
- A sheet that missed a pass can still take later ones, as a variant.
- Printing over wet ink asks whether it's dry, and records the shorter drying time if it is.
- Alignment, smudges, drying times, the tolerance and the edition's size can be corrected until the
  edition is numbered. Carving and numbering can't be undone.
- A pass has to be printed on at least one sheet before it's carved away or the run is numbered. To
  finish early, remove the later passes from the plan before you carve.
- The supply is shown as tight when there are fewer spare sheets than passes to come.
- Sheets hang in the order of their numbers. A run has up to 200 sheets, and 2 to 12 passes.

## The code

It's all in site/src, with each file's tests beside it.

| Files | What they hold |
|-|-|
| plan, sheet, matching, run, edition, outlook, record | The rules, with no vars or views |
| lines, draft, ledger, words | What a drop means, the plan's form, the table and the wording |
| studio, pressing, backup | What's saved, and the actions that change it |
| art/ | The pictures, tracing, and drawing sheets and the block |
| views/ | The page |

It uses Stet's look, sortable, data_table, uploads, icons, dialog, toasts, tabs and menus. It leaves
out extra/undo, since undoing a carving would break the first rule; extra/panes, since the sheet's
panel has nothing to gain from more width; and extra/zoomable's cropper, since a picture is fitted
whole into the frame.
