// A print run: one block, and the sheets that are printed from it. Other files can read a Run, but
// can change it only through the methods here, each of which has to keep the type's claims.
import json { Json }
import ./edition { Edition }
import ./matching { is_good, matches }
import ./plan { Plan, SheetCount, max_sheets }
import ./sheet { Impression, InkNote, Note, Notes, Purpose, Sheet }

// `surface` is the pass that the block can print now. Every pass before it has been carved away.
// If the run ended early, that's every pass that's left in its plan.
pub type Run {
  pub readonly plan: Plan,
  pub readonly surface: Size,
  pub readonly sheets: List<Sheet>,
  pub readonly edition: Edition? = none,
}
  claim @surface <= @plan.passes.size and @sheets.size <= max_sheets
  claim if @surface == @plan.passes.size {
    @edition is not none and every sheet in @sheets { not sheet.has_pass(@surface) }
  }
  claim every at, sheet in @sheets { sheet.number == at + 1 and is_in_order(sheet, @surface) }
  claim if @edition is some(it) { edition.is_sound(it.positions, @sheets, @plan) }
  claim if @edition is some(it) {
    it.positions.size == min(@plan.sheets_needed(), @sheets.count(sheet => matches(sheet, @plan)))
  }
  claim every method { respects_carving(old self, self) }
  // Once the edition is numbered, nothing changes.
  claim every method {
    if old @edition is not none { identical(self, old self) }
  }
  claim every method {
    if fails { identical(self, old self) }
  }
  // A smudge or an offset stands until it's noted afresh, or its pass is taken back.
  claim every method except [note, take_back] { keeps_notes(old self, self) }
  // A spoiled sheet becomes good again only if the publisher corrects it or the plan.
  claim every method except [note, take_back, change_ink, set_aside, revise] {
    every at, was in old @sheets {
      is_good(was, old @plan, old @surface) or not is_good(@sheets[at], @plan, @surface)
    }
  }
  // These are rules of a change and not of every Run, since earlier versions saved double promises
  // and ones outside the plan, and those runs still have to open.
  claim every method { promises_nothing_twice(old self, self) }
  claim every method { strands_no_promise(old self, self) }

pub Run is Json

// Why a run doesn't allow a change.
pub type Refusal =
  | numbered
  | no_such_sheet
  | carved_away(pass: Size)
  | not_cut_yet(pass: Size)
  | already_printed
  | not_printed
  | set_aside
  | still_wet
  | nothing_printed
  | last_pass
  | loss_not_accepted
  | passes_remain
  | cannot_end_early
  | draft_changed
  | numbering_loss_not_accepted
  | too_many_sheets
  | pass_is_fixed
  | proof_not_planned
  | number_not_planned(edition_size: SheetCount)
  | number_taken(wanted: SheetCount, holders: List<Int>)
  | promises_left_out(edition_size: SheetCount, promises: List<Promise>)

// A number of the edition, and a sheet that's kept for it.
pub data Promise { wanted: SheetCount, sheet: Int }

// The sheet has no pass twice, none out of order, and none that the block hasn't reached.
fn is_in_order(sheet: Sheet, surface: Size) -> Bool {
  every later, impression in sheet.impressions {
    impression.pass <= surface
      and every earlier in 0..later { sheet.impressions[earlier].pass < impression.pass }
  }
}

// The block never grows back, and no sheet gains or loses a pass that had been carved away.
pub spec fn respects_carving(before: Run, after: Run) -> Bool {
  after.surface >= before.surface
    and after.sheets.size >= before.sheets.size
    and every at, sheet in after.sheets {
      was = if at < before.sheets.size { before.sheets[at].impressions } else { [] }
      keeps_carved(was, sheet.impressions, before.surface)
        and keeps_carved(sheet.impressions, was, before.surface)
    }
}

// Each impression in `these` from before `surface` is in `those` too, in the same place and ink.
spec fn keeps_carved(these: [Impression], those: [Impression], surface: Int) -> Bool {
  every at, it in these {
    if it.pass < surface {
      at < those.size and those[at].pass == it.pass and those[at].ink == it.ink
    }
  }
}

// Every impression is still there, with the same offset and smudge.
spec fn keeps_notes(before: Run, after: Run) -> Bool {
  every at, sheet in before.sheets {
    every layer, was in sheet.impressions {
      at < after.sheets.size
        and after.sheets[at].impressions.get(layer) is some(it)
        and it.notes.offset == was.notes.offset
        and it.notes.is_smudged == was.notes.is_smudged
    }
  }
}

// A sheet that has been promised a number since `before` is the only one that's kept for it.
spec fn promises_nothing_twice(before: Run, after: Run) -> Bool {
  every at, sheet in after.sheets {
    sheet.kept_number is none
      or sheet.kept_number == before.sheets.get(at)?.kept_number
      or every other, it in after.sheets { other == at or it.kept_number != sheet.kept_number }
  }
}

// A promised number is in the plan, unless it was promised and outside the plan already.
spec fn strands_no_promise(before: Run, after: Run) -> Bool {
  every at, sheet in after.sheets {
    if sheet.kept_number is some(wanted) and wanted > after.plan.edition_size {
      before.sheets.get(at)?.kept_number == wanted and wanted > before.plan.edition_size
    }
  }
}

// The two runs are the same, apart from the sheet that has this number.
spec fn only_sheet_differs(before: Run, after: Run, number: Int) -> Bool {
  (after.plan, after.surface, after.edition) == (before.plan, before.surface, before.edition)
    and after.sheets.size == before.sheets.size
    and every at, sheet in after.sheets { sheet.number == number or sheet == before.sheets[at] }
}

// The two runs are the same, apart from the impression of this pass on this sheet.
spec fn only_impression_differs(before: Run, after: Run, number: Int, pass: Int) -> Bool {
  only_sheet_differs(before, after, number)
    and before.sheet(number) is some(was)
    and after.sheet(number) is some(sheet)
    and sheet == Sheet { ..was, impressions: sheet.impressions }
    and sheet.impressions.size == was.impressions.size
    and every at, it in was.impressions { it.pass == pass or sheet.impressions[at] == it }
}

// The run isn't numbered, and has this sheet.
spec fn is_open_sheet(run: Run, number: Int) -> Bool {
  run.edition is none and 1 <= number <= run.sheets.size
}

// That sheet also has this pass.
spec fn is_open_impression(run: Run, number: Int, pass: Int) -> Bool {
  is_open_sheet(run, number) and any it in run.sheets[number - 1].impressions { it.pass == pass }
}

pub fn Run.new(plan: Plan, sheet_count: SheetCount) -> Run {
  claim result.plan == plan and result.surface == 0 and not result.is_numbered()
  claim result.sheets.size == sheet_count
  claim every sheet in result.sheets { sheet == Sheet { number: sheet.number } }

  Run { plan, surface: 0, sheets: List.filled_by(sheet_count, at => Sheet { number: at + 1 }) }
}

pub fn Run.sheet(self, number: Int) -> read Sheet? {
  if number < 1 { return none }
  @sheets.get(number - 1)
}

pub fn Run.passes_to_come(self) -> Int { @plan.passes.size - 1 - @surface }

pub fn Run.is_on_last_pass(self) -> Bool {
  claim result == (@surface + 1 == @plan.passes.size)

  @passes_to_come() == 0
}

// How many passes a sheet has to have by now, since it can no longer get them.
pub fn Run.passes_due(self) -> Size {
  if @is_numbered() { @surface + 1 } else { @surface }
}

// Whether any sheet has the pass on the press.
pub fn Run.has_been_printed(self) -> Bool { @sheets.any(sheet => sheet.has_pass(@surface)) }

pub fn Run.is_numbered(self) -> Bool { @edition is not none }

// A run can end just after a carving, as when the block cracks.
pub fn Run.can_end_early(self) -> Bool {
  claim result
    == (@edition is none and @surface >= 2 and every sheet in @sheets {
      every it in sheet.impressions { it.pass < @surface }
    })

  not @is_numbered() and @surface >= 2 and not @has_been_printed()
}

// The plan that the run would be numbered by, if it ended now.
pub fn Run.final_plan(self) -> Plan {
  claim result == Plan { ..@plan, passes: result.passes }
  claim result.passes.size == if @can_end_early() { @surface } else { @plan.passes.size }
  claim every at, pass in result.passes { pass == @plan.passes[at] }

  if @can_end_early() { Plan { ..@plan, passes: @plan.passes[..@surface] } } else { @plan }
}

fn Run.check_open(self) {
  if @is_numbered() { fail Refusal.numbered }
}

// Finds a sheet that's about to be changed.
fn Run.position(self, number: Int) -> Size {
  @check_open()
  if not 1 <= number <= @sheets.size { fail Refusal.no_such_sheet }
  number - 1
}

fn Run.check_surface(self, pass: Size) {
  @check_open()
  if pass < @surface { fail Refusal.carved_away(pass) }
  if pass > @surface { fail Refusal.not_cut_yet(pass) }
}

fn Run.check_printed(self) {
  if not @has_been_printed() { fail Refusal.nothing_printed }
}

// Prints a pass on a sheet, in the planned ink. It counts as clean until it's noted otherwise.
pub fn Run.print(edit self, number: Int, pass: Size, now: Moment) {
  spec is_ready = (old self).sheet(number) is some(sheet)
    and not (sheet.is_set_aside or sheet.has_pass(pass) or sheet.is_wet(now))
  claim succeeds == (pass == old @surface and is_ready and not old @is_numbered())
  claim if succeeds { @sheets[number - 1].has_pass(pass) }
  claim only_sheet_differs(old self, self, number)
  claim if succeeds {
    (was, sheet, due) = (old @sheets[number - 1], @sheets[number - 1], @plan.passes[pass])
    clean = Impression { pass, ink: due.ink, printed_at: now, notes: Notes { drying: due.drying } }
    sheet == Sheet { ..was, impressions: sheet.impressions }
      and sheet.impressions == was.impressions + [clean]
  }

  at = @position(number)
  @check_surface(pass)
  if @sheets[at].has_pass(pass) { fail Refusal.already_printed }
  if @sheets[at].is_set_aside { fail Refusal.set_aside }
  if @sheets[at].is_wet(now) { fail Refusal.still_wet }

  planned = @plan.passes[pass]
  notes = Notes { drying: planned.drying }
  @sheets[at].impressions.push(Impression { pass, ink: planned.ink, printed_at: now, notes })
}

// Strikes out a pass that was recorded by mistake, which can only be the one on the press.
pub fn Run.take_back(edit self, number: Int, pass: Size) {
  claim succeeds == (is_open_impression(old self, number, pass) and pass == old @surface)
  claim only_sheet_differs(old self, self, number)
  claim if succeeds {
    (was, sheet) = (old @sheets[number - 1], @sheets[number - 1])
    sheet == Sheet { ..was, impressions: sheet.impressions }
      and sheet.impressions == was.impressions.filter(it => it.pass != pass)
  }

  at = @position(number)
  @check_surface(pass)
  if @sheets[at].impressions.last()?.pass != pass { fail Refusal.not_printed }
  @sheets[at].impressions.pop()
}

// Cuts away `pass`. Naming it means that a second press, or a stale tab, can't cut the next one
// too.
pub fn Run.carve(edit self, pass: Size) {
  claim if succeeds { pass == old @surface and @surface == pass + 1 }
  claim (@plan, @sheets, @edition) == old (@plan, @sheets, @edition)

  // No surface is cut away before it has printed anything.
  claim if succeeds {
    any sheet in @sheets { sheet.has_pass(pass) }
  }

  @check_surface(pass)
  if @is_on_last_pass() { fail Refusal.last_pass }
  @check_printed()
  @surface += 1
}

// Notes can be corrected after a carving, since a smudge may only be seen later.
pub fn Run.note(edit self, number: Int, pass: Size, note: Note) {
  claim succeeds == is_open_impression(old self, number, pass)
  claim if succeeds {
    only_impression_differs(old self, self, number, pass)
      and every at, was in old @sheets[number - 1].impressions {
        if was.pass == pass {
          @sheets[number - 1].impressions[at]
            == Impression { ..was, notes: note.applied_to(was.notes) }
        }
      }
  }

  at = @position(number)
  layer = @sheets[at].impressions.find_where(it => it.pass == pass) else fail Refusal.not_printed
  edit impression = @sheets[at].impressions[layer]
  impression.notes = note.applied_to(impression.notes)
}

// Records that the pass on the press was printed on this sheet in another ink.
pub fn Run.change_ink(edit self, number: Int, pass: Size, note: InkNote) {
  claim succeeds == (is_open_impression(old self, number, pass) and pass == old @surface)
  claim if succeeds {
    only_impression_differs(old self, self, number, pass)
      and every at, was in old @sheets[number - 1].impressions {
        if was.pass == pass {
          @sheets[number - 1].impressions[at] == Impression { ..was, ink: note.applied_to(was.ink) }
        }
      }
  }

  at = @position(number)
  @check_surface(pass)
  layer = @sheets[at].impressions.find_where(it => it.pass == pass) else fail Refusal.not_printed
  edit impression = @sheets[at].impressions[layer]
  impression.ink = note.applied_to(impression.ink)
}

pub fn Run.mark_dry(edit self, number: Int, now: Moment) {
  claim succeeds == is_open_sheet(old self, number)

  // Only the top layer's drying time changes.
  claim if succeeds {
    top = old @sheets[number - 1].impressions.last()?.pass else 0
    only_impression_differs(old self, self, number, top)
      and every at, was in old @sheets[number - 1].impressions {
        it = @sheets[number - 1].impressions[at]
        it == Impression { ..was, notes: Notes { ..was.notes, drying: it.notes.drying } }
      }
  }

  claim if succeeds { not @sheets[number - 1].is_wet(now) }

  at = @position(number)
  count = @sheets[at].impressions.size
  if count > 0 { @sheets[at].impressions[count - 1].mark_dry(now) }
}

pub fn Run.set_aside(edit self, number: Int, is_set_aside: Bool) {
  claim succeeds == is_open_sheet(old self, number)
  claim only_sheet_differs(old self, self, number)
  claim if succeeds {
    @sheets[number - 1] == Sheet { ..old @sheets[number - 1], is_set_aside }
  }

  @sheets[@position(number)].is_set_aside = is_set_aside
}

pub fn Run.set_remark(edit self, number: Int, remark: Str) {
  claim succeeds == is_open_sheet(old self, number)
  claim only_sheet_differs(old self, self, number)
  claim if succeeds {
    @sheets[number - 1] == Sheet { ..old @sheets[number - 1], remark }
  }

  @sheets[@position(number)].remark = remark
}

// Keeps a sheet for one thing in place of any other, or with none releases it.
pub fn Run.keep(edit self, number: Int, purpose: Purpose?) {
  spec is_planned = match purpose {
    some(:proof(kind)) => old @plan.places_in(kind) > 0
    some(:number(wanted)) => 1 <= wanted <= old @plan.edition_size
    none => true
  }

  spec is_taken = purpose is some(:number(wanted))
    and (old self).sheet(number)?.kept_number != wanted
    and any other in old @sheets { other.kept_number == wanted }

  claim succeeds == (is_open_sheet(old self, number) and is_planned and not is_taken)
  claim only_sheet_differs(old self, self, number)
  claim if succeeds {
    (was, sheet) = (old @sheets[number - 1], @sheets[number - 1])
    sheet == Sheet { ..was, kept_for: sheet.kept_for, kept_number: sheet.kept_number }
      and sheet.purpose() == purpose
  }

  at = @position(number)
  var sheet = Sheet { ..@sheets[at], kept_for: none, kept_number: none }
  match purpose {
    some(:proof(kind)) => {
      if @plan.places_in(kind) == 0 { fail Refusal.proof_not_planned }
      sheet.kept_for = kind
    }
    some(:number(wanted)) => {
      if wanted > @plan.edition_size { fail Refusal.number_not_planned(@plan.edition_size) }
      holders = @sheets.filter(it => it.kept_number == wanted).map(it => it.number)
      if @sheets[at].kept_number != wanted and not holders.is_empty() {
        fail Refusal.number_taken(wanted, holders)
      }

      sheet.kept_number = wanted
    }
    none => {}
  }

  @sheets[at] = sheet
}

pub fn Run.add_sheet(edit self) {
  claim (@plan, @surface, @edition) == old (@plan, @surface, @edition)
  claim if succeeds { @sheets == old @sheets + [Sheet { number: @sheets.size }] }

  @check_open()
  if @sheets.size >= max_sheets { fail Refusal.too_many_sheets }
  @sheets.push(Sheet { number: @sheets.size + 1 })
}

// The passes that can no longer be changed, since a sheet has them or they're carved away.
pub fn Run.fixed_passes(self) -> Size {
  if @has_been_printed() { @surface + 1 } else { @surface }
}

pub fn Run.revise(edit self, plan: Plan) {
  // No sheet becomes a variant, or stops being one, because the plan was rewritten around it.
  claim every sheet in @sheets {
    every it in sheet.impressions { @plan.passes[it.pass].ink == (old @plan).passes[it.pass].ink }
  }

  claim (@surface, @sheets, @edition) == old (@surface, @sheets, @edition)
  claim if succeeds { @plan == plan }

  // A promise that's outside the plan already stops nothing.
  spec drops_promise = any sheet in old @sheets {
    sheet.kept_number is some(wanted) and plan.edition_size < wanted <= old @plan.edition_size
  }

  spec keeps_passes = plan.passes.size > old @surface and every pass in 0..old @fixed_passes() {
    plan.passes[pass].ink == (old @plan).passes[pass].ink
  }

  claim succeeds == (not old @is_numbered() and keeps_passes and not drops_promise)

  @check_open()
  if plan.passes.size <= @surface { fail Refusal.pass_is_fixed }
  for pass in 0..@fixed_passes() {
    if plan.passes[pass].ink != @plan.passes[pass].ink { fail Refusal.pass_is_fixed }
  }

  left_out = @sheets.filter_map(sheet => {
    wanted = try sheet.kept_number
    if not plan.edition_size < wanted <= @plan.edition_size { return none }
    Promise { wanted, sheet: sheet.number }
  })

  if not left_out.is_empty() { fail Refusal.promises_left_out(plan.edition_size, left_out) }

  @plan = plan
}

// Ends the run. If too few sheets match, the last series are smaller than was planned.
pub fn Run.number_edition(edit self, now: Moment) {
  spec matching_count = old @sheets.count(sheet => matches(sheet, @plan))
  claim if succeeds {
    @edition?.positions.size == min(@plan.sheets_needed(), matching_count)
  }

  claim (@plan, @surface, @sheets) == old (@plan, @surface, @sheets)
  claim if succeeds { @edition?.positions == edition.choose(@sheets, @plan) }
  claim succeeds == old (@is_on_last_pass() and @has_been_printed() and not @is_numbered())

  @check_open()
  if not @is_on_last_pass() { fail Refusal.passes_remain }
  @check_printed()
  @edition = Edition { positions: edition.choose(@sheets, @plan), numbered_at: now }
}

// Numbers the run as if only the passes that are carved away had been planned.
pub fn Run.end_early(edit self, now: Moment) {
  claim succeeds == old @can_end_early()
  claim (@surface, @sheets) == old (@surface, @sheets)
  claim if succeeds {
    @plan == old @final_plan() and @edition?.positions == edition.choose(@sheets, @plan)
  }

  @check_open()
  if not @can_end_early() { fail Refusal.cannot_end_early }
  @plan = @final_plan()
  @edition = Edition { positions: edition.choose(@sheets, @plan), numbered_at: now }
}

// This says what a collector is promised without using `matches`, in case that has a mistake.
pub proof fn edition_is_uniform(run: Run, positions: [Size], one: Size, other: Size) {
  require run.edition is some(it) and it.positions == positions
  require one < positions.size and other < positions.size

  spec these = run.sheets[positions[one]].impressions
  spec those = run.sheets[positions[other]].impressions
  spec limit = run.plan.tolerance.units

  claim these.size == run.plan.passes.size and those.size == these.size
  claim every at, layer in these { layer.pass == at and layer.ink == those[at].ink }
  claim every layer in these {
    (right, down) = (layer.notes.offset.right.units, layer.notes.offset.down.units)
    right * right + down * down <= limit * limit and not layer.notes.is_smudged
  }
}
