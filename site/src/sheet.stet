// A sheet of paper, and what has been printed on it.
import json { Json }
import ./color { Color }
import ./plan { DryingTime, Hours, Ink, Millimeters, Proof, SheetCount, Tolerance }

pub type Shift = Millimeters where -20 <= it <= 20, "Give a distance from -20 to 20 mm."

// How far from the registration marks a pass landed.
pub data Offset is Json { right: Shift = 0, down: Shift = 0 }

// What the publisher notes on looking at an impression.
pub data Notes is Json { offset: Offset = Offset {}, is_smudged: Bool = false, drying: DryingTime }

// One thing that the publisher enters. A run takes these, and not whole Notes or Inks, so a tab
// that's out of date can't put back the rest of what it shows.
pub type Note = right(Shift) | down(Shift) | offset(Offset) | smudged(Bool) | drying(DryingTime)
pub type InkNote = name(Text) | color(Color) | ink(Ink)

// One pass, as it was printed on one sheet.
pub data Impression is Json { key pass: Size, ink: Ink, printed_at: Moment, notes: Notes }

// What a sheet can be kept for: a kind of proof, or a number of the edition.
pub type Purpose = proof(Proof) | number(SheetCount)

// The impressions are in the order in which they were printed.
pub data Sheet is Json {
  key number: Int,
  impressions: List<Impression> = [],
  is_set_aside: Bool = false,
  remark: Text = "",
  // A Purpose is saved as two fields, since shelves and backups had the first before the second.
  kept_for: Proof? = none,
  kept_number: SheetCount? = none,
} where kept_for is none or kept_number is none

// The square of the distance, in hundredths of a millimeter. Unlike the distance, it's exact.
pub fn Offset.squared(self) -> Int { @right.units * @right.units + @down.units * @down.units }

pub fn Offset.is_within(self, tolerance: Tolerance) -> Bool {
  @squared() <= tolerance.units * tolerance.units
}

// This rounds up, so that an offset that's just outside a tolerance never reads as inside it.
pub fn Offset.distance(self) -> Millimeters {
  Millimeters.units(F64(@squared()).sqrt().ceil().to_int() else panic("an offset is small"))
}

pub fn Note.applied_to(self, notes: Notes) -> Notes {
  claim result.offset.right == notes.offset.right or self is :right(_) | :offset(_)
  claim result.offset.down == notes.offset.down or self is :down(_) | :offset(_)
  claim result.is_smudged == notes.is_smudged or self is :smudged(_)
  claim result.drying == notes.drying or self is :drying(_)

  // What was entered is there afterward.
  claim self == :right(result.offset.right)
    or self == :down(result.offset.down)
    or self == :offset(result.offset)
    or self == :smudged(result.is_smudged)
    or self == :drying(result.drying)

  match self {
    :right(right) => Notes { ..notes, offset: Offset { ..notes.offset, right } }
    :down(down) => Notes { ..notes, offset: Offset { ..notes.offset, down } }
    :offset(offset) => Notes { ..notes, offset }
    :smudged(is_smudged) => Notes { ..notes, is_smudged }
    :drying(drying) => Notes { ..notes, drying }
  }
}

pub fn InkNote.applied_to(self, ink: Ink) -> Ink {
  claim result.name == ink.name or self is not :color(_)
  claim result.color == ink.color or self is not :name(_)
  claim self == :name(result.name) or self == :color(result.color) or self == :ink(result)

  match self {
    :name(name) => Ink { ..ink, name }
    :color(color) => Ink { ..ink, color }
    :ink(whole) => whole
  }
}

// The note of the same kind that says what these notes do.
pub fn Note.as_in(self, notes: Notes) -> Note {
  claim result.applied_to(@applied_to(notes)) == notes

  match self {
    :right(_) => :right(notes.offset.right)
    :down(_) => :down(notes.offset.down)
    :offset(_) => :offset(notes.offset)
    :smudged(_) => :smudged(notes.is_smudged)
    :drying(_) => :drying(notes.drying)
  }
}

pub fn InkNote.as_in(self, ink: Ink) -> InkNote {
  claim result.applied_to(@applied_to(ink)) == ink

  match self {
    :name(_) => :name(ink.name)
    :color(_) => :color(ink.color)
    :ink(_) => :ink(ink)
  }
}

pub fn Impression.dry_at(self) -> Moment { @printed_at + 6m * @notes.drying.units }

// Ink that needs no drying is dry even if the clock has been put back.
pub fn Impression.is_wet(self, now: Moment) -> Bool { @notes.drying > 0 and now < @dry_at() }

// Cuts the drying time short, to the time that has passed.
pub fn Impression.mark_dry(edit self, now: Moment) {
  claim self == Impression { ..old self, notes: Notes { ..old @notes, drying: @notes.drying } }
  claim @notes.drying <= old @notes.drying and not @is_wet(now)
  claim if not old @is_wet(now) { self == old self }

  if not @is_wet(now) { return }
  tenths = max(0, now.micros() - @printed_at.micros()) / 6m.micros()
  @notes.drying = Hours.units(tenths)
}

pub fn Sheet.purpose(self) -> Purpose? {
  claim every kind: Proof { (result == :proof(kind)) == (@kept_for == kind) }
  claim every wanted: SheetCount { (result == :number(wanted)) == (@kept_number == wanted) }

  if @kept_for is some(kind) { return :proof(kind) }
  :number(try @kept_number)
}

pub fn Sheet.has_ink(self) -> Bool { not @impressions.is_empty() }

pub fn Sheet.has_pass(self, pass: Int) -> Bool {
  claim result == any it in @impressions { it.pass == pass }

  @impressions.any(it => it.pass == pass)
}

// Only the top layer can be wet, since nothing is printed over wet ink.
pub fn Sheet.is_wet(self, now: Moment) -> Bool {
  @impressions.last() is some(top) and top.is_wet(now)
}

// The offset of the pass that landed farthest from the marks.
pub fn Sheet.worst_offset(self) -> Offset {
  claim every it in @impressions { it.notes.offset.squared() <= result.squared() }
  claim @impressions.is_empty() or any it in @impressions { it.notes.offset == result }

  @impressions.map(it => it.notes.offset).max_by(offset => offset.squared()) else Offset {}
}
