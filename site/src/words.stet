// How the page words the things that several of its parts mention.
import ./certificate { Count }
import ./matching { Flaw }
import ./obstacle { Obstacle }
import ./outlook { Supply }
import ./plan { Plan, Proof, Series, max_proofs, max_sheets }
import ./record { Record }
import ./run { Promise, Refusal, Run }
import ./sheet { Purpose, Sheet }

// What each kind of field for a number takes.
pub const shift_rule = "This takes -20 to 20 mm, to two decimal places."
pub const drying_rule = "This takes 0 to 720 hours, to one decimal place."
pub const tolerance_rule = "This takes 0 to 10 mm, to two decimal places."
pub const count_rule = "This takes a whole number from 1 to {max_sheets}."
pub const proofs_rule = "This takes a whole number from 0 to {max_proofs}."

pub fn number_rule(edition_size: Int) -> Text {
  "This takes a whole number from 1 to {edition_size}."
}

pub fn pass_name(plan: Plan, pass: Size) -> Text { "pass {pass + 1}, {plan.passes[pass].ink.name}" }

pub fn sheet_list(numbers: [Int]) -> Text { numbered_list("sheet", "sheets", numbers) }

// Gives "sheet 4", or "sheets 4, 5 and 9".
fn numbered_list(one: Str, several: Str, numbers: [Int]) -> Text {
  names = numbers.map(number => "{number}")
  last = names.last() else return "no {several}"
  if names.size == 1 { return "{one} {last}" }
  "{several} {names[..names.size - 1].join(", ")} and {last}"
}

// The paper and the makers, each with its label, leaving out those that are blank.
pub fn details(plan: Plan) -> List<(Text, Text)> {
  all: List<(Text, Text)> = [
    ("Paper", plan.paper),
    ("Sheet size", plan.sheet_size),
    ("Printer", plan.printer),
    ("Publisher", plan.publisher),
  ]

  all.filter(((_, text)) => not text.is_blank())
}

pub fn progress(run: Run) -> Text {
  if run.is_numbered() { "numbered" } else { "pass {run.surface + 1} of {run.plan.passes.size}" }
}

// Why a backup wasn't opened.
fn already_here(here: Run, backup: Run) -> Text {
  "This print is already here as “{here.plan.title}”, {stage(here)}, and the backup is {stage(backup)}. "
    + "Deleting the print lets the backup open."
}

fn stage(run: Run) -> Text {
  if run.is_numbered() { progress(run) } else { "on {progress(run)}" }
}

// A flaw in a word or two, for a card.
pub table flaw_label(it: Flaw) -> Str {
  :set_aside     => "Set aside"
  :missed(_)     => "Missed a pass"
  :other_ink(_)  => "Other ink"
  :misaligned(_) => "Misaligned"
  :smudged(_)    => "Smudged"
}

pub fn flaws(found: [Flaw]) -> List<Text> { flaw_sentences(found, unplanned_ink) }

// The same for the record, which names a trial ink.
pub fn recorded_flaws(found: [Flaw], sheet: Sheet, plan: Plan) -> List<Text> {
  flaw_sentences(found, pass => {
    used = sheet.impressions.first_where(it => it.pass == pass)?.ink.name
      else panic("only a pass that the sheet has can be in another ink")
    planned = plan.passes[pass].ink.name
    if used == planned { return unplanned_ink(pass) }
    "Pass {pass + 1} is in {used}, not the planned {planned}."
  })
}

fn unplanned_ink(pass: Size) -> Text { "Pass {pass + 1} isn't in the planned ink." }

// A sentence for each flaw, except that the passes that were missed share one.
fn flaw_sentences(found: [Flaw], other_ink: fn(Size) -> Text) -> List<Text> {
  var sentences = List<Text>(), missed = List<Int>()
  for flaw in found {
    match flaw {
      :set_aside => sentences.push("It's set aside.")
      :missed(pass) => missed.push(pass + 1)
      :other_ink(pass) => sentences.push(other_ink(pass))
      :misaligned(pass) => sentences.push("Pass {pass + 1} is out of alignment.")
      :smudged(pass) => sentences.push("Pass {pass + 1} is smudged.")
    }
  }

  if not missed.is_empty() {
    sentences.push("It missed {numbered_list("pass", "passes", missed)}.")
  }

  sentences
}

pub fn supply(run: Run, good_count: Size, judged: Supply) -> Text {
  verdict = match judged {
    :short(missing) => "{missing} short"
    :tight(0) | :enough(0) => "none to spare"
    :tight(spare) => "only {spare} to spare"
    :enough(spare) => "{spare} to spare"
  }

  good = good_count.with_noun("good sheet", "good sheets")
  "{good} for an {edition_and_proofs(run.plan)} ({verdict})."
}

pub fn too_few_sheets(plan: Plan) -> Text {
  if plan.proof_count() == 0 {
    return "An {edition_and_proofs(plan)} needs at least that many sheets."
  }

  "An {edition_and_proofs(plan)} need at least {plan.sheets_needed()} sheets."
}

fn edition_and_proofs(plan: Plan) -> Text {
  if plan.proof_count() == 0 { return "edition of {plan.edition_size}" }
  "edition of {plan.edition_size} and {plan.proof_count().with_noun("proof", "proofs")}"
}

pub fn early_ending(run: Run) -> Text {
  "The run would end at {pass_name(run.plan, run.surface - 1)}, as if no more had been planned."
}

pub fn number_range(edition_size: Int) -> Text {
  if edition_size == 1 { "1/1" } else { "1/{edition_size} to {edition_size}/{edition_size}" }
}

// The edition's sheets in their order, and then each proof's.
pub fn order(plan: Plan, draft: Record) -> Text {
  edition = sheet_list(draft.prints_in(:edition).map(print => print.sheet.number))
  if plan.proof_count() == 0 { return edition }
  proofs = draft.marked.filter(print => print.series != :edition)
  if proofs.is_empty() { return "{edition}, and no proofs" }
  "{edition}, then {proofs.map(it => "{it.mark()} on sheet {it.sheet.number}").join(", ")}"
}

pub table one_proof(kind: Proof) -> Str {
  :bat           => "the B.A.T."
  :artists_proof => "an A/P"
  else           => "a P/P"
}

pub fn purpose_name(purpose: Purpose) -> Text {
  match purpose {
    :proof(kind) => one_proof(kind)
    :number(wanted) => "number {wanted}"
  }
}

// What a sheet is kept for, in a word or two, for a card.
pub fn purpose_label(purpose: Purpose) -> Text {
  match purpose {
    :proof(kind) => kind.initials
    :number(wanted) => "no. {wanted}"
  }
}

// A sentence for each of these sheets that's kept for something.
pub fn kept_for(sheets: [Sheet]) -> Text {
  sentences = sheets.filter_map(sheet => {
    purpose = try sheet.purpose()
    name = if purpose is :number(_) { purpose_label(purpose) } else { purpose_name(purpose) }

    // "the B.A.T." ends in a full stop already, and the sentence takes no second one.
    "Sheet {sheet.number} is kept for {name.strip_suffix(".") else name}."
  })

  sentences.join(" ")
}

// A series' real size, and what was planned if that's more.
pub fn series_size(plan: Plan, series: Series, size: Int) -> Text {
  real = if size == 0 {
    "None"
  } else if series == :bat {
    "1"
  } else {
    "{size}, numbered {number_range(size)}"
  }

  planned = plan.places_in(series)
  if size < planned { "{real} ({planned.with_noun("was", "were")} planned)" } else { real }
}

// What follows a certificate's count, as in "3 state proofs" or "2 artist's proofs (A/P)".
pub fn counted(count: Count) -> Text {
  name = match count.group {
    :series(:edition) => return "in the edition"
    :kind(:set_aside) => return "set aside"
    :series(:bat) => "approved proof"
    :series(:artists_proof) => "artist's proof"
    :series(:printers_proof) => "printer's proof"
    :kind(kind) => kind.label.lower_ascii()
  }

  noun = if count.size == 1 { name } else { "{name}s" }
  if count.group is :series(series) { "{noun} ({series.initials})" } else { noun }
}

// The class that colors a verdict.
pub table tone(verdict: Supply) -> Literal {
  :short(_)  => "danger"
  :tight(_)  => "warning"
  :enough(_) => "success"
}

pub fn obstacle(why: Obstacle) -> Text {
  match why {
    :refused(reason) => refusal(reason)
    :already_here(here, backup) => already_here(here, backup)
    :print_is_gone(title) =>
      "Your change to “{title}” was lost, since that print is no longer saved."
    :plan_changed => "Another tab has changed that part of the plan. Cancel, and edit it again."
    :out_of_date => "This window is out of date, so nothing was changed."
  }
}

fn refusal(why: Refusal) -> Text {
  match why {
    :numbered => "The edition has been numbered, so nothing can change."
    :no_such_sheet => "There's no such sheet."
    :carved_away(pass) => "Pass {pass + 1} has been carved away, so no sheet can gain or lose it."
    :not_cut_yet(pass) => "The block hasn't been cut for pass {pass + 1} yet."
    :already_printed => "That sheet already has this pass."
    :not_printed => "That sheet doesn't have this pass."
    :set_aside => "That sheet is set aside. Put it back first."
    :still_wet => "That sheet is still wet."
    :nothing_printed => "No sheet has this pass yet."
    :last_pass => "This is the last pass, so there's nothing more to carve."
    :loss_not_accepted => "What this carving would cost has changed, so check it again."
    :passes_remain => "There are still passes to print."
    :cannot_end_early => "A run can end early only just after its second or a later carving."
    :draft_changed => "The draft has changed, so nothing was numbered. Check it again."
    :numbering_loss_not_accepted => "What numbering would cost has changed, so check it again."
    :pass_is_fixed => "A pass that has been printed can't be changed or removed."
    :proof_not_planned => "The plan has no proof of that kind."
    :number_not_planned(size) => "The planned edition has no such number. {number_rule(size)}"
    :number_taken(wanted, holders) => number_taken(wanted, holders)
    :promises_left_out(size, promises) => promises_left_out(size, promises)
    :too_many_sheets => "A run can have up to {max_sheets} sheets."
  }
}

pub fn invalid_entry(entry: Str, rule: Str) -> Text {
  quoted = if entry.is_blank() { "A blank" } else { "“{entry}”" }
  "{quoted} isn't valid there, so it wasn't saved. {rule}"
}

pub fn lost(title: Str) -> Text {
  "Your change to “{title}” was lost, since another window saved at the same time. "
    + "This window now shows what's saved."
}

pub fn maybe_lost(titles: [Text]) -> Text {
  "A change to {titles.map(title => "“{title}”").join(" and ")} may have been lost, since another "
    + "window saved over it. This window shows what's saved, so check that."
}

fn number_taken(wanted: Int, holders: [Int]) -> Text {
  verb = if holders.size == 1 { "has" } else { "have" }
  "Number {wanted} is promised to {sheet_list(holders)}, which {verb} to be released first."
}

fn promises_left_out(edition_size: Int, promises: [Promise]) -> Text {
  listed = promises.map(it => "number {it.wanted}, promised to sheet {it.sheet}").join("; ")
  pronoun = if promises.size == 1 { "it" } else { "them" }
  "An edition of {edition_size} would leave out {listed}. Release {pronoun} first."
}

// This rounds up, so that wet ink never has no time left.
pub fn time_left(left: Duration) -> Text {
  minutes = max(1, left.ms().ceil_div(60_000))
  if minutes < 60 { "{minutes} min" } else { "{minutes.ceil_div(60)} h" }
}

expect [1s, 59m, 60m, 61m].map(time_left) == ["1 min", "59 min", "1 h", "2 h"]
expect sheet_list([4, 5, 9]) == "sheets 4, 5 and 9"

expect flaws([:missed(0), :smudged(1), :missed(2)])
  == ["Pass 2 is smudged.", "It missed passes 1 and 3."]

expect kept_for([Sheet { number: 4, kept_for: :bat }]) == "Sheet 4 is kept for the B.A.T."
expect [1, 12].map(number_range) == ["1/1", "1/12 to 12/12"]
