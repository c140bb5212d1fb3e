// How the page words the things that several of its parts mention.
import ./matching { Flaw }
import ./plan { Plan }

pub fn pass_name(plan: Plan, pass: Size) -> Text { "pass {pass + 1}, {plan.passes[pass].ink.name}" }

// A flaw in a word or two, for a card.
pub table flaw_label(flaw: Flaw) -> Str {
  :set_aside     => "Set aside"
  :missed(_)     => "Missed a pass"
  :other_ink(_)  => "Other ink"
  :misaligned(_) => "Misaligned"
  :smudged(_)    => "Smudged"
}

// This rounds up, so that wet ink never has no time left.
pub fn time_left(left: Duration) -> Text {
  minutes = max(1, left.ms().ceil_div(60_000))
  if minutes < 60 { "{minutes} min" } else { "{minutes.ceil_div(60)} h" }
}

expect [1s, 59m, 60m, 61m].map(time_left) == ["1 min", "59 min", "1 h", "2 h"]
