// A shelf is saved with a stamp for each change, so that a window can tell whether the shelf that's
// saved now still has what it did.
import json { Json }

// How many changes later one counts as settled, so that a shelf needn't list every window for ever.
pub const settled_after = 1000

// A window's numbers rise from 1, and keep up with those of the other windows.
pub data Stamp { window: Text, number: Size }

// A window's latest stamp stands for its earlier ones too.
pub type Stamps { latest: Map<Text, Size> = Map(), pub readonly highest: Size = 0 }

pub Stamps is Json

pub fn Stamps.new() -> Stamps { Stamps {} }

// An earlier version saves none, and the examples have none.
pub fn Stamps.is_empty(self) -> Bool { @latest.is_empty() }

pub fn Stamps.has(self, stamp: Stamp) -> Bool {
  stamp.number <= @highest - settled_after
    or (@latest.get(stamp.window) is some(latest) and stamp.number <= latest)
}

pub fn Stamps.add(edit self, stamp: Stamp) {
  claim @has(stamp)

  // No change that the shelf has is taken for lost, and so made twice.
  claim every other: Stamp { @has(other) or not (old self).has(other) }

  // Nor is a change that it lacks taken for saved, if that's another window's and isn't settled.
  claim every other: Stamp {
    if other.window != stamp.window and other.number > stamp.number - settled_after {
      @has(other) == (old self).has(other)
    }
  }

  @latest[stamp.window] = max(stamp.number, @latest.get(stamp.window) else 0)
  @highest = max(stamp.number, @highest)
  settled = @highest - settled_after
  @latest.retain((_, number) => number > settled)
}

test "a shelf lists only the windows that have saved lately, and still has the others' changes" {
  var stamps = Stamps()
  for number in 1..=3 * settled_after { stamps.add(Stamp { window: "{number}", number }) }
  expect stamps.latest.size == settled_after and stamps.has(Stamp { window: "1", number: 1 })
  expect not stamps.has(Stamp { window: "lost", number: 3 * settled_after })
}
