// What the publisher sets out to print.
import json { Json }
import ./color { Color }

pub const max_passes = 12
pub const max_sheets = 200

pub type Millimeters = Decimal(2)
pub type Tolerance = Millimeters where 0 <= it <= 10, "Give a tolerance from 0 to 10 mm."
pub type Hours = Decimal(1)
pub type DryingTime = Hours where 0 <= it <= 720, "Give a drying time from 0 to 720 hours."
pub type SheetCount = Int where 1 <= it <= max_sheets, "Give a number from 1 to 200."

// Two inks are the same only if both their names and their colors are.
pub data Ink is Json { name: Text, color: Color }

pub data Pass is Json { ink: Ink, drying: DryingTime }

pub type Passes = List<Pass> where 2 <= it.size <= max_passes

// The code counts passes from 0, and the page shows them from 1.
pub data Plan is Json {
  title: Text,
  artist: Text,
  edition_size: SheetCount,
  tolerance: Tolerance,
  passes: Passes,
  paper: Text = "",
  sheet_size: Text = "",
  printer: Text = "",
  publisher: Text = "",
}
