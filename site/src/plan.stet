// What the publisher sets out to print.
import json { Json }
import ./color { Color }

pub const max_passes = 12
pub const max_sheets = 200
pub const max_proofs = 50

pub type Millimeters = Decimal(2)
pub type Tolerance = Millimeters where 0 <= it <= 10, "Give a tolerance from 0 to 10 mm."
pub type Hours = Decimal(1)
pub type DryingTime = Hours where 0 <= it <= 720, "Give a drying time from 0 to 720 hours."
pub type SheetCount = Int where 1 <= it <= max_sheets, "Give a number from 1 to 200."
pub type ProofCount = Int where 0 <= it <= max_proofs, "Give a number from 0 to 50."

// The sheets that match are marked in these series, which are filled in this order.
pub table Series | label: Str         | initials: Str {
  edition        | "Edition"          | ""
  bat            | "B.A.T."           | "B.A.T."
  artists_proof  | "Artist's proofs"  | "A/P"
  printers_proof | "Printer's proofs" | "P/P"
}

pub Series is Json

pub type Proof = Series where it != :edition

pub const proof_kinds: List<Proof> = [:bat, :artists_proof, :printers_proof]

// Two inks are the same only if both their names and their colors are.
pub data Ink is Json { name: Text, color: Color }

pub data Pass is Json { ink: Ink, drying: DryingTime }

pub type Passes = List<Pass> where 2 <= it.size <= max_passes

// The code counts passes from 0, and the page shows them from 1.
pub data Plan is Json {
  title: Text,
  artist: Text,
  edition_size: SheetCount,
  tolerance: Tolerance,
  passes: Passes,
  has_bat: Bool = false,
  artists_proofs: ProofCount = 0,
  printers_proofs: ProofCount = 0,
  paper: Text = "",
  sheet_size: Text = "",
  printer: Text = "",
  publisher: Text = "",
}

pub fn Plan.places_in(self, series: Series) -> Size {
  match series {
    :edition => @edition_size
    :bat => Int(@has_bat)
    :artists_proof => @artists_proofs
    :printers_proof => @printers_proofs
  }
}

pub fn Plan.places(self) -> List<Size> { Series.all.map(series => @places_in(series)) }

pub fn Plan.proof_count(self) -> Size { Int(@has_bat) + @artists_proofs + @printers_proofs }

// How many sheets have to match for every series to be full.
pub fn Plan.sheets_needed(self) -> Size {
  claim result == @edition_size + Int(@has_bat) + @artists_proofs + @printers_proofs

  @edition_size + @proof_count()
}

// How many places there are in the series that come before this one.
pub fn Plan.places_before(self, series: Series) -> Size {
  match series {
    :edition => 0
    :bat => @edition_size
    :artists_proof => @edition_size + Int(@has_bat)
    :printers_proof => @edition_size + Int(@has_bat) + @artists_proofs
  }
}

// The series that a place is in, counting from 0 through them all.
pub fn Plan.series_at(self, place: Size) -> Series {
  if place < @places_before(:bat) { return :edition }
  if place < @places_before(:artists_proof) { return :bat }
  if place < @places_before(:printers_proof) { :artists_proof } else { :printers_proof }
}

// A series' real size, if this many sheets match.
pub fn Plan.size_of(self, series: Series, matching_count: Size) -> Size {
  min(@places_in(series), max(0, matching_count - @places_before(series)))
}
