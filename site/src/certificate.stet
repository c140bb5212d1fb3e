// What the buyer of a marked print is told about it, and about every other sheet from its block.
import ./plan { Series }
import ./record { Kind, Marked, Other, Record }
import ./run { Run }

pub type Group = series(Series) | kind(Kind)

// How many of the sheets that have any ink are in a group.
pub data Count { key group: Group, size: Int }

pub data Certificate { print: Marked, numbered_at: Moment, counts: List<Count>, total: Int }

// One for each sheet that has a mark, in the record's order. A draft has none.
pub fn all(run: Run) -> List<Certificate> {
  claim if run.is_numbered() {
    result.map(it => it.print) == Record(run).marked
  } else {
    result.is_empty()
  }

  // No two share a sheet or a mark.
  claim every later, it in result {
    every other in result[..later] {
      other.print.sheet.number != it.print.sheet.number and other.print.mark() != it.print.mark()
    }
  }

  // Each counts every sheet that has any ink just once, and under the right name.
  claim every it in result {
    it.total == run.sheets.count(sheet => sheet.impressions.size > 0)
      and it.counts.sum(count => count.size) == it.total
      and is_true(it.counts, Record(run))
  }

  numbered_at = run.edition?.numbered_at else return []
  sorted = Record(run)
  counts = count_printed(sorted)
  prove every later, one in sorted.marked {
    every earlier in 0..later { sorted.marked[earlier].mark() != one.mark() }
  } by {
    marks_differ(sorted.marked[earlier], one)
  }

  total = counts.sum(count => count.size)
  sorted.marked.map(print => Certificate { print, numbered_at, counts, total })
}

// Two prints read the same only if they have the same place in the same series.
proof fn marks_differ(one: Marked, other: Marked) {
  require one.number >= 1 and other.number >= 1
  claim if one.mark() == other.mark() {
    one.series == other.series and (one.number == other.number or one.series == :bat)
  }
}

// Each count is that of its own group in the record, and no group is counted twice.
spec fn is_true(counts: [Count], sorted: Record) -> Bool {
  every later, count in counts {
    real = match count.group {
      :series(series) => sorted.marked.count(it => it.series == series)
      :kind(kind) => sorted.others.count(it => it.kind == kind and it.sheet.impressions.size > 0)
    }

    count.size == real and every earlier in 0..later { counts[earlier].group != count.group }
  }
}

// The series come first and then the record's kinds, leaving out any that has no printed sheet.
fn count_printed(sorted: Record) -> List<Count> {
  claim is_true(result, sorted)
  claim result.sum(count => count.size)
    == sorted.marked.size + sorted.others.count(it => it.sheet.has_ink())

  in_series =
    Series.all.map(series => Count { group: :series(series), size: sorted.prints_in(series).size })
  of_kinds = Kind.all.map(kind => Count {
    group: :kind(kind),
    size: sorted.others.count(other => other.kind == kind and other.sheet.has_ink()),
  })

  proof series_add_up(sorted.marked)
  proof kinds_add_up(sorted.others)
  prove in_series.sum(count => count.size) == sorted.marked.size
  prove of_kinds.sum(count => count.size) == sorted.others.count(it => it.sheet.has_ink())
  proof zeros_add_nothing(in_series + of_kinds)
  (in_series + of_kinds).filter(count => count.size > 0)
}

proof fn series_add_up(marked: [Marked]) {
  claim Series.all.sum(series => marked.count(it => it.series == series)) == marked.size

  if marked.size > 0 { series_add_up(marked[..marked.size - 1]) }
}

proof fn kinds_add_up(others: [Other]) {
  claim Kind.all.sum(kind => others.count(it => it.kind == kind and it.sheet.has_ink()))
    == others.count(it => it.sheet.has_ink())

  if others.size > 0 { kinds_add_up(others[..others.size - 1]) }
}

proof fn zeros_add_nothing(counts: [Count]) {
  require every count in counts { count.size >= 0 }
  claim counts.filter(count => count.size > 0).sum(count => count.size)
    == counts.sum(count => count.size)
}
