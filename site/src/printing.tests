// What goes on paper: the record fits it, and no notice changes it.
import test_tabs { BrowserTab, css, open_tab }
import ./driver { enter, keep_for_number, number_edition, open_print, open_run, print_last_pass }
import ./plan { Plan, max_passes }
import ./samples { alike_passes, monday, printed_run }

with test_tabs

test "a printout has the record, without the buttons" {
  tab = open_tab("/")
  print_last_pass(tab)
  number_edition(tab)
  expect tab.is_visible("Print the record")
  tab.set_printing(true)
  expect tab.is_visible("Record of an edition") and tab.is_visible("10/10")
  expect not tab.is_visible("Print the record") and not tab.is_visible("Board")
}

// An A4 page is this many pixels wide, inside its margins.
fn fits_on_paper(tab: BrowserTab) -> Bool {
  tab.resize(718, 1000)
  tab.set_printing(true)
  not tab.overflows_horizontally(css("html"))
}

test "a link in a remark doesn't push the printed record off the paper" {
  tab = open_tab("/")
  tab.type("Remark", "See https://example.com/scans/heron_at_dusk/sheet_01_in_raking_light.tiff")
  print_last_pass(tab)
  number_edition(tab)
  expect fits_on_paper(tab)
}

test "the printed record fits the paper with the most passes, and every text at its longest" {
  (title, passes) = ("W".repeat(80), alike_passes(max_passes, "W".repeat(40)))
  var run = printed_run(Plan { title, artist: title, edition_size: 1, tolerance: 10, passes }, 2)
  run.set_remark(1, "W".repeat(300))
  run.number_edition(monday)
  tab = open_run(run)
  expect tab.is_visible("Record of an edition") and fits_on_paper(tab)

  // The notes still have room for a few words on each line.
  expect tab.bounding_box(css("tbody tr:first-child td:last-child")).width >= 150.0
}

// One for each way in which the page shows a notice.
type Notice = refused_entry | toast | unsaved | out_of_date | unreadable

// Brings up a notice, and gives some of its words.
fn provoke(tab: BrowserTab, notice: Notice) -> Text {
  match notice {
    :refused_entry => {
      enter(tab, "Right, mm", "0.9mm")
      "This takes -20 to 20 mm"
    }
    :toast => {
      keep_for_number(tab, 1, "11")
      "isn't valid there"
    }
    :unsaved => {
      tab.set_storage_full(true)
      tab.click("Add a sheet")
      "aren't saved"
    }
    :out_of_date => {
      _ = provoke(tab, :unsaved)
      tab.set_storage_full(false)
      open_tab("/").click("Add a sheet")
      "is out of date"
    }
    :unreadable => {
      tab.store(:unsent, "shelf", "damaged")
      "can't be read"
    }
  }
}

// The words that Harbor Light's record and certificates print, and where on the paper they are.
fn printed(tab: BrowserTab) -> List<Text> {
  open_print(tab, "Harbor Light (numbered)")
  var found = List<Text>()
  for room in ["Edition", "Certificates"] {
    tab.click(room)
    tab.set_printing(true)
    found.push(tab.screen())
    boxes = tab.bounding_boxes(css("html, .record, .certificate"))
    for box in boxes {
      found.push("{box.width} by {box.height}, {box.y - boxes[0].y} down")
    }

    tab.set_printing(false)
  }

  found
}

test "no notice changes the words or the layout that's printed" {
  set_time_limit(3m)
  (tab, plain) = (open_tab("/"), open_tab("/", browser: "plain"))
  notice = provoke(tab, Notice.all[each(0..Notice.all.size)])
  expect printed(tab) == printed(plain)
  expect tab.screen().contains(notice)
}
