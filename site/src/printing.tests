// What's printed is the same whatever notices are showing.
import test_tabs { BrowserTab, css, open_tab }
import ./driver { enter, keep_for_number, open_print }

with test_tabs

// One for each way in which the page shows a notice.
type Notice = refused_entry | toast | unsaved | out_of_date | unreadable

// Brings up a notice, and gives some of its words.
fn provoke(tab: BrowserTab, notice: Notice) -> Text {
  match notice {
    :refused_entry => {
      enter(tab, "Right, mm", "0.9mm")
      "This takes -20 to 20 mm"
    }
    :toast => {
      keep_for_number(tab, 1, "11")
      "isn't valid there"
    }
    :unsaved => {
      tab.set_storage_full(true)
      tab.click("Add a sheet")
      "aren't saved"
    }
    :out_of_date => {
      _ = provoke(tab, :unsaved)
      tab.set_storage_full(false)
      open_tab("/").click("Add a sheet")
      "is out of date"
    }
    :unreadable => {
      tab.store(:unsent, "shelf", "damaged")
      "can't be read"
    }
  }
}

// The words that Harbor Light's record and certificates print, and where on the paper they are.
fn printed(tab: BrowserTab) -> List<Text> {
  open_print(tab, "Harbor Light (numbered)")
  var found = List<Text>()
  for room in ["Edition", "Certificates"] {
    tab.click(room)
    tab.set_printing(true)
    found.push(tab.screen())
    boxes = tab.bounding_boxes(css("html, .record, .certificate"))
    for box in boxes {
      found.push("{box.width} by {box.height}, {box.y - boxes[0].y} down")
    }

    tab.set_printing(false)
  }

  found
}

test "no notice changes the words or the layout that's printed" {
  set_time_limit(3m)
  (tab, plain) = (open_tab("/"), open_tab("/", browser: "plain"))
  notice = provoke(tab, Notice.all[each(0..Notice.all.size)])
  expect printed(tab) == printed(plain)
  expect tab.screen().contains(notice)
}
