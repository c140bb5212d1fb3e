import json
import ./samples { monday, pink, three_colors }

const first_setup = Setup { plan: three_colors(), picture: :heron }

fn two_prints() -> Shelf {
  Shelf([(:heron, Run(three_colors(), 3)), (:heron, Run(three_colors(), 4))])
}

test "each new print has an id of its own, even after one is deleted" {
  var shelf = two_prints()
  deleted = shelf.add(:token("first"), :heron, Run(three_colors(), 1))
  print = PrintRef(shelf.projects[0])
  shelf.remove(print)
  for at in 0..2 {
    _ = shelf.add(:token("{at}"), :heron, Run(three_colors(), 1))
  }

  expect deleted == 3 and shelf.projects.map(it => it.id) == [5, 4, 1, 2]
  revised = Setup { ..first_setup, picture: :lighthouse }
  expect shelf.revise(print, first_setup, revised) fails :print_is_gone("Study")
  expect shelf.take_step(print, :add_sheet, monday) fails :print_is_gone("Study")
  expect shelf.remove(print) fails :print_is_gone("Study")
}

test "a plan that's refused doesn't change the picture either" {
  var shelf = two_prints(), revised = Setup { ..first_setup, picture: :lighthouse }
  revised.plan.passes[0].ink = pink
  (blank, printed) = (PrintRef(shelf.projects[0]), PrintRef(shelf.projects[1]))
  shelf.take_step(printed, :print([1], 0, []), monday)
  expect shelf.revise(printed, first_setup, revised) fails :refused(:pass_is_fixed)
  shelf.revise(blank, first_setup, revised)
  expect shelf.projects.map(it => it.picture) == [:lighthouse, :heron]
}

test "a saved shelf isn't read if two prints share an id, or the next would" {
  saved = json.encode(two_prints())
  expect json.try_decode<Shelf>(saved) == two_prints()
  expect json.try_decode<Shelf>(saved.replace(`"id":2`, `"id":1`)) is none
  expect json.try_decode<Shelf>(saved.replace(`"next_id":3`, `"next_id":2`)) is none
}
