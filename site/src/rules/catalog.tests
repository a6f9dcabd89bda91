import ./call_out
import ./samples { loft }
import ./visits

test "the loft is offered its original, and every size from 2000 W up" {
  expect on_offer(visits.bakery().home.rooms[loft])
    == [1700, 2000, 2500, 3000, 3500, 4000, 4500, 5000, 5500, 6000, 6500, 7000, 7500, 8000]
}

test "a bigger radiator isn't offered if it would still be undersized" {
  living = call_out.visit(37).home.rooms.first_where(it => it.name == "Living room")
    else panic("every call-out has one")
  expect (living.catalog_watts, living.heat_loss) == (2476, 1150)
  expect on_offer(living)[..3] == [2476, 3000, 3500]
}

test "an original that's a catalog size is offered once, and nothing is under 1000 W" {
  (original, first_three) = each((3500, [3500, 4000, 4500]), (400, [400, 1000, 1500]))
  cupboard = Room { name: "Cupboard", kind: :study, heat_loss: 100, catalog_watts: original }
  expect on_offer(cupboard)[..3] == first_three
}

test "with water at 40°, the loft needs 2500 W just to cover its loss of 780 W" {
  heated = visits.bakery().home.rooms[loft]
  expect [1700, 2500, 3000].map(it => heated.with_radiator(it).most_watts_at(40)) == [550, 809, 971]
}
