import ./rules/grid { Cell }
import ./rules/imp { Breed, Imp }

// Any imp, due at any moment from 1:00 to 1:01 am.
fn any_close_route() -> Route {
  breed = Breed.all[each(0..Breed.all.size)]
  length = 60 * breed.pace + each(0..=breed.pace)
  Route { imp: Imp { breed, hole: Cell(10, 60) }, cells: [], length }
}

test "the verdict names whichever imp is ahead, however narrowly, and wherever it's listed" {
  (one, other) = (any_close_route(), any_close_route())
  if one.length * other.imp.breed.pace < other.length * one.imp.breed.pace {
    expected = "{one.imp.breed.title} got to the bed at 1:00 am, 300 minutes short of dawn."
    expect verdict([one, other]) == expected
    expect verdict([other, one]) == expected
  }
}
