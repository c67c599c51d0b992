// Turns marks into grades.
import ./marks { Points }

// A grade runs from its lowest mark up to the next grade's.
pub data Band { name: Text, lowest: Points }

// The bands may be in any order. With none, each mark is its own grade.
pub data Grades { bands: List<Band> = [] }

// True if a grade starts at this mark, as one does at every mark if there are no bands.
pub fn Grades.start_at(self, mark: Points) -> Bool {
  @bands.is_empty() or @bands.any(band => band.lowest == mark)
}

pub spec fn Grades.have_different_names(self) -> Bool {
  every a in @bands {
    every b in @bands { a.lowest == b.lowest or a.name != b.name }
  }
}

pub fn Grades.band_of(self, mark: Points) -> Band? {
  claim (result is not none) == @bands.any(band => band.lowest <= mark)
  claim if result is some(found) {
    @bands.has(found)
      and found.lowest <= mark
      and every band in @bands { not found.lowest < band.lowest <= mark }
  }

  @bands.filter(band => band.lowest <= mark).max_by(band => band.lowest)
}

// Two marks, in the units of Points, have different grades exactly when a boundary lies between
// them.
pub spec fn Grades.separates(self, a: Int, b: Int) -> Bool {
  if @bands.is_empty() { return a != b }
  @bands.any(band => (band.lowest.units <= a) != (band.lowest.units <= b))
}

pub fn Grades.differ(self, a: Points, b: Points) -> Bool {
  claim result == @separates(a.units, b.units)

  if @bands.is_empty() { return a != b }
  @band_of(a)?.lowest != @band_of(b)?.lowest
}

test "a grade starts at its lowest mark" {
  grades = Grades { bands: [Band { name: "Fail", lowest: 0 }, Band { name: "Pass", lowest: 50 }] }
  expect grades.band_of(50)?.name == "Pass" and grades.band_of(49.5)?.name == "Fail"
  expect grades.differ(49.5, 50) and not grades.differ(50, 100)
  expect Grades {}.differ(50, 50.5) and not Grades {}.differ(50, 50)
}
