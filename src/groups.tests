// A spectrum that's only a point on a line.
fn point(x: u8) -> Spectrum {
  var cells: Spectrum = [0; 96]
  cells[0] = x
  cells
}

fn chosen_points(xs: [u8], sizes: [Size], budget: Size, max_count: Size = 256) -> List<u8> {
  choose(xs.map(point), sizes, budget, max_count).map(at => xs[at]).sorted()
}

test "it keeps the middle one of each group" {
  xs: List<u8> = [10, 11, 12, 100, 102, 104, 200, 203, 206]
  sizes = List.filled(9, Size(10))
  expect chosen_points(xs, sizes, 39) == [11, 102, 203]
  expect chosen_points(xs, sizes, 1000, max_count: 3) == [11, 102, 203]
  expect chosen_points(xs, sizes, 10) == [104]
  expect chosen_points(xs, sizes, 90) == xs
}

test "a smaller beat is kept if the middle one doesn't fit" {
  expect chosen_points([10, 11, 13], [5, 50, 5], 9) == [10]
}

test "the same beat isn't stored twice" {
  expect chosen_points([7, 7, 9, 7, 9], [1, 1, 1, 1, 1], 100) == [7, 9]
}

test "in a long recording, each beat of the wheel's four gets an example" {
  xs = List.filled_by(4 * random_panel_size, i => u8(i % 4 * 60))
  expect chosen_points(xs, List.filled(xs.size, Size(10)), 40) == [0, 60, 120, 180]
}

test "the only beat that fits is found, however many there are" {
  var sizes = List.filled(5 * random_panel_size, Size(10))
  at = each(0, 2222, 4444)
  sizes[at] = 9
  expect choose(List.filled(sizes.size, point(0)), sizes, 9, 256) == [at]
}

test "the examples fit, and each is the closest to some beat" (
  beats: List<(u8, u8)>,
  budget: u16,
  more: u8,
) {
  spectra = beats.map(beat => point(beat.0))
  sizes = beats.map(beat => Size(1 + Int(beat.1)))
  chosen = choose(spectra, sizes, budget, 1 + Int(more))
  expect chosen.sum(at => sizes[at]) <= budget and chosen.size <= 1 + Int(more)
  expect chosen.is_empty() == sizes.all(size => size > budget)

  examples = chosen.map(at => spectra[at])
  for number, example in examples { expect closest(example, examples) == number }
}

test "room that's freed by moving to a smaller example is used" {
  var rng = random.new(1)
  for _ in 0..200 {
    xs = List.filled_by(12, _ => u8(rng.below(256)))
    sizes = List.filled_by(12, _ => Size(1 + rng.below(20)))
    chosen = choose(xs.map(point), sizes, 30, 256)
    spare = 30 - chosen.sum(at => sizes[at])
    for at, size in sizes {
      expect size > spare or chosen.any(kept => xs[kept] == xs[at])
    }
  }
}

test "the first of two equally close examples wins" {
  expect closest(point(5), [point(9), point(6), point(4)]) == 1
}

// Each kind is loud in a cell of its own, and each beat differs a little in all of them.
fn beat_of_kind(kind: Size, edit rng: random.Rng) -> Spectrum {
  var cells: Spectrum = [0; 96]
  for edit cell in cells { cell = u8(rng.below(4)) }
  cells[kind] = 255
  cells
}

test "with room for one of each, every kind gets an example, however rare and wherever it comes" {
  set_time_limit(120s)
  var rng = random.new(u64(each(0..6)))
  (common, rare) = (1 + rng.below(4), 1 + rng.below(4))
  var kinds = List.filled_by(3000 + rng.below(3000), _ => Size(rng.below(common)))
  for kind in common..common + rare {
    at = rng.below(kinds.size + 1)
    for _ in 0..=rng.below(10) { kinds.insert(at, kind) }
  }

  beats = kinds.map(kind => beat_of_kind(kind, edit rng))
  chosen = choose(beats, List.filled(beats.size, Size(1)), common + rare, 256)
  expect chosen.map(at => kinds[at]).sorted() == List.filled_by(common + rare, kind => Size(kind))
}

test "many odd beats don't take the examples of two common kinds that are more alike" {
  var rng = random.new(1)
  beats = List.filled_by(8000, at => {
    var beat = beat_of_kind(if at < 100 { 1 } else { 0 }, edit rng)
    if at < 100 { beat[3 + at % 90] = 60 } else { beat[2] = u8(at % 2 * 80) }
    beat
  })

  chosen = choose(beats, List.filled(beats.size, Size(1)), 2, 256)
  expect chosen.all(at => at >= 100) and chosen.map(at => at % 2).sorted() == [0, 1]
}

test "a rare kind comes before a tenth example of a common one that varies widely" {
  var rng = random.new(1)
  var beats = List.filled_by(1000, _ => beat_of_kind(0, edit rng))
  for edit beat in beats {
    for cell in 2..8 { beat[cell] = u8(rng.below(170)) }
  }

  beats[500] = beat_of_kind(1, edit rng)
  expect choose(beats, List.filled(beats.size, Size(1)), 10, 256).has(500)
}
