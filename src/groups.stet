// Groups similar beats, and chooses one of each group to stand for the rest.
//
// This is k-medoids with a budget in place of k: it tries to make the sum of each beat's distance
// from its closest example small, with examples whose sizes add up to no more than the budget.
import parallel
import random
import ./spectrum { Distance, Spectrum, distance, squared_difference }

// Looking for a new example takes quadratic time, so it's done among a panel of this many random
// beats, and up to this many that are unlike them.
const random_panel_size = 1024
const max_outliers = 256

// A beat that's this far from every example is of another kind. It's half as far as two pure tones.
const other_kind = 255 * 255

// Thousands of beats that each come a little closer would outweigh a few that play the wrong sound.
// So once the common kinds have had this many examples, another kind is worth this many times more.
const common_examples = 8
const other_kind_factor = 10.0

const max_rounds = 12

pub spec fn is_closest(beat: Spectrum, examples: [Spectrum], at: Int) -> Bool {
  0 <= at < examples.size and every other in examples {
    squared_difference(beat, examples[at]) <= squared_difference(beat, other)
  }
}

// Returns the position of the example that's closest to the beat.
pub simd fn closest(beat: Spectrum, examples: [Spectrum]) -> Size {
  require examples.size > 0

  claim is_closest(beat, examples, result)

  var best: Size = 0, least = distance(beat, examples[0])
  for i in 1..examples.size {
    apart = distance(beat, examples[i])
    if apart < least { (best, least) = (i, apart) }
  }

  best
}

// Returns the positions of at most `max_count` beats, in order, whose sizes add up to no more than
// `budget`. There are none only if no beat fits.
pub fn choose(beats: [Spectrum], sizes: [Size], budget: Size, max_count: Size) -> List<Size> {
  require sizes.size == beats.size, max_count >= 1, sizes.all(size => size >= 1)

  claim total_size(result, sizes) <= budget

  panel = draw_panel(beats, sizes)
  first = panel.positions
      .filter(at => sizes[at] <= budget)
      .min_by(at => total_distance(beats[at], panel))
    else return []

  var bank = Bank { chosen: [first], spare: budget - sizes[first] }
  bank.grow(beats, sizes, panel, max_count)
  for _ in 0..max_rounds {
    if not bank.move_to_centers(beats, sizes) { break }
    bank.grow(beats, sizes, panel, max_count)  // The new examples may have left more room.
  }

  bank.chosen.sorted()
}

// Some beats that stand for them all.
type Panel {
  positions: List<Size>,
  spectra: List<Spectrum>,
  weights: List<Size>,  // how many beats each is the nearest to
} where spectra.size == weights.size

// Chance can miss a rare kind of beat, so this keeps adding the beat that's furthest from the
// panel.
fn draw_panel(beats: [Spectrum], sizes: [Size]) -> Panel {
  var positions = random_positions(sizes)
  drawn = positions.map(at => beats[at])
  var nearest = parallel.map(beats, beat => closest(beat, drawn))
  var distances = List.filled_by(beats.size, at => distance(beats[at], drawn[nearest[at]]))
  for _ in 0..max_outliers {
    furthest = distances.find_max_by(apart => apart) else break
    if distances[furthest] == 0 { break }
    move_nearer(edit nearest, edit distances, beats, beats[furthest], positions.size)
    positions.push(furthest)
  }

  var weights = List.filled(positions.size, Size(0))
  for number in nearest { weights[number] += 1 }
  Panel { spectra: positions.map(at => beats[at]), positions, weights }
}

// Gives the panel's new member, which has that number, each beat that it's now the nearest to.
simd fn move_nearer(
  edit nearest: [Size],
  edit distances: [Distance],
  beats: [Spectrum],
  member: Spectrum,
  number: Size,
) {
  for at, beat in beats {
    apart = distance(beat, member)
    if apart < distances[at] { (nearest[at], distances[at]) = (number, apart) }
  }
}

// Returns the positions of some beats, and always of the smallest. Taking every nth one could fall
// in step with the wheels and miss a kind of beat. The fixed seed makes every run alike.
fn random_positions(sizes: [Size]) -> List<Size> {
  var positions = List.filled_by(sizes.size, at => Size(at)), rng = random.new(1)
  rng.shuffle(edit positions)
  positions.truncate(random_panel_size)
  if sizes.find_min_by(size => size) is some(smallest) { positions.push(smallest) }
  positions.sort()
  positions.dedup()
  positions
}

simd fn total_distance(example: Spectrum, panel: Panel) -> Int {
  var total = 0
  for i, beat in panel.spectra { total += panel.weights[i] * distance(example, beat) }
  total
}

// How much closer the beats would come to an example, if this one were added.
simd fn benefit(example: Spectrum, panel: Panel, distances: [Distance]) -> Int {
  require distances.size == panel.spectra.size

  var total = 0
  for i, beat in panel.spectra {
    total += panel.weights[i] * max(distances[i] - distance(example, beat), 0)
  }

  total
}

fn least_distance(beat: Spectrum, examples: [Spectrum]) -> Distance {
  distance(beat, examples[closest(beat, examples)])
}

type Bank { chosen: List<Size>, spare: Size }

// The bytes that are used and the bytes that are spare, which no step may change the sum of.
spec fn Bank.budget(self, sizes: [Size]) -> Int { total_size(@chosen, sizes) + @spare }

pub spec fn total_size(chosen: [Size], sizes: [Size]) -> Int {
  chosen.sum(at => sizes.get(at) else 0)
}

// Keeps adding the beat that does the most good for each of its bytes.
fn Bank.grow(edit self, beats: [Spectrum], sizes: [Size], panel: Panel, max_count: Size) {
  claim @budget(sizes) == (old self).budget(sizes)

  while @chosen.size < max_count {
    examples = @chosen.map(at => beats[at])
    distances = panel.spectra.map(beat => least_distance(beat, examples))
    spare = @spare
    affordable = panel.positions.filter(at => sizes[at] <= spare)
    worths = parallel.map(affordable, at => {
      worth = F64(benefit(beats[at], panel, distances)) / F64(sizes[at])
      is_favored =
        examples.size >= common_examples and least_distance(beats[at], examples) >= other_kind
      if is_favored { other_kind_factor * worth } else { worth }
    })

    best = worths.find_max_by(worth => worth) else break
    if worths[best] == 0.0 { break }
    @spare -= sizes[affordable[best]]
    @chosen.push(affordable[best])
  }
}

// Replaces each example with the member of its group that's nearest the group's mean, among those
// that there's room for. Returns whether any changed.
fn Bank.move_to_centers(edit self, beats: [Spectrum], sizes: [Size]) -> Bool {
  claim @budget(sizes) == (old self).budget(sizes)

  examples = @chosen.map(at => beats[at])
  var members = List.filled(examples.size, List<Size>()), has_moved = false
  for at, group in parallel.map(beats, beat => closest(beat, examples)) { members[group].push(at) }

  for group, positions in members {
    // No two examples have the same spectrum, so each is in its own group, and none is empty.
    center = spectrum.mean(positions.map(at => beats[at]))
    current = @chosen[group]
    room = @spare + sizes[current]
    best = positions.filter(at => sizes[at] <= room).min_by(at => distance(beats[at], center))
      else panic("the current example fits")

    if distance(beats[best], center) < distance(beats[current], center) {
      @chosen[group] = best
      @spare = room - sizes[best]
      has_moved = true
    }
  }

  has_moved
}
