// Draws hierarchies and signatures of the shapes that cost a table the most: very wide, very deep,
// or with many kinds where those meet. The small worlds in model.tests never show such costs.

import random { Rng }
import ../dispatch { Hierarchy, Kind }

pub data Shape { kinds: Hierarchy, signatures: List<List<Kind>> }

// How the kinds in a band get their parents from two earlier bands.
type Style = roots | chain | below_one | below_many | bridges

const small_band = 30

// Makes four bands of up to `band_size` kinds, and a few runs of signatures that declare them.
pub fn draw(seed: u64, arity: Size, band_size: Size) -> Shape {
  var rng = random.new(seed), kinds = Hierarchy.new(), signatures = Set<List<Kind>>()
  var bands = List<List<Kind>>()
  for number in 0..4 {
    size = if rng.below(2) == 0 { small_band } else { band_size }
    style = if number == 0 {
      pick(edit rng, [Style.roots, :chain])
    } else {
      pick(edit rng, Style.all)
    }

    bands.push(add_band(edit kinds, edit rng, bands, style, size))
  }

  for _ in 0..2 + rng.below(3) {
    band = pick(edit rng, bands)
    declared =
      List.filled_by(arity, _ => if rng.below(3) == 0 { pick(edit rng, bands) } else { band })
    signatures.extend(signatures_over(declared, is_opposed: rng.below(4) == 0))
  }

  Shape { kinds, signatures: signatures.into_list() }
}

fn pick<T: Copy + Owned>(edit rng: Rng, choices: [T]) -> T { choices[rng.below(choices.size)] }

fn add_band(
  edit kinds: Hierarchy,
  edit rng: Rng,
  earlier: [List<Kind>],
  style: Style,
  size: Size,
) -> List<Kind> {
  above = List.filled_by(min(2, earlier.size * 2), _ => pick(edit rng, earlier))
  var band = List<Kind>()
  for _ in 0..size {
    parents: List<Kind> = match style {
      :roots => []
      :chain => band.last_items(1)
      :below_one => [pick(edit rng, above[0])]
      :below_many => copy above[0].last_items(small_band)
      :bridges => above.map(choices => pick(edit rng, choices))
    }

    band.push(kinds.add("K{kinds.size()}", parents) catch e { panic("{e}") })
  }

  band
}

// Takes each position's kinds from its band. Small bands are combined in every way. Others are
// walked side by side, with the later positions going backward if they're opposed.
fn signatures_over(bands: [List<Kind>], is_opposed: Bool) -> List<List<Kind>> {
  if bands.all(band => band.size == small_band) {
    var all: List<List<Kind>> = [[]]
    for band in bands {
      all = all.flat_map(start => band.map(kind => start + [kind]))
    }

    return all
  }

  List.filled_by(bands.map(band => band.size).max() else 0, number => {
    List.filled_by(bands.size, position => {
      band = bands[position]
      at = number % band.size
      band[if is_opposed and position > 0 { band.size - 1 - at } else { at }]
    })
  })
}
