// Works out the colors that recipes make on every shirt, a row of recipes at a time.
import masks
import parallel
import ./candidates { Candidate, Pull }
import ./color { row_size }
import ./job { InkId, Job }
import ./press { Layer, Ramp }
import ./recipes { Recipes }
import ./sieve { Sieve }

// Prints a layer on `count` recipes from `beneath` on. The new ones are labeled from `label` on,
// in steps of 1 if they're numbered, or of 0 if it's the places that they're for.
data Piece { layer: Layer, beneath: Size, count: Size, label: u32, step: u32 }

// Only the recipes that others are printed on are stored, which are a small part of them all.
// `planes` has their values for each channel of each shirt in turn, with room for a whole row to be
// read or written at any recipe.
pub type Mixer { shirts: Size, planes: List<u8>, plane_size: Size, pieces: List<Piece> }

// `inks` has the ink of each screen that the recipes name.
pub fn Mixer.new(job: Job, inks: [InkId], recipes: Recipes) -> Mixer {
  var stored = 1
  for run in recipes.runs { stored = max(stored, run.beneath + run.count) }

  plane_size = stored + row_size
  var planes = List.filled(3 * job.shirts.size * plane_size, u8(0))
  for i, shirt in job.shirts {
    for channel, value in [shirt.color.red, shirt.color.green, shirt.color.blue] {
      planes[(3 * i + channel) * plane_size] = value
    }
  }

  var pieces = List<Piece>()
  if recipes.bare_role is :numbered {
    pieces.push(Piece { layer: press.no_layer, beneath: 0, count: 1, label: 0, step: 1 })
  }

  for run in recipes.runs {
    layer = press.layer(job.inks[inks[run.screen]], run.coverage)
    piece = Piece { layer, beneath: run.beneath, count: run.count, label: u32(run.start), step: 1 }
    if run.start < stored {
      store(piece, run.start, min(run.count, stored - run.start), edit planes, plane_size)
    }

    match run.role {
      :numbered => piece.cut(edit pieces)
      :groundwork => {}
      :for_places(places) => Piece { ..piece, label: places, step: 0 }.cut(edit pieces)
    }
  }

  Mixer { shirts: job.shirts.size, planes, plane_size, pieces }
}

// Short pieces let a share of the recipes be a fair sample of them all.
const longest_piece = 8 * row_size

fn Piece.cut(self, edit pieces: List<Piece>) {
  for first in 0..@count by longest_piece {
    (count, label) = (min(@count - first, longest_piece), @label + @step * u32(first))
    pieces.push(Piece { ..self, beneath: @beneath + first, count, label })
  }
}

inline fn printed_row(ramp: Ramp, beneath: [u8]) -> [u8; row_size] {
  require beneath.size == row_size

  var row = [u8(0); row_size]
  for k in 0..row_size { row[k] = ramp.over(beneath[k]) }
  row
}

// The last row runs over into recipes that are yet to be stored.
simd fn store(piece: Piece, start: Size, count: Size, edit planes: [u8], plane_size: Size) {
  for number in 0..planes.size / plane_size {
    edit plane = planes.chunk(number, plane_size)
    for i in 0..count by row_size {
      row = printed_row(piece.layer[number % 3], plane[piece.beneath + i..][..row_size])
      plane[start + i..][..row_size].copy_from(row)
    }
  }
}

// The recipes are dealt evenly into this many shares.
pub const shares = 1 << 12

// Mixes the shares from `start` up to `end`, and returns those recipes that pass the sieve, in
// order, in lists that fit a core's cache.
pub fn Mixer.candidates(
  self,
  sieve: Sieve,
  start: Size = 0,
  end: Size = shares,
) -> List<List<Candidate>> {
  pieces_per_list = 64 * shares / (end - start)
  parallel.filled_by(@pieces.size.ceil_div(pieces_per_list), list => {
    var made = List<Candidate>()
    for i in list * pieces_per_list..min((list + 1) * pieces_per_list, @pieces.size) {
      // Steps of the golden ratio don't fall in with any pattern of the recipes.
      if start <= i * 2531 % shares < end { @mix(@pieces[i], sieve, edit made) }
    }

    made
  })
}

simd fn Mixer.mix(self, piece: Piece, sieve: Sieve, edit made: List<Candidate>) {
  (layer, per_pull) = (piece.layer, 0.5 / F32(@shirts))
  for first in 0..piece.count by row_size {
    var bias = [i32(0); row_size], pull = [[i32(0); row_size]; 3]
    for shirt in 0..@shirts {
      var printed = [[u8(0); row_size]; 3]
      for channel in 0..3 {
        at = (3 * shirt + channel) * @plane_size + piece.beneath + first
        printed[channel] = printed_row(layer[channel], @planes[at..at + row_size])
      }

      lab = color.lab_rows(printed)
      for axis in 0..3 {
        for k in 0..row_size {
          bias[k] += i32(lab[axis][k]) * i32(lab[axis][k])
          pull[axis][k] += 2 * i32(lab[axis][k])
        }
      }
    }

    var mean = [[F32(0.0); row_size]; 3], squares = [F32(0.0); row_size]
    for k in 0..row_size {
      for axis in 0..3 { mean[axis][k] = F32(pull[axis][k]) * per_pull }
      squares[k] = F32(bias[k]) * (2.0 * per_pull)
    }

    var passed = u64(sieve.passes(mean, squares)) & ((1 << min(row_size, piece.count - first)) - 1)
    while passed != 0 {
      k = masks.first_set_bit(passed)
      made.push(Candidate {
        bias: bias[k],
        pull: [pull[0][k], pull[1][k], pull[2][k]],
        mean: [mean[0][k], mean[1][k], mean[2][k]],
        label: piece.label + piece.step * u32(first + k),
      })

      passed = masks.clear_first_set_bit(passed)
    }
  }
}
