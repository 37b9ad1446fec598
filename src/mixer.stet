// Works out the colors that recipes make on every shirt, a row of recipes at a time.
import masks
import parallel
import ./candidates { Bias, Candidate, is_among, mean_of, per_pull }
import ./color { LabRow, LightTable, row_size }
import ./job { InkId, Job, Shirt, max_shirts }
import ./press { Layer, Ramp }
import ./recipes { Recipes, Run }
import ./sieve { Sieve, is_in_lane }

// The light of each channel after a layer is printed, by the channel's value beneath.
type Lights = [LightTable; 3]

// Prints a layer on `count` recipes from `beneath` on. The new ones are labeled from `label` on,
// in steps of 1 if they're numbered, or of 0 if it's the places that they're for.
data Piece { lights: u32, beneath: Size, count: Size, label: u32, step: u32 }

// Only the recipes that others are printed on are stored, which are a small part of them all.
// `planes` has their values for each channel of each shirt in turn, with room for a whole row to be
// read or written at any recipe.
pub type Mixer {
  shirts: Shirts,
  planes: List<u8>,
  plane_size: Size,
  lights: List<Lights>,
  pieces: List<Piece>,
  pub readonly size: Size,
}

type Shirts = Int where 0 <= it <= max_shirts

// `inks` has the ink of each screen that the recipes name.
pub fn Mixer.new(job: Job, inks: [InkId], recipes: Recipes) -> Mixer {
  var stored = 1
  for run in recipes.runs { stored = max(stored, run.beneath + run.count) }

  plane_size = stored + row_size
  var planes = List.filled(3 * job.shirts.size * plane_size, u8(0))
  for i, shirt in job.shirts {
    for channel, value in [shirt.color.red, shirt.color.green, shirt.color.blue] {
      planes[(3 * i + channel) * plane_size] = value
    }
  }

  var lights: List<Lights> = [[color.plain_light; 3]], pieces = List<Piece>()
  if recipes.bare_role is :numbered {
    pieces.push(Piece { lights: 0, beneath: 0, count: 1, label: 0, step: 1 })
  }

  // Many runs print the same layer.
  var lights_of = List.filled(inks.size, [u32(0); 256])
  for run in recipes.runs {
    ink = job.inks[inks[run.screen]]
    if run.start < stored {
      store(run, press.layer(ink, run.coverage), edit planes, plane_size)
    }

    (label, step): (u32, u32) = match run.role {
      :numbered => (u32(run.start), 1)
      :groundwork => continue
      :for_places(places) => (places, 0)
    }

    edit found = lights_of[run.screen][run.coverage]
    if found == 0 {
      found = u32(lights.size)
      lights.push(lights_after(press.layer(ink, run.coverage)))
    }

    Piece { lights: found, beneath: run.beneath, count: run.count, label, step }.cut(edit pieces)
  }

  size = pieces.sum(piece => piece.count)
  Mixer { shirts: job.shirts.size, planes, plane_size, lights, pieces, size }
}

// Most of the recipes that win have a solid base, though few of them all do. Here the first ink is
// that base, and `above` names the other screens from 0.
pub fn Mixer.on_solid_base(job: Job, inks: [InkId], above: Recipes) -> Mixer {
  shirts = job.shirts.map(shirt => {
    Shirt { ..shirt, color: press.print(shirt.color, job.inks[inks[0]], press.solid) }
  })

  Mixer.new(Job { ..job, shirts }, inks[1..], above)
}

const every_value: List<u8> = List.filled_by(256, value => u8(value))

simd fn lights_after(layer: Layer) -> Lights {
  var lights = [color.plain_light; 3]
  for channel in 0..3 {
    for first in 0..256 by row_size {
      printed = printed_row(layer[channel], every_value[first..first + row_size])
      lights[channel][first / 64][first % 64..][..row_size].copy_from(
        color.light_row(color.plain_light, printed)
      )
    }
  }

  lights
}

// Short pieces let a share of the recipes be a fair sample of them all.
const longest_piece = 8 * row_size

fn Piece.cut(self, edit pieces: List<Piece>) {
  for first in 0..@count by longest_piece {
    (count, label) = (min(@count - first, longest_piece), @label + @step * u32(first))
    pieces.push(Piece { ..self, beneath: @beneath + first, count, label })
  }
}

inline fn printed_row(ramp: Ramp, beneath: [u8]) -> [u8; row_size] {
  require beneath.size == row_size

  var row = [u8(0); row_size]
  for k in 0..row_size { row[k] = ramp.over(beneath[k]) }
  row
}

// The last row runs over into recipes that are yet to be stored.
simd fn store(run: Run, layer: Layer, edit planes: [u8], plane_size: Size) {
  for number in 0..planes.size / plane_size {
    edit plane = planes.chunk(number, plane_size)
    for i in 0..min(run.count, plane_size - row_size - run.start) by row_size {
      row = printed_row(layer[number % 3], plane[run.beneath + i..][..row_size])
      plane[run.start + i..][..row_size].copy_from(row)
    }
  }
}

// The recipes are dealt evenly into this many shares.
pub const shares = 1 << 12

// Returns how many shares it takes to have about this many recipes, or else all of them.
pub fn Mixer.shares_for(self, recipes: Size) -> Size {
  min(shares, (shares * recipes).ceil_div(@size))
}

// Mixes the shares from `start` up to `end`, and returns those recipes that pass the sieve, in
// order, in lists that fit a core's cache.
pub fn Mixer.candidates(
  self,
  sieve: Sieve,
  start: Size = 0,
  end: Size = shares,
) -> List<List<Candidate>> {
  pieces_per_list = 64 * shares / (end - start)
  parallel.filled_by(@pieces.size.ceil_div(pieces_per_list), list => {
    var made = List<Candidate>()
    if sieve.is_open() { made.reserve(min(@size, 64 * longest_piece)) }
    for i in list * pieces_per_list..min((list + 1) * pieces_per_list, @pieces.size) {
      // Steps of the golden ratio don't fall in with any pattern of the recipes.
      if start <= i * 2531 % shares < end { @mix(@pieces[i], sieve, edit made) }
    }

    made
  })
}

simd fn Mixer.mix(self, piece: Piece, sieve: Sieve, edit made: List<Candidate>) {
  lights = @lights[piece.lights]
  for first in 0..piece.count by row_size {
    var bias = [i32(0); row_size], pull = [[i32(0); row_size]; 3]
    for shirt in 0..@shirts {
      var shown = [[u16(0); row_size]; 3]
      for channel in 0..3 {
        at = (3 * shirt + channel) * @plane_size + piece.beneath + first
        var beneath = [u8(0); row_size]
        beneath.copy_from(@planes[at..at + row_size])
        shown[channel] = color.light_row(lights[channel], beneath)
      }

      LabRow { l, a, b } = LabRow.of(shown)
      for k in 0..row_size {
        bias[k] += l[k] * l[k] + a[k] * a[k] + b[k] * b[k]
        pull[0][k] += 2 * l[k]
        pull[1][k] += 2 * a[k]
        pull[2][k] += 2 * b[k]
      }
    }

    sums = Sums { bias, pull, label: piece.label + piece.step * u32(first), step: piece.step }
    sums.keep(min(row_size, piece.count - first), @shirts, sieve, edit made)
  }
}

// A row of recipes, added up over the shirts. Their labels go up from `label` by `step`.
data Sums { bias: [i32; row_size], pull: [[i32; row_size]; 3], label: u32, step: u32 }

spec fn Sums.has(self, k: Int, shirts: Shirts, rival: Candidate) -> Bool {
  0 <= k < row_size
    and rival.bias == @bias[k]
    and rival.label == @label + @step * k
    and every axis in 0..3 {
      rival.pull[axis] == @pull[axis][k]
        and identical(rival.mean[axis], mean_of(@pull[axis][k], per_pull(shirts)))
    }
}

// Makes candidates of the first `count`, apart from those that the sieve rules out.
inline fn Sums.keep(self, count: Size, shirts: Shirts, sieve: Sieve, edit made: List<Candidate>) {
  require count <= row_size
  claim every k in 0..count {
    every rival: Candidate {
      if @has(k, shirts, rival) and sieve.must_pass(rival, 1.0 / F32(shirts)) {
        is_among(rival, made)
      }
    }
  }

  share = per_pull(shirts)
  var mean = [[F32(0.0); row_size]; 3], squares = [F32(0.0); row_size]
  for k in 0..row_size {
    for axis in 0..3 { mean[axis][k] = mean_of(@pull[axis][k], share) }
    squares[k] = F32(@bias[k]) * (2.0 * share)
  }

  prove every k in 0..count {
    every rival: Candidate {
      if @has(k, shirts, rival) and rival.is_for(1.0 / F32(shirts)) {
        is_in_lane(rival, 1.0 / F32(shirts), mean, squares, k)
      }
    }
  } by {
    squares_are_close(rival.bias, shirts)
  }

  var passed = u64(sieve.passes(mean, squares)) & ((1 << count) - 1)
  while passed != 0 {
    invariant every k in 0..count {
      every rival: Candidate {
        if @has(k, shirts, rival) and sieve.must_pass(rival, 1.0 / F32(shirts)) {
          has_bit(passed, k) or is_among(rival, made)
        }
      }
    }

    k = masks.first_set_bit(passed)
    made.push(Candidate {
      bias: @bias[k],
      pull: [@pull[0][k], @pull[1][k], @pull[2][k]],
      mean: [mean[0][k], mean[1][k], mean[2][k]],
      label: @label + @step * u32(k),
    })

    passed = masks.clear_first_set_bit(passed)
  }
}

proof fn squares_are_close(bias: Bias, shirts: Shirts) {
  require 1.0 / F32(shirts) <= 1.0, F64(bias) * F64(1.0 / F32(shirts)) <= 4e6
  claim (F64(F32(bias) * (2.0 * per_pull(shirts))) - F64(bias) * F64(1.0 / F32(shirts))).abs()
      <= 1.5 by {
    cases shirts
  }
}
