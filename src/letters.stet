// A small typeface, with just the characters that a file's name can have.

pub const width = 5
pub const height = 9

const alphabet = "abcdefghijklmnopqrstuvwxyz0123456789-."
const per_line = 13

const drawings: List<Text> = """
  ..... #.... ..... ....# ..... ..##. ..... #.... ..#.. ...#. #.... .##.. .....
  ..... #.... ..... ....# ..... .#..# ..... #.... ..... ..... #.... ..#.. .....
  .###. ####. .###. .#### .###. .#... .#### ####. .##.. ..##. #..#. ..#.. ##.#.
  ....# #...# #...# #...# #...# ###.. #...# #...# ..#.. ...#. #.#.. ..#.. #.#.#
  .#### #...# #.... #...# ##### .#... #...# #...# ..#.. ...#. ##... ..#.. #.#.#
  #...# #...# #...# #...# #.... .#... #...# #...# ..#.. ...#. #.#.. ..#.. #.#.#
  .#### ####. .###. .#### .###. .#... .#### #...# .###. ...#. #..#. .###. #.#.#
  ..... ..... ..... ..... ..... ..... ....# ..... ..... #..#. ..... ..... .....
  ..... ..... ..... ..... ..... ..... .###. ..... ..... .##.. ..... ..... .....
  ..... ..... ..... ..... ..... ..... .#... ..... ..... ..... ..... ..... .....
  ..... ..... ..... ..... ..... ..... .#... ..... ..... ..... ..... ..... .....
  ####. .###. ####. .#### #.##. .#### ####. #...# #...# #...# #...# #...# #####
  #...# #...# #...# #...# ##..# #.... .#... #...# #...# #...# .#.#. #...# ...#.
  #...# #...# #...# #...# #.... .###. .#... #...# #...# #.#.# ..#.. #...# ..#..
  #...# #...# #...# #...# #.... ....# .#..# #..## .#.#. #.#.# .#.#. #...# .#...
  #...# .###. ####. .#### #.... ####. ..##. .##.# ..#.. .#.#. #...# .#### #####
  ..... ..... #.... ....# ..... ..... ..... ..... ..... ..... ..... ....# .....
  ..... ..... #.... ....# ..... ..... ..... ..... ..... ..... ..... .###. .....
  .###. ..#.. .###. .###. ...#. ##### ..##. ##### .###. .###. ..... .....
  #...# .##.. #...# #...# ..##. #.... .#... ....# #...# #...# ..... .....
  #..## ..#.. ....# ....# .#.#. ####. #.... ...#. #...# #...# ..... .....
  #.#.# ..#.. ...#. ..##. #..#. ....# ####. ..#.. .###. .#### ..... .....
  ##..# ..#.. ..#.. ....# ##### ....# #...# .#... #...# ....# .###. .....
  #...# ..#.. .#... #...# ...#. #...# #...# .#... #...# ...#. ..... .##..
  .###. .###. ##### .###. ...#. .###. .###. .#... .###. .##.. ..... .##..
  ..... ..... ..... ..... ..... ..... ..... ..... ..... ..... ..... .....
  ..... ..... ..... ..... ..... ..... ..... ..... ..... ..... ..... .....
  """.lines()
  .map(line => copy line)

pub fn is_inked(letter: u8, x: Size, y: Size) -> Bool {
  at = alphabet.find(letter) else panic("a file's name has no other characters")
  drawings[at / per_line * height + y][at % per_line * (width + 1) + x] == '#'
}

test "each character has a shape of its own" {
  shapes = alphabet.bytes.map(letter => {
    List.filled_by(width * height, i => is_inked(letter, i % width, i / width))
  })

  expect shapes.all(shape => shape.has(true)) and Set.of(shapes).size == alphabet.size
}
