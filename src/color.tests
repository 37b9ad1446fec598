import ./fixed

fn lab_of(text: Str) -> Lab { (Rgb.parse(text) else panic("a valid color")).lab() }

test "a color is read from six hex digits" {
  expect Rgb.parse("#C8102e") == Rgb { red: 200, green: 16, blue: 46 }
  expect Rgb.parse(each("", "#", "c8102e", "#fff", "#c8102eff", "#+8102e", "#c8102g")) is none
}

test "a color reads back from its text" (color: Rgb) { expect Rgb.parse("{color}") == color }

test "the corners of sRGB have their published CIELAB values" {
  expect lab_of("#000000") == [0, 0, 0]
  expect lab_of("#ffffff") == [1000, 0, 0]
  expect lab_of("#ff0000") == [532, 801, 672]
  expect lab_of("#00ff00") == [877, -862, 832]
  expect lab_of("#0000ff") == [323, 792, -1079]
  expect lab_of("#ffff00") == [971, -216, 945]
}

test "the integer conversion is within 0.15 of the textbook's on each axis" (color: Rgb) {
  linear = [color.red, color.green, color.blue].map(v => colors.srgb_to_linear(F64(v) / 255.0))
  x = (0.4124564 * linear[0] + 0.3575761 * linear[1] + 0.1804375 * linear[2]) / 0.95047
  y = 0.2126729 * linear[0] + 0.7151522 * linear[1] + 0.0721750 * linear[2]
  z = (0.0193339 * linear[0] + 0.1191920 * linear[1] + 0.9503041 * linear[2]) / 1.08883
  f = [x, y, z].map(t => if t > 0.008856 { t.pow(1.0 / 3.0) } else { 7.787 * t + 16.0 / 116.0 })
  expected = [116.0 * f[1] - 16.0, 500.0 * (f[0] - f[1]), 200.0 * (f[1] - f[2])]
  for axis in 0..3 {
    expect (F64(color.lab()[axis]) / 10.0 - expected[axis]).abs() < 0.15
  }
}

test "every one of the 16 million colors converts, and a gray has no hue" {
  set_time_limit(120s)
  for bits in 0..1 << 24 {
    color = Rgb.unpack(u32(bits))
    lab = color.lab()
    if color.red == color.green == color.blue { expect lab[1] == 0 and lab[2] == 0 }
  }
}

test "a row of colors converts as each one does" (channels: [[u8; row_size]; 3]) {
  row = LabRow.of(fixed.map(channels, values => light_row(plain_light, values)))
  for k in 0..row_size {
    color = Rgb { red: channels[0][k], green: channels[1][k], blue: channels[2][k] }
    expect [row.l[k], row.a[k], row.b[k]] == fixed.map(color.lab(), value => i32(value))
  }
}

test "distance is squared" { expect distance([10, 0, -5], [13, 4, 7]) == 169 }
