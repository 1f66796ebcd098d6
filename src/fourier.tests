import random

fn random_rows(edit rng: random.Rng, count: Size) -> List<Row> {
  var rows = List.filled(count, zero_row)
  for edit row in rows {
    for k in 0..lanes {
      row.real[k] = F64(rng.between(-1000, 1000))
      row.imaginary[k] = F64(rng.between(-1000, 1000))
    }
  }

  rows
}

fn coefficient(rows: [Row], at: Int) -> Complex {
  Complex {
    real: rows[at / lanes].real[at % lanes],
    imaginary: rows[at / lanes].imaginary[at % lanes],
  }
}

// These floats are small whole numbers, so the sum is exact.
fn plain_coefficient(a: [Row], b: [Row], at: Int) -> Complex {
  length = lanes * a.size
  var real = 0.0, imaginary = 0.0
  for i in 0..length {
    x = coefficient(a, i)
    y = if i <= at { coefficient(b, at - i) } else { coefficient(b, length + at - i).times_i() }
    real += x.real * y.real - x.imaginary * y.imaginary
    imaginary += x.real * y.imaginary + x.imaginary * y.real
  }

  Complex { real, imaginary }
}

fn length_of(rows: [Row]) -> F64 {
  rows.sum(row => row.real.sum(x => x * x) + row.imaginary.sum(x => x * x)).sqrt()
}

test "a product is the plain one, within its bound" {
  count = each(3, 4, 6, 8, 12, 16, 24, 32, 256, 384, 512)
  var rng = random.new(count)
  a = random_rows(edit rng, count)
  b = random_rows(edit rng, count)
  var product = copy a, spent = copy b
  multiply(edit product, edit spent)

  allowed = error_bound(count) * length_of(a) * length_of(b)
  for at in [0, lanes * count - 1] + List.filled_by(10, _ => rng.below(lanes * count)) {
    expected = plain_coefficient(a, b, at)
    expect (coefficient(product, at).real / F64(count) - expected.real).abs() < allowed
    expect (coefficient(product, at).imaginary / F64(count) - expected.imaginary).abs() < allowed
  }
}

test "a twiddle is close to its sine and cosine, in every group of bits" (bits: u64, shift: u8) {
  node = Int((bits >> 15) >> (shift % 49))
  allowed = F64(6 + 4 * (node.bit_width() / group_bits)) / F64(1 << 53)
  (found, expected) = (twiddle(node), exact_twiddle(node, pi))
  expect (found.real - expected.real).hypot(found.imaginary - expected.imaginary) < allowed
}
