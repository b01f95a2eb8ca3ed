import random
import ./cell { Angstroms, Degrees }

// What a client reads in a reply, and sends back.
fn through_json(cell: Cell) -> CellNumbers {
  json.decode<CellNumbers>(json.encode(CellNumbers.of_cell(cell)))
}

test "any cell that's sent is refused with 400, or its reply is ordered and comes back unchanged" (
  sent: SentCell,
) {
  reduced = sent.reduced() catch refusal {
    expect refusal.status == 400
    return
  }

  shown = through_json(reduced)
  expect shown.a <= shown.b <= shown.c
  expect SentCell { numbers: Flat(shown) }.reduced() == reduced
}

// A float has the least to spare here: its steps are 0.91 of a length's last place.
test "floats keep every digit of the longest lengths and the widest angles" (seed: u64) {
  var rng = random.new(seed)
  for _ in 0..200 {
    lengths = List.filled_by(
      3,
      _ => Angstroms.units(rng.between(4_096_000_000_000_000, 5_000_000_000_000_000)),
    )
    angles =
      List.filled_by(3, _ => Degrees.units(rng.between(640_000_000_000_000, 1_199_999_999_999_999)))
    exact = Cell {
      a: lengths[0],
      b: lengths[1],
      c: lengths[2],
      alpha: angles[0],
      beta: angles[1],
      gamma: angles[2],
    }

    expect through_json(exact).to_cell() == exact
  }
}
