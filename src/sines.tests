import ./motion { full_turn }
import ./turn { Turn }

fn expect_unheld(angle: Angle) {
  (turn, radians) = (Turn(angle, 1), F64(angle % quarter_turn) / F64(full_turn) * tau)
  expect turn.cos == radians.cos() and turn.sin == radians.sin()
}

test "holding a turn to the table never changes it" (angle: Angle) { expect_unheld(angle) }

test "nor does it at either end of any notch" {
  for notch in 0..notches {
    expect_unheld(notch * notch_size)
    expect_unheld((notch + 1) * notch_size - 1)
  }
}
