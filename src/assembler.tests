import ./pieces { decided, in_notch, p_q_r, q_on_p, shift }
import ./slabs { pack }

test "of the rows that fit two groups together in one way, the best is kept" {
  packed = pack(p_q_r())
  confirmed = [q_on_p]
  assembler = Assembler(packed.fragments(), Settings {}, Decisions { confirmed, rejected: [] })

  naming_p = Join { ..decided(0, 2, in_notch), score: 20.0 }
  naming_q = Join { ..decided(1, 2, shift(-104.0, 0.0)), score: 30.0 }
  elsewhere = Join { ..decided(0, 2, shift(-198.0, 0.0)), score: 10.0 }
  expect assembler.each_way_once([naming_p, elsewhere, naming_q]) == [naming_q, elsewhere]
}
