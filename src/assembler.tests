import ./pieces { decided, p_q_r, shift }
import ./slabs { pack }

test "of the rows that fit two groups together in one way, the best is kept" {
  packed = pack(p_q_r())
  confirmed = [decided(0, 1, shift(-100.0, 0.0))]
  assembler = Assembler(packed.fragments(), Settings {}, Decisions { confirmed, rejected: [] })

  naming_p = Join { ..decided(0, 2, shift(-200.0, 0.0)), score: 20.0 }
  naming_q = Join { ..decided(1, 2, shift(-104.0, 0.0)), score: 30.0 }
  elsewhere = Join { ..decided(0, 2, shift(-198.0, 0.0)), score: 10.0 }
  expect assembler.each_way_once([naming_p, elsewhere, naming_q]) == [naming_q, elsewhere]
}
