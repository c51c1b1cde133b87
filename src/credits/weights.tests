test worth {
  1000, 100, 65            => 650
  650, 65, 52              => 520
  0.001, 100, 99.99        => 0
  100, 65, 100             => 153.846
  100, 65, 65              => 100
  1_000_000_000, 0.01, 100 => 10_000_000_000_000
}

test needed_for {
  650, 65, 100     => 1000
  100, 65, 100     => 153.847
  0.001, 100, 0.01 => 0.001
  0, 65, 100       => 0
}

test share_of_output {
  600, 1000, 500                              => 300
  0.001, 3, 2                                 => 0
  1_000_000_000, 1_000_000_000, 1_000_000_000 => 1_000_000_000
}
