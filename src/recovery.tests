test "the protected share is rounded up to the cent" {
  expect Limits { protected: 60 }.recover(5000, net: 1400.02) == 560
  expect Limits { protected: 60 }.recover(5000, net: 1400) == 560
  expect Limits { protected: 0.0001 }.recover(5000, net: 0.01) == 0
}

test "from all of the pay to none of it can be taken" {
  expect Limits {}.recover(5000, net: 900) == 900
  expect Limits { protected: 100 }.recover(5000, net: 900) == 0
}

expect Limits { protected: 60 }.recover(12.34, net: 1400) == 12.34

test "the least of the debt, the installment and the unprotected pay is taken" {
  limits = Limits { protected: 60, installment: 250 }
  expect limits.recover(249.99, net: 1400) == 249.99
  expect limits.recover(800, net: 1400) == 250
  expect limits.recover(800, net: 600) == 240
}
