#!/bin/sh
# The belt example has two balances, at 49 C and at about 91 C, and is judged at the first.
. "$(dirname "$0")/helpers.sh"

expect_first_balance() {
  run 0 solve job.json --oil 'VG 46' --clearance 200
  expect_line out '^oil temperature (C) *49.0$'
  expect_line out '^thinnest film (um) *96.6'

  # At 280 um the oil sheds its heat only from 46.4 to 46.7 C. At 290 the shaft is caught first.
  run 0 choose job.json
  expect_line out '^Acceptable clearances with that oil: 180 to 280 um'
}

start_from belt
expect_first_balance

# It makes no difference if the table ends before the second balance.
edit_job 's/"temperature_c": 100, "cst": 6.8/"temperature_c": 70, "cst": 14.9/'
expect_first_balance
