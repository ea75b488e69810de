// These come from sha256sum, as in `printf '2027 applicant 1' | sha256sum`.
test "tickets never change" {
  expect applicant_ticket(2027, 1) == 0x4e8a4fad7fd398d9
  expect applicant_ticket(2027, 2) == 0x8ed70928c99e338e
  expect applicant_ticket(2028, 1) == 0xb70a86913148f189
  expect applicant_ticket(u64.max_value(), -5) == 0xb8faa20dbc8b98c4
  expect workshop_ticket(2027, 1, 10) == 0x043ed738b3968246
  expect workshop_ticket(2027, 2, 10) == 0xccd690ec9c113e30
}

// A fair draw gives each ID 1,000 wins, with a standard deviation of 28.
test "an early ID wins no more often than a late one" {
  var wins = [0; 5]
  for seed in 0..5000 {
    winner = [0, 1, 2, 3, 4].min_by(id => applicant_ticket(u64(seed), id)) else panic("no IDs")
    wins[winner] += 1
  }

  expect wins.all(count => 900 <= count <= 1100)
}
