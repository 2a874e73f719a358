// How one run of repairs weighs its choices. Each run draws its own taste, so that runs differ.
part of repair

data Taste {
  per_gap: Int,    // What any gap costs, in minutes, on top of its length.
  staff_gap: Int,  // These are costs for each minute.
  vehicle_gap: Int,
  trailer_gap: Int,
  load_gap: Int,
  strain: Int,
  undoing: Int,  // What it costs to take a vehicle away from where it was just placed.
  noise: Int,
  disorder: Int,  // How far gaps may be taken out of their usual order.
}

fn Taste.random(edit rng: Rng) -> Taste {
  Taste {
    per_gap: rng.between(5, 40),
    staff_gap: rng.between(1, 10),
    vehicle_gap: rng.between(6, 14),
    trailer_gap: rng.between(2, 10),
    load_gap: rng.between(8, 24),
    strain: rng.between(0, 3 * timetable.guest_minute),
    undoing: rng.between(0, 2000),
    noise: 1 << rng.between(1, 7),
    disorder: rng.between(5, 60),
  }
}

fn Taste.gap_minute(self, role: Role) -> Int {
  match role {
    :guest | :raft => @load_gap
    :staff(_) => @staff_gap
    :vehicle(_) => @vehicle_gap
    :trailer(_) => @trailer_gap
  }
}
