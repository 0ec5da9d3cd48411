// Departments partway through admissions, for scenes and for screenshots with `stet eval`.
import server/scenarios { TestClient }
import ./applicant { Cost }
import ./helpers { enter, offer, pledge, professor, record, shown, signed_in }

pub data Department {
  admin: TestClient,
  okafor: TestClient,
  lindqvist: TestClient,
  tanaka: TestClient,
  ines: Text,
  kai: Text,
  noor: Text,
  tomas: Text,
}

// Ines is $18,000 short in her last year, Kai is far from funded, Noor is ready for an offer, and
// nobody has pledged to Tomás.
pub fn marine_science() -> Department {
  admin = signed_in("admin")
  (okafor, _) = professor("Ada Okafor", [80_000, 80_000, 70_000, 60_000, 40_000])
  (lindqvist, _) = professor("Erik Lindqvist", [50_000, 50_000, 50_000, 50_000, 60_000])
  (tanaka, _) = professor("Mei Tanaka", [40_000, 40_000, 45_000, 45_000, 30_000])
  costs: List<Cost> = [48_000, 49_000, 50_000, 51_000, 52_000]

  ines = enter(
    admin,
    "Ines Duarte",
    costs,
    research: "Kelp forest recovery",
    background: "MSc, University of the Algarve",
    summary: "Two seasons of dive surveys, and a first-author paper on urchin barrens.",
  )
  kai = enter(admin, "Kai Mahoe", costs, research: "Coral larval dispersal")
  noor = enter(admin, "Noor Rahman", [42_000, 43_000], research: "Mangrove carbon")
  tomas = enter(admin, "Tomás Vega", costs, research: "Deep-sea acoustics")

  pledge(okafor, ines, [30_000, 30_000, 30_000, 20_000, 10_000])
  pledge(lindqvist, ines, [24_000, 19_000, 20_000, 31_000, 24_000])
  pledge(lindqvist, kai, [10_000, 0, 0, 0, 25_000])
  pledge(tanaka, kai, [20_000, 20_000, 20_000])
  pledge(okafor, noor, [27_000, 28_000])
  pledge(tanaka, noor, [15_000, 15_000])
  Department { admin, okafor, lindqvist, tanaka, ines, kai, noor, tomas }
}

// Returns the administrator, Ann, and Ines, whose two years take all of Ann's funds.
pub fn fully_funded() -> (TestClient, TestClient, Text) {
  (admin, (ann, _)) = (signed_in("admin"), professor("ann", [100, 100]))
  ines = enter(admin, "Ines", [100, 100])
  pledge(ann, ines, [100, 100])
  (admin, ann, ines)
}

pub data Student { admin: TestClient, ann: TestClient, bob: TestClient, ines: Text }

// Ines has accepted, and is in the second of her three years, which run from 2025–26. Ann and Bob
// each have $50,000 a year, and Bob's pledge for this year includes a surplus.
pub fn current_student() -> Student {
  admin = signed_in("admin")
  ines = enter(admin, "Ines", [40_000, 40_000, 40_000], first_year: 2025)
  (ann, _) = professor("Ann", [50_000, 50_000, 50_000], first_year: 2025)
  (bob, _) = professor("Bob", [50_000, 50_000, 50_000], first_year: 2025)
  pledge(ann, ines, [30_000, 30_000, 30_000], first_year: 2025)
  pledge(bob, ines, [10_000, 12_000, 10_000], first_year: 2025)
  record(admin, ines, offer())
  record(admin, ines, :accept)
  Student { admin, ann, bob, ines }
}

pub data Faculty {
  admin: TestClient,
  ann: TestClient,
  bob: TestClient,
  cy: TestClient,
  dee: TestClient,
  ines: Text,
  kai: Text,
}

// Ines and Kai each cost $40,000 in each of two years. The suggestion for Ines asks Ann for $6,000
// and Bob for $4,000, and the one for Kai asks Dee for $22,000.
pub fn two_rivals() -> Faculty {
  admin = signed_in("admin")
  [ines, kai] = ["Ines", "Kai"].map(name => { enter(admin, name, [40_000, 40_000]) }) else never

  [ann, bob, cy, dee] =
    ["Ann", "Bob", "Cy", "Dee"].map(name => { professor(name, [90_000, 90_000]).0 }) else never

  pledge(dee, ines, [30_000, 30_000])
  pledge(ann, kai, [6_000, 6_000])
  pledge(bob, kai, [7_000, 7_000])
  pledge(cy, kai, [5_000, 5_000])
  Faculty { admin, ann, bob, cy, dee, ines, kai }
}

pub data Intake {
  admin: TestClient,
  ann: TestClient,
  bob: TestClient,
  ines: Text,
  uma: Text,
  tomas: Text,
  kai: Text,
  noor: Text,
}

// Ines and Uma are ready, and Uma has $2,000 to spare in 2028–29. Tomás is closed, Kai is
// half-funded, and only Noor doesn't have that year.
pub fn intake() -> Intake {
  admin = signed_in("admin")
  [ann, bob] =
    ["Ann", "Bob"].map(name => { professor(name, [900_000, 900_000, 900_000]).0 }) else never

  [ines, uma, tomas] =
    ["Ines", "Uma", "Tomás"].map(name => { enter(admin, name, [40_000, 40_000]) }) else never

  kai = enter(admin, "Kai", [42_000, 42_000], first_year: 2028)
  noor = enter(admin, "Noor", [30_000, 30_000], first_year: 2029)
  pledge(ann, ines, [40_000, 40_000])
  pledge(ann, uma, [40_000, 42_000])
  pledge(bob, kai, [10_000, 10_000], first_year: 2028)
  record(admin, tomas, :close)
  Intake { admin, ann, bob, ines, uma, tomas, kai, noor }
}

pub fn Intake.ids(self) -> List<Text> { [@ines, @uma, @tomas, @kai, @noor] }

pub fn Intake.costs(self) -> List<List<Int>> {
  @ids().map(id => shown(@admin, id).covers.map(cover => Int(cover.cost)))
}

// Everyone's costs, given those of Ines, Uma and Kai for 2028–29.
pub fn costs_with(ines: Int, uma: Int, kai: Int) -> List<List<Int>> {
  [[40_000, ines], [40_000, uma], [40_000, 40_000], [kai, 42_000], [30_000, 30_000]]
}

pub const first_costs = costs_with(40_000, 40_000, 42_000)
pub const raised_costs = costs_with(41_500, 41_500, 43_500)
