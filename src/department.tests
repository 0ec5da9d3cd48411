// A department partway through admissions, for scenes and for screenshots with `stet eval`.
import server/scenarios { TestClient }
import ./account { signed_in }
import ./applicant { Applicant, Cost, Profile, Terms }
import ./applicants
import ./applicants { Details }
import ./offers { offer, record }
import ./pledges { pledge, professor }

pub data Department {
  admin: TestClient,
  okafor: TestClient,
  lindqvist: TestClient,
  tanaka: TestClient,
  ines: Text,
  kai: Text,
  noor: Text,
  tomas: Text,
}

pub fn enter(admin: TestClient, profile: Profile, costs: List<Cost>) -> Text {
  terms = Terms { first_year: 2027, costs }
  admin.send(Server.applicants.add(Details(Applicant { profile, terms })))
}

// Ines is $18,000 short in her last year, Kai is far from funded, Noor is ready for an offer, and
// nobody has pledged to Tomás.
pub fn marine_science() -> Department {
  admin = signed_in("admin")
  (okafor, _) = professor("Ada Okafor", [80_000, 80_000, 70_000, 60_000, 40_000])
  (lindqvist, _) = professor("Erik Lindqvist", [50_000, 50_000, 50_000, 50_000, 60_000])
  (tanaka, _) = professor("Mei Tanaka", [40_000, 40_000, 45_000, 45_000, 30_000])
  costs: List<Cost> = [48_000, 49_000, 50_000, 51_000, 52_000]

  ines = enter(
    admin,
    Profile {
      name: "Ines Duarte",
      research: "Kelp forest recovery",
      background: "MSc, University of the Algarve",
      summary: "Two seasons of dive surveys, and a first-author paper on urchin barrens.",
    },
    costs,
  )
  kai = enter(admin, Profile { name: "Kai Mahoe", research: "Coral larval dispersal" }, costs)
  noor =
    enter(admin, Profile { name: "Noor Rahman", research: "Mangrove carbon" }, [42_000, 43_000])
  tomas = enter(admin, Profile { name: "Tomás Vega", research: "Deep-sea acoustics" }, costs)

  pledge(okafor, ines, [30_000, 30_000, 30_000, 20_000, 10_000])
  pledge(lindqvist, ines, [24_000, 19_000, 20_000, 31_000, 24_000])
  pledge(lindqvist, kai, [10_000, 0, 0, 0, 25_000])
  pledge(tanaka, kai, [20_000, 20_000, 20_000])
  pledge(okafor, noor, [27_000, 28_000])
  pledge(tanaka, noor, [15_000, 15_000])
  Department { admin, okafor, lindqvist, tanaka, ines, kai, noor, tomas }
}

pub data Student { admin: TestClient, ann: TestClient, bob: TestClient, ines: Text }

// Ines has accepted, and is in the second of her three years, which run from 2025–26. Ann and Bob
// each have $50,000 a year, and Bob's pledge for this year includes a surplus.
pub fn current_student() -> Student {
  admin = signed_in("admin")
  ines = applicants.enter(admin, "Ines", [40_000, 40_000, 40_000], first_year: 2025)
  (ann, _) = professor("Ann", [50_000, 50_000, 50_000], first_year: 2025)
  (bob, _) = professor("Bob", [50_000, 50_000, 50_000], first_year: 2025)
  pledge(ann, ines, [30_000, 30_000, 30_000], first_year: 2025)
  pledge(bob, ines, [10_000, 12_000, 10_000], first_year: 2025)
  record(admin, ines, offer())
  record(admin, ines, :accept)
  Student { admin, ann, bob, ines }
}

pub data Faculty {
  admin: TestClient,
  ann: TestClient,
  bob: TestClient,
  cy: TestClient,
  dee: TestClient,
  ines: Text,
  kai: Text,
}

// Ines and Kai each cost $40,000 in each of two years. The suggestion for Ines asks Ann for $6,000
// and Bob for $4,000, and the one for Kai asks Dee for $22,000.
pub fn two_rivals() -> Faculty {
  admin = signed_in("admin")
  [ines, kai] =
    ["Ines", "Kai"].map(name => { enter(admin, Profile { name }, [40_000, 40_000]) }) else never

  [ann, bob, cy, dee] =
    ["Ann", "Bob", "Cy", "Dee"].map(name => { professor(name, [90_000, 90_000]).0 }) else never

  pledge(dee, ines, [30_000, 30_000])
  pledge(ann, kai, [6_000, 6_000])
  pledge(bob, kai, [7_000, 7_000])
  pledge(cy, kai, [5_000, 5_000])
  Faculty { admin, ann, bob, cy, dee, ines, kai }
}
