// The proposal that most tests start from. North leads, and West and South are its partners.
import time
import ./overhead { Category, Rules }
import ./proposal { Details, Holder, Institution, Line, Person, Proposal }
import ./values { Cents, Code }

pub fn line(category: Category, amount_cents: Cents, take holder: Holder) -> Line {
  Line { description: "A cost", category, amount_cents, holder }
}

pub fn reef_study() -> Proposal {
  var institutions = Map<Code, Institution>()
  institutions["north"] = Institution {
    name: "North University",
    overhead: Rules {
      rate_percent: 50,
      excluded_categories: Set.of([Category.equipment]),
      subcontract_cap_cents: 25_000_00,
    },
  }

  institutions["south"] = Institution {
    name: "South College",
    overhead: Rules { rate_percent: 20 },
  }

  institutions["west"] = Institution {
    name: "West Institute",
    overhead: Rules { rate_percent: 60, subcontract_cap_cents: 50_000_00 },
  }

  var staff = Map<Code, Person>()
  staff["ada"] = Person { name: "Ada", institution: "north" }
  staff["ben"] = Person { name: "Ben", institution: "north" }
  staff["cy"] = Person { name: "Cy", institution: "west" }
  staff["di"] = Person { name: "Di", institution: "south" }

  var lines = Map<Code, Line>()
  lines["ada-pay"] = line(:salary, 100_000_00, :person("ada"))
  lines["ben-pay"] = line(:salary, 40_000_00, :person("ben"))
  lines["boat"] = line(:travel, 5_000_00, :institution("south"))
  lines["cy-pay"] = line(:salary, 50_000_00, :person("cy"))
  lines["di-pay"] = line(:salary, 10_000_00, :person("di"))
  lines["sonar"] = line(:equipment, 30_000_00, :institution("north"))

  deadline = time.parse("2027-03-02T17:00:00Z") else panic("that's a time")
  details = Details { title: "Reef study", sponsor: "Ocean Fund", deadline }
  Proposal(details, "north", "ada", institutions, staff, lines)
}
