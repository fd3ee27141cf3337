import ./samples { line, reef_study }

fn described(proposal: Proposal) -> List<Text> {
  required(proposal, Budget.of(proposal)).map(terms => {
    "{terms.signer_name}, {terms.role}, to {terms.recipient_name}: {terms.amount_cents}"
  })
}

test "the lead writes to the sponsor, partners to the lead, and people to their institutions" {
  expect described(reef_study()) == [
    "North University, lead, to Ocean Fund: 35950000",
    "South College, partner, to North University: 1800000",
    "West Institute, partner, to North University: 8000000",
    "Ada, lead_investigator, to North University: 10000000",
    "Ben, staff, to North University: 4000000",
    "Cy, staff, to West Institute: 5000000",
    "Di, staff, to South College: 1000000",
  ]
}

test "a person commits to all of their own lines, and not those of an institution with their id" {
  var study = reef_study()
  study.put_person("south", Person { name: "Dr South", institution: "west" })
  study.put_line("pay", line(:salary, 700, :person("south")))
  study.put_line("trip", line(:travel, 20, :person("south")))
  expect described(study).has("Dr South, staff, to West Institute: 720")
}
