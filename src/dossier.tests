import ./proposal { Institution, LeadChange, Person, Withdrawal }
import ./samples { line, reef_study }

fn fully_signed() -> Dossier { Dossier(reef_study(), Dossier(reef_study()).required) }

fn Dossier.after<E>(self, change: fn(edit Proposal) fails E) -> Dossier {
  @with_proposal(@proposal.edited(change))
}

fn Dossier.to_sign_again(self) -> List<Text> {
  @required.filter_map(terms => {
    differences = terms.differences(try @void_letter_for(terms))
    "{terms.signer}: {differences.map(each => each.name).join(" ")}"
  })
}

fn Dossier.valid_signers(self) -> Text { @valid.map(terms => terms.signer).join(" ") }

test "a new lead voids the institutions' letters and the mover's, and leaves the others" {
  moved = fully_signed().after(study => {
    study.change_lead(LeadChange { new_lead: "west", lead_investigator: "ada" })
  })

  expect moved.to_sign_again() == [
    "west: role recipient amount",
    "north: role recipient amount",
    "south: recipient",
    "ada: recipient",
  ]
  expect moved.valid_signers() == "ben cy di"
}

test "a change of role alone voids a letter" {
  changed = fully_signed().after(study => study.appoint_investigator("ben"))
  expect changed.to_sign_again() == ["ada: role", "ben: role"]
}

test "one cent voids each letter whose amount includes it" {
  changed = fully_signed().after(study => {
    study.put_line("di-pay", line(:salary, 10_000_01, :person("di")))
  })

  expect changed.to_sign_again() == ["north: amount", "south: amount", "di: amount"]
}

test "a letter doesn't pass to a new name under the same id, or to a new sponsor" {
  changed = fully_signed().after(study => {
    study.details.sponsor = "Coast Fund"
    study.put_person("ben", Person { name: "Bea", institution: "north" })
    study.put_institution("south", Institution {
      ..study.institutions["south"],
      name: "Bay College",
    })
  })

  expect changed.to_sign_again()
    == ["north: recipient", "south: signer_name", "ben: signer_name", "di: recipient"]
}

test "a change that no letter mentions voids none" {
  changed = fully_signed().after(study => {
    study.details.title = "Lagoon study"
    study.remove_line("boat")
    study.put_line("nets", line(:supplies, 5_000_00, :institution("south")))
  })

  expect changed.valid == fully_signed().valid and changed.void.is_empty()
}

test "undoing a change doesn't bring a letter back, but signing again does" {
  changed = fully_signed().after(study => study.appoint_investigator("ben"))
  var undone = changed.after(study => study.appoint_investigator("ada"))
  expect undone.to_sign_again() == ["ada: ", "ben: "]

  for terms in copy undone.required { undone.sign(terms) }
  expect undone.valid.size == 7 and undone.void.is_empty()
}

test "a partner that drops out isn't asked to sign again, and its letter isn't kept" {
  changed = fully_signed().after(study => {
    study.withdraw(Withdrawal { partner: "south", successor: "north" })
  })

  expect changed.to_sign_again() == ["north: amount", "di: recipient"]
  expect changed.valid_signers() == "west ada ben cy" and changed.void.size == 2
}

test "a letter that was written before a change can't be recorded after it" {
  unsigned = Dossier(reef_study())
  var changed = unsigned.after(study => study.remove_line("boat"))
  expect changed.sign(unsigned.required[0]) fails OutdatedLetter {}
  expect changed.valid.is_empty() and changed.void.is_empty()
}

test "a person and an institution with one id have separate letters" {
  changed = fully_signed().after(study => {
    study.remove_line("boat")
    study.put_person("south", Person { name: "Dr South", institution: "west" })
  })

  expect changed.to_sign_again() == ["north: amount", "south: amount"]
}
