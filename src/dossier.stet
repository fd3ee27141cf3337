// A proposal with its budget and its letters, which always agree with it.
import ./budget { Budget }
import ./letters { Terms }
import ./proposal { Proposal }

// Each signer's latest letter is in `valid` or `void`, until they leave the proposal.
pub type Dossier {
  pub readonly proposal: Proposal,
  pub readonly budget: Budget,
  pub readonly required: List<Terms>,
  pub readonly valid: List<Terms>,
  pub readonly void: List<Terms>,
}
  claim @budget == Budget.of(@proposal)
  claim letters.pays_each_partner(@proposal, @budget)
  claim @required == letters.required(@proposal, @budget)

  // Nobody is counted as committed to terms that the proposal no longer has.
  claim every terms in @valid { @required.has(terms) }

// No letter with these terms is required.
pub data OutdatedLetter {}

// Any of the signed letters that the proposal no longer calls for becomes void.
pub fn Dossier.new(take proposal: Proposal, signed: [Terms] = [], voided: [Terms] = []) -> Dossier {
  claim identical(result.proposal, proposal)
  claim every terms: Terms {
    result.valid.has(terms) == (signed.has(terms) and result.required.has(terms))
  }

  budget = Budget.of(proposal)
  required = letters.required(proposal, budget)
  valid = signed.filter(terms => required.has(terms))

  var void = signed.filter(terms => not required.has(terms))
  void.extend(voided)
  void.retain(terms => terms.has_signer_among(required))
  Dossier { proposal, budget, required, valid, void }
}

pub fn Dossier.revised(self, take proposal: Proposal) -> Dossier {
  claim identical(result.proposal, proposal)

  // A letter stays valid exactly if its terms are unchanged, and no change makes one valid.
  claim every terms: Terms {
    result.valid.has(terms) == (@valid.has(terms) and result.required.has(terms))
  }

  Dossier(proposal, @valid, @void)
}

// Records a signed letter, which has to say just what the proposal now calls for.
pub fn Dossier.sign(edit self, terms: Terms) {
  claim succeeds == (old @required).has(terms)
  claim every each: Terms {
    @valid.has(each) == ((old @valid).has(each) or (succeeds and each == terms))
  }

  claim identical(@proposal, old @proposal)

  if not @required.has(terms) { fail OutdatedLetter {} }
  @void.retain(earlier => not earlier.has_same_signer(terms))
  @valid.push_unique(terms)
}

// Returns the void letter that one with these terms would replace.
pub fn Dossier.replaced_by(self, terms: Terms) -> read Terms? {
  @void.first_where(earlier => earlier.has_same_signer(terms))
}
