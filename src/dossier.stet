// A proposal with its budget and its letters, which always agree with it.
import ./budget { Budget }
import ./letters { Terms, has_letter, signer_of, takes_part }
import ./proposal { Holder, Proposal }

// Each signer's latest letter is in `valid` or `void`, until they leave the proposal.
pub type Dossier {
  pub readonly proposal: Proposal,
  pub readonly budget: Budget,
  pub readonly required: List<Terms>,
  pub readonly valid: List<Terms>,
  pub readonly void: List<Terms>,
}
  claim @budget == Budget.of(@proposal)
  claim letters.pays_each_partner(@proposal, @budget)
  claim @required == letters.required(@proposal, @budget)
  claim letters.is_full_set(@proposal, @budget, @required)

  // Nobody is counted as committed to terms that the proposal no longer has.
  claim every terms in @valid { @required.has(terms) }

  // The database has room for one letter from each signer.
  claim has_one_from_each(@valid, @void)
  claim every terms in @void { takes_part(@proposal, signer_of(terms)) }

// What a change started from, and what it made.
pub data Outcome { before: Dossier, after: Dossier }

// No letter with these terms is required.
pub data OutdatedLetter {}

// Any of the signed letters that the proposal no longer calls for becomes void.
pub fn Dossier.new(take proposal: Proposal, signed: [Terms] = [], voided: [Terms] = []) -> Dossier {
  proved require has_one_from_each(signed, voided)
  claim identical(result.proposal, proposal)
  claim every terms: Terms {
    result.valid.has(terms) == (signed.has(terms) and result.required.has(terms))
  }

  claim every terms: Terms {
    is_void = voided.has(terms) or (signed.has(terms) and not result.valid.has(terms))
    result.void.has(terms) == (is_void and takes_part(proposal, signer_of(terms)))
  }

  budget = Budget.of(proposal)
  required = letters.required(proposal, budget)
  valid = signed.filter(terms => required.has(terms))

  var void = signed.filter(terms => not required.has(terms))
  proof joining_keeps_signers_apart(void, voided)
  void.extend(voided)
  prove void.all_distinct(terms => signer_of(terms))
  void.retain(terms => terms.has_signer_in(proposal))
  prove void.all_distinct(terms => signer_of(terms))
  prove every terms in valid { signed.has(terms) and required.has(terms) }
  prove every terms in void {
    voided.has(terms) or (signed.has(terms) and not required.has(terms))
  }

  prove has_one_from_each(valid, void)
  Dossier { proposal, budget, required, valid, void }
}

pub fn Dossier.with_proposal(self, take proposal: Proposal) -> Dossier {
  claim identical(result.proposal, proposal)

  // A letter stays valid exactly if its terms are unchanged, and no change makes one valid.
  claim every terms: Terms {
    result.valid.has(terms) == (@valid.has(terms) and result.required.has(terms))
  }

  // Every other letter is kept as void, until its signer leaves.
  claim every terms: Terms {
    is_void = @void.has(terms) or (@valid.has(terms) and not result.valid.has(terms))
    result.void.has(terms) == (is_void and takes_part(proposal, signer_of(terms)))
  }

  Dossier(proposal, @valid, @void)
}

// Records a signed letter, which has to say just what the proposal now calls for.
pub fn Dossier.sign(edit self, terms: Terms) {
  claim succeeds == (old @required).has(terms)
  claim every each: Terms {
    @valid.has(each) == ((old @valid).has(each) or (succeeds and each == terms))
  }

  claim every each: Terms {
    is_replaced = succeeds and signer_of(each) == signer_of(terms)
    @void.has(each) == ((old @void).has(each) and not is_replaced)
  }

  claim identical(@proposal, old @proposal)

  if not @required.has(terms) { fail OutdatedLetter {} }
  @void.retain(earlier => not earlier.has_same_signer(terms))
  @valid.push_unique(terms)
}

// Returns the void letter of these terms' signer, which a letter with these terms would replace.
pub fn Dossier.void_letter_for(self, terms: Terms) -> read Terms? {
  claim (result is not none) == has_letter(@void, signer_of(terms))
  claim if result is some(earlier) {
    @void.has(earlier) and signer_of(earlier) == signer_of(terms)
  }

  @void.first_where(earlier => earlier.has_same_signer(terms))
}

// Whether these are the terms of their signer's latest letter.
pub spec fn Dossier.keeps(self, terms: Terms) -> Bool { @valid.has(terms) or @void.has(terms) }

// Nobody has two letters, in one list or across both.
pub spec fn has_one_from_each(valid: [Terms], void: [Terms]) -> Bool {
  valid.all_distinct(terms => signer_of(terms))
    and void.all_distinct(terms => signer_of(terms))
    and (every a in valid {
      every b in void { signer_of(a) != signer_of(b) }
    })
}

pub proof fn joining_keeps_signers_apart(some_letters: [Terms], others: [Terms]) {
  require has_one_from_each(some_letters, others)
  claim (some_letters + others).all_distinct(terms => signer_of(terms))
}
