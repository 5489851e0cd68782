// Why the verdicts on some of an item's grades hold for all of them.
part of mandatory

// What `has_failed` returns.
pub spec fn Mandatory.is_failed(self, known: [Answer], purpose: Purpose) -> Bool {
  any requirement in @requirements { requirement.is_decided(@logic, known, purpose, false) }
}

// Whether no part is waiting for an answer.
pub spec fn Mandatory.is_settled(self, known: [Answer], purpose: Purpose) -> Bool {
  every requirement in @requirements { requirement.is_settled(@logic, known, purpose) }
}

pub proof fn admission_is_right(parts: Mandatory, known: [Answer], grades: [Score?]) {
  require agrees(known, grades)
  claim if parts.is_failed(known, :admitting) {
    not parts.admits(grades)
  } else {
    parts.admits(grades) or not parts.is_settled(known, :admitting)
  }

  prove every requirement in parts.requirements {
    (if requirement.is_decided(parts.logic, known, :admitting, true) {
      requirement.is_met(parts.logic, grades, requirement.is_lenient)
    })
      and if requirement.is_decided(parts.logic, known, :admitting, false) {
        not requirement.is_met(parts.logic, grades, requirement.is_lenient)
      }
  } by {
    requirements.verdict_is_final(requirement, parts.logic, known, grades, :admitting)
  }
}

pub proof fn mark_is_right(parts: Mandatory, known: [Answer], grades: [Score?]) {
  require agrees(known, grades), parts.is_settled(known, :confirming)
  claim parts.is_failed(known, :confirming) == parts.needs_confirming(grades)

  prove every requirement in parts.requirements {
    requirement.is_met(parts.logic, grades, false)
      == not requirement.is_decided(parts.logic, known, :confirming, false)
  } by {
    requirements.verdict_is_final(requirement, parts.logic, known, grades, :confirming)
  }
}

// With nothing unknown, an item's mark is settled once its admission is.
pub proof fn mark_settles_early(parts: Mandatory, known: [Answer]) {
  require not known.has(:unknown), parts.is_settled(known, :admitting)
  claim every requirement in parts.requirements {
    requirement.is_settled(parts.logic, known, :confirming)
  } by {
    requirements.verdicts_meet(requirement, parts.logic, known)
  }
}
