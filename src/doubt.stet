// Whether a cow is in doubt, because a TREAT for her was refused. This is kept as two counts that
// only grow, and not as a flag, so that the order in which lines arrived decides it, and never the
// order in which their saves or retries finish.

pub data Doubt {
  refused: Size = 0,    // How many of her TREATs have been refused.
  corrected: Size = 0,  // How many of those came before a valid one.
} where corrected <= refused

pub fn Doubt.is_open(self) -> Bool { @corrected < @refused }

pub fn Doubt.includes(self, other: Doubt) -> Bool {
  @refused >= other.refused and @corrected >= other.corrected
}

pub fn Doubt.merged(self, other: Doubt) -> Doubt {
  claim result.refused == max(@refused, other.refused)
  claim result.corrected == max(@corrected, other.corrected)

  Doubt { refused: max(@refused, other.refused), corrected: max(@corrected, other.corrected) }
}

pub fn Doubt.after_refusal(self) -> Doubt { Doubt { ..self, refused: @refused + 1 } }

pub fn Doubt.after_treatment(self) -> Doubt { Doubt { ..self, corrected: @refused } }
