// One cow's treatments, and how long they keep her milk out of the tank.
import server/store
import ./names { Name }

// The end of the year 9999, which is the last time that a reply can show.
const latest_end = Moment.from_seconds(253_402_300_799)

pub data Treatment { drug: Name, last_dose: Moment, withdrawal: Duration }
  where is_valid_period(last_dose, withdrawal)

pub fn is_valid_period(last_dose: Moment, withdrawal: Duration) -> Bool {
  withdrawal >= 0s and last_dose + withdrawal <= latest_end
}

// The first moment at which this treatment no longer keeps milk out.
pub fn Treatment.ends(self) -> Moment {
  claim result.micros() == @last_dose.micros() + @withdrawal.micros()

  @last_dose + @withdrawal
}

pub type Cow { pub readonly treatments: List<Treatment> = [] }

pub Cow is store.Row

pub fn Cow.new() -> Cow { Cow {} }

// A treatment that's sent twice is kept once, so a manager who got no reply can send it again.
pub fn Cow.record(edit self, treatment: Treatment) {
  claim @treatments.has(treatment)
  claim @keeps_records_of(old self)
  claim @has_only_gained(old self, treatment)

  if not @treatments.has(treatment) { @treatments.push(treatment) }
}

// She has the treatments that she had earlier, and this one, and no other.
pub spec fn Cow.has_only_gained(self, earlier: Cow, treatment: Treatment) -> Bool {
  had = earlier.treatments
  @treatments == if had.has(treatment) { had } else { had + [treatment] }
}

// Returns whether she still has each treatment that she had earlier, unchanged.
pub fn Cow.keeps_records_of(self, earlier: Cow) -> Bool {
  claim if result {
    earlier.treatments.all(treatment => @treatments.has(treatment))
  }

  count = earlier.treatments.size
  count <= @treatments.size and @treatments[..count] == earlier.treatments[..]
}

// Returns when the last of her withdrawal periods ends, or none if they've all ended by `now`.
// That needn't be the period of her latest treatment.
pub fn Cow.withheld_until(self, now: Moment) -> Moment? {
  claim (result is none) == @treatments.all(treatment => treatment.ends() <= now)
  claim if result is some(until) {
    @treatments.any(treatment => treatment.ends() == until)
      and @treatments.all(treatment => treatment.ends() <= until)
  }

  longest = try @treatments.max_by(treatment => treatment.ends())
  if now < longest.ends() { longest.ends() } else { none }
}
