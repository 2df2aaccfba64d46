// A treatment, and the time for which it keeps a cow's milk out of the tank.
import ./names { Name }

// The end of the year 9999, which is the last time that a reply can show.
const latest_end = Moment.from_seconds(253_402_300_799)

pub data Treatment {
  drug: Name,
  last_dose: Moment,
  withdrawal: Duration,
  course: Duration = 0s,  // How long before the last dose the first one was.
} where is_valid_period(last_dose, withdrawal) and course >= 0s

pub fn is_valid_period(last_dose: Moment, withdrawal: Duration) -> Bool {
  withdrawal >= 0s and last_dose + withdrawal <= latest_end
}

// The first moment at which this treatment no longer keeps milk out.
pub fn Treatment.ends(self) -> Moment {
  claim result.micros() == @last_dose.micros() + @withdrawal.micros()

  @last_dose + @withdrawal
}

pub fn Treatment.first_dose(self) -> Moment { @last_dose - @course }

// Returns whether milk that's taken at this moment is spoiled by this treatment.
pub fn Treatment.covers(self, at: Moment) -> Bool { @first_dose() <= at < @ends() }
