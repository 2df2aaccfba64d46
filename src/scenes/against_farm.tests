// Takes drawn steps in both the server and the model in farm.tests, which checks every reply.
import server/scenarios
import ./farm { Breakage, CowNumber, DateChange, Farm, Hours, Mistake, Step }
import ./steps { with_server }

with scenarios

test "the server agrees with the model after any steps on an empty farm" (steps: [Step; 16]) {
  set_time_limit(120s)
  with_server(() => {
    var farm = Farm()
    for step in steps { farm.play(step) }
  })
}

// Starts with both cows registered, and keeps the session live.
fn play_with_herd(steps: [Step]) {
  with_server(() => {
    var farm = Farm()
    for number in 0..2 { farm.play(:register_cow(number)) }
    for step in steps {
      if not farm.is_live() { farm.play(:hello) }
      farm.play(step)
    }
  })
}

// On an empty farm most answers are about sessions and unknown cows. Here the clock, the disk and
// the periods decide them.
test "the server agrees with the model about a herd under treatment" (
  first: Hours,
  steps: [Step; 16],
) {
  set_time_limit(120s)
  play_with_herd([Step.treat_cow(0, first)] + steps)
}

test "a treatment that's typed after her milking spoils its load, in the model too" {
  play_with_herd([:next_hour, :treat_cow(0, 1), :empty_tank(0), :treat_with_course(1, 1)])
}

test "a full disk ends the uncertainty that failing syncs began, in the model too" {
  request = each(Step.remove_cow(0), :empty_tank(0))
  failing = Step.break_disk(:failing_syncs)
  play_with_herd([:pause, failing, request, request, :break_disk(:full), request, failing, request])
}

type Line = valid(CowNumber, Hours) | refused(CowNumber, Mistake)

fn Line.step(self) -> Step {
  match self {
    :valid(number, hours) => :treat_cow(number, hours)
    :refused(number, mistake) => :mistype(number, mistake)
  }
}

// Random steps seldom leave something unsaved, and then mend the disk or stop the server.
test "the server agrees with the model about what's reported while the disk is broken" (
  earlier: [Line; 2],
  fault: Breakage,
  meanwhile: [Line; 4],
  steps: [Step; 6],
) {
  set_time_limit(120s)
  play_with_herd(
    earlier.map(line => line.step())
      + [Step.break_disk(fault)]
      + meanwhile.map(line => line.step())
      + steps
      + [Step.mend_disk, :power_cut]
  )
}

type TankStep =
  | empty(hours_ago: DateChange)
  | course(CowNumber, Hours)
  | next_hour
  | change_date(hours: DateChange)
  | power_cut
  | orderly_stop
  | break_disk(Breakage)
  | mend_disk

fn TankStep.step(self) -> Step {
  match self {
    :empty(hours_ago) => :empty_tank(hours_ago)
    :course(number, hours) => :treat_with_course(number, hours)
    :next_hour => :next_hour
    :change_date(hours) => :change_date(hours)
    :power_cut => :power_cut
    :orderly_stop => :orderly_stop(mends_disk: false)
    :break_disk(fault) => :break_disk(fault)
    :mend_disk => :mend_disk
  }
}

// Random steps seldom leave milkings in several loads.
test "the server agrees with the model about loads that are emptied late" (
  days: [(TankStep, TankStep, DateChange); 4],
) {
  set_time_limit(120s)
  play_with_herd(days.flat_map(((first, second, hours_ago)) => {
    [first.step(), :next_hour, second.step(), :empty_tank(hours_ago)]
  }))
}

// Random steps seldom pass a tag on, with lines for both of its cows.
test "the server agrees with the model about a tag that passes from cow to cow" (
  sales: [(Line, Step, Step); 3],
  last: Line,
) {
  set_time_limit(120s)
  steps = sales.flat_map(((line, while_free, afterwards)) => {
    [line.step(), :remove_cow(0), while_free, :register_cow(0), afterwards]
  })

  play_with_herd(steps + [last.step()])
}

test "the server agrees with the model about a treatment typed after the tag was passed on" (
  earlier: [TankStep; 3],
  meanwhile: [TankStep; 2],
  hours: Hours,
  later: [Step; 2],
) {
  set_time_limit(120s)
  play_with_herd(
    earlier.map(step => step.step())
      + [Step.remove_cow(0), :register_cow(0)]
      + meanwhile.map(step => step.step())
      + [Step.treat_with_course(0, hours)]
      + later
  )
}
