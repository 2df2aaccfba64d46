// A model of the whole server, which follows the rules of the spec and README.md. It calls none of
// the server's code, and has to stay that way. against_farm.tests compares the two.
import time
import server/scenarios {
  checkpoint, connect_to, move_clock, power_loss, send_sigterm, set_disk_fault, start, wait,
}
import ./steps {
  check, connect_manager, Fault, lost_for, open_session, saved_milkings, send, set_drawn_fault,
}

pub type CowNumber = Int where 0 <= it <= 1
pub type Hours = Int where 0 <= it <= 3
pub type DateChange = Int where -2 <= it <= 2

// The model has no slow disk, since it expects each reply before the next step.
pub type Breakage = Fault where it is not :slow(_)

// What follows the tag in a mistyped TREAT, and the ERR that it gets.
pub table Mistake | rest: Str                              | error: Str {
  accent          | " pénicilline 2027-03-01T08:00:00Z 4d" | "bad-drug"
  no_zone         | " drug 2027-03-01T08:00:00 4d"         | "bad-time"
  no_unit         | " drug 2027-03-01T08:00:00Z 4"         | "bad-period"
  late_start      | " drug 2027-03-01T08:00:00Z 4d from 2027-03-01T08:00:01Z" | "bad-time"
  comma           | ", drug 2027-03-01T08:00:00Z 4d"       | "bad-tag"
  nothing         | ""                                     | "garbled"
}

pub type Step =
  | register_cow(CowNumber)
  | remove_cow(CowNumber)
  | treat_cow(CowNumber, Hours)
  | treat_with_course(CowNumber, Hours)
  | mistype(CowNumber, Mistake)
  | empty_tank(hours_ago: DateChange)
  | hello
  | ping
  | pause
  | next_hour
  | power_cut
  | orderly_stop(mends_disk: Bool)
  | change_date(hours: DateChange)
  | break_disk(Breakage)
  | mend_disk

// A cow, and the last hour in which a treatment keeps her milk out. It spoils her milkings from
// `first_hour` on. `number` is her tag, and `animal` tells apart the cows who have worn it.
type Period { number: Int, animal: Int, last_hour: Int, first_hour: Int }

type Milked { number: Int, animal: Int, hour: Int, load: Int }
type Crash { open_load: Int, restart_hour: Int }

fn Period.spoils(self, milked: Milked) -> Bool {
  milked.animal == @animal and @first_hour <= milked.hour <= @last_hour
}

// It was typed for a later cow with that tag.
fn Period.suspects(self, milked: Milked) -> Bool {
  milked.number == @number and milked.animal < @animal and @first_hour <= milked.hour <= @last_hour
}

// Time is kept in whole hours since the scene began.
pub type Farm {
  hour: Int = 0,  // By the machine's date.
  counted_hour: Int = 0,  // The date at startup, plus the hours that have really passed.
  animals: Int = 0,  // How many cows have ever been registered.
  registered: Map<Int, Int> = Map(),  // The animal who wears each tag.
  sold: Map<Int, Int> = Map(),  // The animal who last wore each free tag.
  left_in_doubt: Set<Int> = Set(),  // The animals whose tags were passed on while in doubt.
  saved: List<Period> = [],
  unsaved: List<Period> = [],
  saved_doubts: Set<Int> = Set(),
  unsaved_doubts: Map<Int, Bool> = Map(),  // Whether she'll still be in doubt once all is saved.
  fault: Breakage? = none,
  has_had_no_room: Bool = false,  // The server started on a full disk, which hasn't been mended.
  heartbeat_ms: Int? = none,      // This is none if there's no session.
  milkings: List<Milked> = [],
  surely_saved: Int = 0,          // How many of them have had time to be saved.
  emptied_hours: List<Int> = [],  // The tank is emptied on the hour, before that hour's milkings.
  crashes: List<Crash> = [],
  unsaved_crash: Crash? = none,
  uncertain: List<Text> = [],  // What has had ERR maybe-saved since the disk last worked.
  is_start_saved: Bool = true,
}

pub fn Farm.new() -> Farm { Farm {} }

pub fn Farm.is_live(self) -> Bool {
  @heartbeat_ms is some(at) and checkpoint().since - at < 15_000
}

// Each request takes about 0.15 s, so none is sent within a second of the session's end.
fn Farm.keep_clear_of_expiry(self) {
  if @heartbeat_ms is some(at) and 14_000 < checkpoint().since - at < 16_000 { wait(2s) }
}

fn Farm.is_in_doubt(self, number: Int) -> Bool {
  @saved_doubts.has(number) or @unsaved_doubts.has(number)
}

fn Farm.is_doubted(self, milked: Milked) -> Bool {
  latest = @registered.get(milked.number) else @sold[milked.number]
  if milked.animal == latest {
    @is_in_doubt(milked.number)
  } else {
    @left_in_doubt.has(milked.animal)
  }
}

// It makes no difference here which of the tag's cows it was typed for.
fn Farm.has_saved(self, period: Period) -> Bool {
  @saved.any(saved => saved == Period { ..period, animal: saved.animal })
}

fn Farm.save_doubt(edit self, number: Int, is_in_doubt: Bool) {
  if is_in_doubt { @saved_doubts.add(number) } else { @saved_doubts.swap_remove(number) }
}

// Each period ends at half past, well away from the times at which the stall asks.
fn end_of(last_hour: Int) -> Text { "2027-03-01T{(9 + last_hour).zero_pad(2)}:30:00.000Z" }

fn Farm.answer(self, number: Int) -> Text {
  if @heartbeat_ms is none { return "DIVERT {number} no-session" }
  if not @is_live() { return "DIVERT {number} session-expired" }
  if not @registered.has(number) { return "DIVERT {number} unknown-cow" }

  // The period that ends last decides.
  periods = (@saved + @unsaved).filter(period => period.number == number)
  if periods.max_by(period => period.last_hour) is some(longest)
      and min(@hour, @counted_hour) <= longest.last_hour {
    is_saved =
      @saved.any(period => period.number == number and period.last_hour == longest.last_hour)
    if not is_saved { return "DIVERT {number} unsaved-treatment" }
    if @is_in_doubt(number) { return "DIVERT {number} refused-treatment" }
    if @hour > longest.last_hour { return "DIVERT {number} clock-jumped" }
    return "DIVERT {number} withheld {end_of(longest.last_hour)}"
  }

  if @is_in_doubt(number) { "DIVERT {number} refused-treatment" } else { "TANK {number}" }
}

fn Farm.open_load(self) -> Int { @emptied_hours.size + 1 }

fn start_of(hour: Int) -> Text {
  time.format(Moment.from_seconds(1_803_859_200) + 1h * (9 + hour))
}

fn Farm.is_incomplete(self, load: Int) -> Bool {
  crashes = if @unsaved_crash is some(crash) { @crashes + [crash] } else { copy @crashes }
  crashes.any(crash => {
    load == crash.open_load
      or (load > crash.open_load and @emptied_hours[load - 2] <= crash.restart_hour)
  })
}

fn Farm.description(self, load: Int) -> Text {
  milkings = @milkings.filter(milked => milked.load == load)
  cows = [0, 1].filter(number => milkings.any(milked => milked.number == number))
  periods = (@saved + @unsaved).filter(period => milkings.any(milked => period.spoils(milked)))
  spoiled = cows.filter(number => periods.any(period => period.number == number))
  doubted = milkings.filter(milked => {
    @is_doubted(milked) or (@saved + @unsaved).any(period => period.suspects(milked))
  })

  suspect = cows.filter(number => doubted.any(milked => milked.number == number))
  verdict = if not spoiled.is_empty() {
    "spoiled{listed(spoiled)}"
  } else if not suspect.is_empty() {
    "suspect{listed(suspect)}"
  } else if @is_incomplete(load) {
    "incomplete"
  } else {
    "clear"
  }

  state = if @emptied_hours.get(load - 1) is some(hour) {
    "emptied {start_of(hour)}"
  } else {
    "open"
  }

  "OK load {load} {state} cows {cows.size} {verdict}"
}

fn listed(numbers: [Int]) -> Text { numbers.map(number => " {number}").join("") }

fn Farm.check_loads(self) {
  loads = List.filled_by(@open_load(), i => i + 1)
  requests = loads.map(load => "LOAD {load}").join("\n")
  check(requests, loads.map(load => @description(load)).join("\n"))
}

fn Farm.empty_tank(edit self, hour: Int) {
  command = "EMPTIED {start_of(hour)}"
  reply = send("manager", command)
  if @emptied_hours.last() != hour {
    if hour > @hour or @emptied_hours.any(earlier => hour < earlier) {
      expect reply == "ERR bad-time"
      return
    }

    if @fault is not none { return @check_unsaved(command, reply) }

    closed = @open_load()
    for edit milked in @milkings {
      if milked.load == closed and milked.hour >= hour { milked.load += 1 }
    }

    @emptied_hours.push(hour)
    @save_milkings()
  }

  expect reply == @description(@emptied_hours.size)
}

// There has been time or cause to save the milkings, and the run's start.
fn Farm.save_milkings(edit self) {
  if @fault is not none { return }
  @surely_saved = @milkings.size
  @is_start_saved = true
  if @unsaved_crash.take() is some(crash) { @crashes.push(crash) }
}

// Checks the reply to a REGISTER, REMOVE or EMPTIED that wasn't acknowledged. A failing sync only
// leaves the first write unsure, and that may have been a retry's. The simulated disk always lets
// such a write be cut off again, so none takes effect.
fn Farm.check_unsaved(edit self, command: Str, reply: Str) {
  is_first = @fault is some(:failing_syncs) and @uncertain.is_empty()
  if is_first and reply == "ERR maybe-saved" { @uncertain.push(command) }
  expect reply == if @uncertain.has(command) { "ERR maybe-saved" } else { "ERR not-saved" }
}

// Sends a command, and returns whether it was acknowledged. A repeat has nothing to write, so it
// may be acknowledged even on a broken disk.
fn Farm.saves(edit self, command: Str, acknowledgement: Str, is_repeat: Bool) -> Bool {
  reply = send("manager", command)
  was_saved = @fault is none or (is_repeat and not reply.starts_with("ERR"))
  if was_saved {
    expect reply == acknowledgement
  } else if command.starts_with("TREAT") {
    expect reply == "ERR not-saved"
  } else {
    @check_unsaved(command, reply)
  }

  was_saved
}

fn Farm.register_cow(edit self, number: Int) {
  is_repeat = @registered.has(number)
  outcome = if is_repeat { "already-registered" } else { "registered" }
  if not @saves("REGISTER {number}", "OK {number} {outcome}", is_repeat) or is_repeat { return }
  @registered[number] = @animals
  @animals += 1

  // The tag keeps its periods and any doubt, for the stalls.
  sold = @sold.swap_remove(number) else return
  if @is_in_doubt(number) { @left_in_doubt.add(sold) }
  @save_milkings()
}

fn Farm.remove_cow(edit self, number: Int) {
  animal = @registered.get(number) else {
    check("REMOVE {number}", "ERR unknown-cow")
    return
  }

  if not @saves("REMOVE {number}", "OK {number} removed", is_repeat: false) { return }
  _ = @registered.swap_remove(number)
  @sold[number] = animal
}

fn Farm.loads_with(self, is_wanted: fn(Milked) -> Bool) -> List<Int> {
  var loads = @milkings.filter(is_wanted).map(milked => milked.load).sorted()
  loads.dedup()
  loads
}

fn Farm.treat_cow(edit self, number: Int, last_hour: Int, first_hour: Int) {
  course = if first_hour == 1 { "" } else { " from {start_of(first_hour)}" }
  command = "TREAT {number} drug 2027-03-01T09:30:00Z {last_hour}h{course}"
  animal = @registered.get(number) else {
    check(command, "ERR unknown-cow")
    return
  }

  period = Period { number, animal, last_hour, first_hour }
  tense = if @hour <= period.last_hour { "ends" } else { "ended" }
  spoiled = @loads_with(milked => period.spoils(milked))
  suspect = @loads_with(milked => period.suspects(milked)).filter(load => not spoiled.has(load))
  spoils = if spoiled.is_empty() { "" } else { " spoils{listed(spoiled)}" }
  suspects = if suspect.is_empty() { "" } else { " suspects{listed(suspect)}" }
  acknowledgement = "OK {number} withdrawal-{tense} {end_of(last_hour)}{spoils}{suspects}"
  was_in_doubt = @is_in_doubt(period.number)
  if @saves(command, acknowledgement, @has_saved(period) and not was_in_doubt) {
    @saved.push(period)
    @save_doubt(period.number, false)
  } else {
    @unsaved.push(period)
    if was_in_doubt { @unsaved_doubts[period.number] = false }
  }
}

fn Farm.mistype(edit self, number: Int, mistake: Mistake) {
  check("TREAT {number}{mistake.rest}", "ERR {mistake.error}")
  if mistake.error == "garbled" { @reconnect() }
  if not @registered.has(number) { return }
  if @fault is none { @save_doubt(number, true) } else { @unsaved_doubts[number] = true }
}

fn Farm.reconnect(edit self) {
  connect_manager("manager")
  open_session("stall")
  @heartbeat_ms = checkpoint().since
}

// Whatever was waiting for the disk is saved, with no help from the manager.
fn Farm.mend_disk(edit self) {
  set_disk_fault(:ok)
  @fault = none
  @has_had_no_room = false
  @uncertain = []
  @save_milkings()
  @saved += @unsaved
  @unsaved = []
  for number, is_in_doubt in replace(edit @unsaved_doubts, Map()) {
    @save_doubt(number, is_in_doubt)
  }
}

fn Farm.has_unsaved(self, number: Int) -> Bool {
  @unsaved_doubts.has(number)
    or @unsaved.any(period => period.number == number and not @has_saved(period))
}

// Starts the server after it has stopped. What was still unsaved is lost.
fn Farm.start_again(edit self, has_saved_all: Bool) {
  @unsaved = []
  @unsaved_doubts.clear()
  @uncertain = []

  // A run that could save nothing leaves no trace, but the crash before it still shows.
  has_crashed = if @is_start_saved { not has_saved_all } else { @unsaved_crash is not none }
  @unsaved_crash = if has_crashed {
    Crash { open_load: @open_load(), restart_hour: @hour }
  } else {
    none
  }

  // The latest milkings may or may not have been saved.
  count = saved_milkings("0") + saved_milkings("1")
  expect @surely_saved <= count <= @milkings.size
  @milkings.truncate(count)

  // The store doesn't start on a disk that can't sync, though it does on a full one.
  if @fault is some(:failing_syncs) { @mend_disk() }
  @has_had_no_room = @fault is some(:full)
  @is_start_saved = false
  @save_milkings()

  start([])
  connect_manager("manager")
  connect_to("stall", scenarios.port)
  @heartbeat_ms = none
  @counted_hour = @hour
}

// Takes a step in both the model and the server.
pub fn Farm.play(edit self, step: Step) {
  match step {
    :register_cow(number) => @register_cow(number)
    :remove_cow(number) => @remove_cow(number)
    :treat_cow(number, last_hour) => @treat_cow(number, last_hour, first_hour: 1)
    :treat_with_course(number, last_hour) => @treat_cow(number, last_hour, first_hour: 0)
    :mistype(number, mistake) => @mistype(number, mistake)
    :empty_tank(hours_ago) => @empty_tank(@hour - hours_ago)
    :hello => {
      expect send("stall", "HELLO stall") == "OK 15"
      @heartbeat_ms = checkpoint().since
    }
    :ping => {
      @keep_clear_of_expiry()
      expect (send("stall", "PING") == "OK 15") == @is_live()
      if @is_live() { @heartbeat_ms = checkpoint().since }
    }
    :pause => {
      wait(9s)
      @save_milkings()
    }
    :next_hour => {
      wait(1h, jumps: 4)
      @save_milkings()
      @hour += 1
      @counted_hour += 1
      @reconnect()
    }
    :power_cut => {
      power_loss()
      @start_again(has_saved_all: false)
    }
    :orderly_stop(mends_disk) => {
      since = checkpoint()
      if mends_disk {
        // The store is then slow to notice the room, so only the promise of a minute holds.
        delay = if @has_had_no_room { 1m } else { 0s }
        @mend_disk()
        wait(delay)
      }

      send_sigterm()
      for number in 0..2 {
        expect since.was_logged(lost_for("{number}")) == @has_unsaved(number)
      }

      @save_milkings()
      @start_again(has_saved_all: @fault is none)
    }
    :change_date(hours) => {
      move_clock(1h * hours)
      @hour += hours
    }
    :break_disk(fault) => {
      set_drawn_fault(fault)
      @fault = fault

      // A full disk can sync, so the server soon finds out what became of an uncertain change.
      if fault is :full and not @uncertain.is_empty() {
        wait(2s)
        @uncertain = []
      }
    }
    :mend_disk => {
      @mend_disk()
      wait(1m)  // The store tries a broken disk again at intervals, of up to about half a minute.
      @reconnect()
    }
  }

  @keep_clear_of_expiry()
  for number in 0..2 {
    since = checkpoint()
    answer = @answer(number)
    expect send("stall", "MILK {number}") == answer
    expect since.was_logged("was told \"{answer}\"")
    if answer.starts_with("TANK") {
      animal = @registered[number]
      @milkings.push(Milked { number, animal, hour: @hour, load: @open_load() })
    }
  }

  @check_loads()
}
