// The saved record of what has gone into the tank. No stall's answer depends on it.
import server/store
import ./loads { Emptying, Loads }
import ./losses { Losses }
import ./milk_log { Milking, MilkLog }

// How far the server's latest run has got. One that's found `running` at startup has crashed, or
// couldn't save everything as it stopped.
pub type Run = never_recorded | running | stopped

pub type Tank {
  pub readonly log: MilkLog = MilkLog(),
  pub readonly loads: Loads = Loads(),
  pub readonly losses: Losses = Losses(),
  pub readonly run: Run = :never_recorded,
}

pub Tank is store.Tables

pub fn Tank.new() -> Tank { Tank {} }

pub fn Tank.record(edit self, milkings: [Milking], losses: Losses) {
  @log.add(milkings)
  @losses.add_all(losses)
  @mark_running()
}

// Returns whether this has the run's start, its first `count` milkings and these losses.
pub fn Tank.has_recorded(self, count: Size, losses: Losses) -> Bool {
  @run is :running and @log.count >= count and @losses.includes(losses)
}

pub fn Tank.mark_running(edit self) { @run = :running }

pub fn Tank.mark_stopped(edit self) { @run = :stopped }

// Returns the number of the load that was closed at this time, whether now or by the latest
// emptying. Returns none, and changes nothing, if the time is earlier than that one.
pub fn Tank.empty(edit self, at: Moment) -> Int? {
  claim match result {
    some(closed) => @loads.open.number == closed + 1 and @loads.open.began?.at == at
    none => @loads == old @loads
  }

  if @loads.last_emptied() is some(latest) and at <= latest {
    return if at == latest { @loads.open.number - 1 } else { none }
  }

  number = @loads.open.number
  @loads.close(Emptying { at, count: @log.count })
  oldest = @loads.oldest()
  @log.remove_old(milking => oldest.begins_after(milking))
  number
}
