// The saved record of what has gone into the tank. No stall's answer depends on it.
import server/store
import ./loads { Emptying, Loads }
import ./milk_book { Backlog }
import ./milk_log { Milking, MilkLog }

pub type Tank { pub readonly log: MilkLog = MilkLog(), pub readonly loads: Loads = Loads() }

pub Tank is store.Tables

pub fn Tank.new() -> Tank { Tank {} }

// Returns what's unsaved when the server starts on this record.
pub fn Tank.backlog_at_start(self) -> Backlog { Backlog { count: @log.count } }

pub fn Tank.record(edit self, milkings: [Milking]) { @log.add(milkings) }

// Returns the number of the load that was closed at this time, whether now or by the latest
// emptying. Returns none, and changes nothing, if the time is earlier than that one.
pub fn Tank.empty(edit self, at: Moment) -> Int? {
  if @loads.last_emptied() is some(latest) and at <= latest {
    return if at == latest { @loads.open.number - 1 } else { none }
  }

  number = @loads.open.number
  @loads.close(Emptying { at, count: @log.count })
  oldest = @loads.oldest()
  @log.remove_old(milking => oldest.begins_after(milking))
  number
}
