// The saved record of what has gone into the tank. No stall's answer depends on it.
import server/store
import ./milk_book { Backlog }
import ./milk_log { Milking, MilkLog }

pub type Tank { pub readonly log: MilkLog = MilkLog() }

pub Tank is store.Tables

pub fn Tank.new() -> Tank { Tank {} }

// Returns what's unsaved when the server starts on this record.
pub fn Tank.backlog_at_start(self) -> Backlog { Backlog { count: @log.count } }

pub fn Tank.record(edit self, milkings: [Milking]) { @log.add(milkings) }
