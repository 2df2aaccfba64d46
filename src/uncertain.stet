// The requests that got ERR maybe-saved, and may still take effect. After a failed sync, the store
// turns later changes away until it has cut that write from its files. If it never can, the next
// start finds the write. So a repeat that's turned away can't be called unsaved either.
import ./manager_protocol { Command }

pub shared port Uncertain = UncertainRequests { add, has, count, forget_first }

pub type UncertainRequests { commands: List<Command> = [] }  // The oldest is first.

pub fn UncertainRequests.new() -> UncertainRequests { UncertainRequests {} }

pub fn UncertainRequests.add(edit self, command: Command) { @commands.push(command) }

pub fn UncertainRequests.has(self, command: Command) -> Bool { @commands.has(command) }

pub fn UncertainRequests.count(self) -> Size { @commands.size }

pub fn UncertainRequests.forget_first(edit self, count: Size) { @commands.remove_range(0, count) }
