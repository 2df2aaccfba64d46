// Decides whether a request that wasn't acknowledged gets ERR not-saved or ERR maybe-saved.
//
// A request is uncertain from when its own write fails in a way that may still take effect, until
// the store next takes a change. After a failed sync, the store turns later changes away until it
// has cut that write from its files. If it never can, the next start finds the write. So a repeat
// that's turned away meanwhile can't be called unsaved either.
import error
import ./commits
import ./manager_protocol { Command }

// Why a valid request wasn't acknowledged. The manager gets "ERR" and the word.
pub table SaveFailure | word: Str {
  not_saved           | "not-saved"
  maybe_saved         | "maybe-saved"
}

// Makes the change that a REGISTER, REMOVE or EMPTIED asks for, as opposed to any that comes first.
// A TREAT doesn't come through here, since it's retried until it's saved.
pub fn attempt<T: Owned>(command: Command, make_change: fn() -> T fails error.Error) -> T {
  make_change() catch failure {
    if not failure.had_no_effect() { Uncertain.add(command) }
    fail failure
  }
}

// Returns what to say once any of this command's saves has failed.
pub fn failure_of(command: Command) -> SaveFailure {
  if Uncertain.has(command) { :maybe_saved } else { :not_saved }
}

// Once the store takes any change, even an empty one, each earlier one is either saved or gone.
pub fn settle() {
  claim before Uncertain.forget_first(count) {
    last Uncertain.count returned count
      and after Uncertain.count returned _ { commits.change_nothing returned _ }
  }

  count = Uncertain.count()
  if count == 0 { return }
  commits.change_nothing()
  Uncertain.forget_first(count)
}

pub shared port Uncertain = UncertainRequests { add, has, count, forget_first }

pub type UncertainRequests { commands: List<Command> = [] }  // The oldest is first.

pub fn UncertainRequests.new() -> UncertainRequests { UncertainRequests {} }

pub fn UncertainRequests.add(edit self, command: Command) { @commands.push(command) }

pub fn UncertainRequests.has(self, command: Command) -> Bool { @commands.has(command) }

pub fn UncertainRequests.count(self) -> Size { @commands.size }

pub fn UncertainRequests.forget_first(edit self, count: Size) { @commands.remove_range(0, count) }
