// The changes that can be made to the records. They're data, so that another core can be sent them.
import ./herd { Herd }
import ./losses { Losses }
import ./milk_log { Milking }
import ./names { Tag }
import ./tag_record { Report }
import ./tank { Tank }

pub type Change =
  | register(Tag, removals: Int)  // How many times the tag was known to have been removed.
  | remove(Tag)
  | report(Tag, Report)
  | milkings(List<Milking>, Losses)
  | empty(at: Moment)
  | stop
  | nothing

// Each case after the first two is a reason why nothing was changed.
pub type Outcome =
  | done
  | closed(load: Int)
  | already_registered
  | removed_meanwhile  // The tag to register has been removed since its removals were counted.
  | not_registered     // Nobody wears the tag to remove.
  | never_registered   // A report's tag has no record.
  | emptied_later      // The tank has been emptied at a later time.

pub fn Change.apply(self, edit herd: Herd) -> Outcome {
  // The records get only what the change says.
  claim before Herd.register(_, tag) { self is :register(named, _) and named == tag }
  claim before Herd.remove(_, tag) { self == :remove(tag) }
  claim before Herd.add_report(_, tag, report) { self == :report(tag, report) }
  claim before Tank.empty(_, at) { self == :empty(at) }
  claim before Tank.record { self is :milkings(_, _) }
  claim before Tank.mark_stopped { self is :stop }

  claim match self {
    :register(tag, _) =>
      result is :removed_meanwhile or (herd.is_registered(tag) and Herd.register(_, tag) called)
    :remove(tag) => not herd.is_registered(tag)
      and (result is :not_registered or Herd.remove(_, tag) returned true)
    :report(tag, report) => result is :never_registered
      or (herd.cows.row(tag) is some(saved)
        and saved.includes(report)
        and Herd.add_report(_, tag, report) returned true)
    :milkings(_, _) | :empty(_) | :stop | :nothing => true
  }

  match self {
    :register(tag, removals) => {
      if herd.removals(tag) != removals { return :removed_meanwhile }
      if herd.register(tag) { :done } else { :already_registered }
    }
    :remove(tag) => if herd.remove(tag) { :done } else { :not_registered }
    :report(tag, report) => if herd.add_report(tag, report) { :done } else { :never_registered }
    :milkings(milkings, losses) => {
      herd.tank.record(milkings, losses)
      :done
    }
    :empty(at) => :closed(herd.tank.empty(at) else return :emptied_later)
    :stop => {
      herd.tank.mark_stopped()
      :done
    }
    :nothing => :done
  }
}

// Returns whether this at most notes a start, a loss or a stop, which has to work on a full disk.
pub fn Change.is_note(self) -> Bool { self is :milkings([], _) | :stop | :nothing }
