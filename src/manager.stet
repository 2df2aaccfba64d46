// Handles the herd manager's connection. A write is acknowledged only once it's on disk.
import error
import net
import server/auth_throttle
import server/config
import server/listener { Connection }
import ./affected_loads
import ./commits
import ./manager_protocol { Command, RequestError }
import ./manager_replies
import ./memory
import ./milk_book { Milkings }
import ./names { Tag }
import ./records { Records }
import ./reports { Reports }
import ./saving
import ./tag_record { TagRecord }
import ./treatments { Treatment }
import ./uncertain { SaveFailure }
import ./verdict

const max_line_size = 1024

pub const options: listener.Options = listener.Options {
  idle_timeout: 30m,
  request_read_timeout: 1m,
  shutdown_timeout: 4s,
  // A line of HTTP needs its reply too. It isn't a LOGIN, so nothing after it is read.
  http: true,
}

pub fn handle_connection(edit connection: Connection, tokens: config.Tokens) {
  claim before run(_) { log_in returned true }
  claim before raise_doubt(_) { log_in returned true }

  // What's run is the line that has just been read.
  claim before run(command) {
    last Connection.read_line returned line
      and after Connection.read_line returned _ {
        last manager_protocol.parse(line) returned command
      }
  }

  // Once the manager is in, an OK is only sent for the latest line, and after it has been run.
  claim before Connection.send(_, bytes) {
    if log_in returned true and not bytes.starts_with("ERR") {
      after Connection.read_line returned _ { last run returned reply and bytes == "{reply}\n" }
    }
  }

  // A line that doesn't parse has raised its doubt before it's answered, and only a refused line
  // does.
  claim before Connection.send {
    if log_in returned true {
      last Connection.read_line returned line
        and after Connection.read_line returned _ {
          manager_protocol.parse(line) returned _ or raise_doubt(line) returned _
        }
    }
  }

  claim before raise_doubt(line) {
    last Connection.read_line returned received
      and received == line
      and after Connection.read_line returned _ {
        manager_protocol.parse failed _ or run failed RequestError(_)
      }
  }

  if not log_in(edit connection, tokens) { return }
  loop {
    connection.mark_idle()
    line = connection.read_line(max_line_size)
    reply = run(manager_protocol.parse(line)) catch e {
      match e {
        RequestError(mistake) => {
          raise_doubt(line)

          // The client may be speaking another protocol, so its later lines mustn't run as
          // commands.
          if mistake is :garbled { return connection.send("ERR garbled\n") }
          "ERR {mistake.word}"
        }
        SaveFailure(failure) => "ERR {failure.word}"
      }
    }

    connection.send("{reply}\n")
    connection.flush()  // Otherwise this reply could wait for the next request's save.
  }
}

// Only the manager may register a cow, which lets her milk in, or record a treatment, which can't
// be undone. So the first line has to give a token.
fn log_in(edit connection: Connection, tokens: config.Tokens) -> Bool {
  claim if succeeds {
    result == (auth_throttle.verify_token_text returned :valid(_))
  }

  claim before auth_throttle.verify_token_text(_, given, known) {
    last manager_protocol.parse_login returned some(token)
      and given == token
      and identical(known, tokens)
  }

  // The reply says how the check came out, and nothing more about any token.
  claim before Connection.send(_, bytes) {
    bytes
      == if auth_throttle.verify_token_text never called {
        "ERR login-required\n"
      } else if auth_throttle.verify_token_text returned :valid(_) {
        "OK\n"
      } else if auth_throttle.verify_token_text returned :invalid {
        "ERR bad-token\n"
      } else {
        "ERR try-later\n"
      }
  }

  connection.mark_idle()
  token = manager_protocol.parse_login(connection.read_line(max_line_size)) else {
    connection.send("ERR login-required\n")
    return false
  }

  outcome = auth_throttle.verify_token_text(connection.socket, token, tokens)
  connection.send(match outcome {
    :valid(_) => "OK\n"
    :invalid => "ERR bad-token\n"
    :try_later => "ERR try-later\n"
  })

  outcome is :valid(_)
}

pub fn send_goodbye(socket: net.Conn, reason: listener.EndReason) {
  match reason {
    :too_long => _ = Net.write(socket, "ERR garbled\n")
    :full | :draining | :idle | :stopped(_) | :closed | :aborted => {}
  }
}

fn run(command: Command) -> Text {
  // The records and the reports get only what the command says.
  claim before commits.register(tag, _) { command == :register(tag) }
  claim before commits.remove(tag) { command == :remove(tag) }
  claim before Reports.add_treatment(tag, treatment, _) { command == :treat(tag, treatment) }
  claim before saving.save_report(tag, report) {
    last Reports.add_treatment(tag, _, _) returned report
      or (command == :register(tag)
        and last Reports.unsaved returned unsaved
        and unsaved.get(tag) == report)
  }

  claim if succeeds {
    match command {
      :register(tag) => register(tag) returned result
      :remove(tag) => remove(tag) returned result
      :treat(tag, treatment) => treat(tag, treatment) returned result
      :emptied(at) => empty_tank(at) returned result
      :load(number) => describe_load(number) returned result
    }
  }

  match command {
    :register(tag) => register(tag)
    :remove(tag) => remove(tag)
    :treat(tag, treatment) => treat(tag, treatment)
    :emptied(at) => empty_tank(at)
    :load(number) => describe_load(number)
  } catch error.Error(failure) {
    Log.line("can't save a change: {failure}")
    fail uncertain.failure_of(command)
  }
}

fn register(tag: Tag) -> Text {
  claim if succeeds {
    commits.register(tag, _) returned :registered
      or commits.register(tag, _) returned :already_registered
  }

  loop {
    removals = settle_removal(tag)
    match uncertain.attempt(:register(tag), () => commits.register(tag, removals)) {
      :registered => return "OK {tag} registered"
      :already_registered => return "OK {tag} already-registered"
      :removed_meanwhile => continue  // That removal has to be settled too.
    }
  }
}

// If the tag's cow has been removed, this saves whatever is left of hers, which would otherwise be
// taken for the next cow's. Nothing more can be added to that. Returns the tag's count of removals.
fn settle_removal(tag: Tag) -> Int {
  // If she's removed between these two reads, the count is out of date, and the caller tries again.
  removals = Records.saved().removals(tag)
  if Records.saved().cows.read(tag, record => record.is_removed) == true {
    saving.save_waiting_report(tag)
    saving.save_milkings()
  }

  removals
}

fn remove(tag: Tag) -> Text {
  claim if succeeds { commits.remove(tag) returned true }

  // An unknown tag is answered without the disk, which may be broken.
  if registered_record(tag) is none { fail RequestError.unknown_cow }

  // Another manager may have removed her in the meantime.
  if not uncertain.attempt(:remove(tag), () => commits.remove(tag)) {
    fail RequestError.unknown_cow
  }

  "OK {tag} removed"
}

fn treat(tag: Tag, treatment: Treatment) -> Text {
  // A treatment is acknowledged only after the report that it was added to has been saved.
  claim if succeeds {
    last Reports.add_treatment(tag, treatment, _) returned report
      and saving.save_report(tag, report) returned _
  }

  // It's in the book before the save begins, which may be slow or fail.
  claim before commits.commit { Reports.add_treatment(tag, treatment, _) called }

  // It's numbered from her record as it is now, with no wait in which a report could be forgotten.
  claim never uses tasks except [saving.save_report]
  claim before Reports.add_treatment(_, _, saved) {
    last registered_record(tag) returned some(record) and record.doubt == saved
  }

  // It's refused only if she isn't registered.
  claim if fails RequestError(_) {
    Reports.add_treatment never called
      and last Records.saved returned herd
      and not herd.is_registered(tag)
  }

  saved = registered_record(tag) else fail RequestError.unknown_cow
  report = Reports.add_treatment(tag, treatment, saved.doubt)
  saving.save_report(tag, report)

  now = Clock.now()
  affected = affected_loads.find(
    tag,
    saved.first_milking(),
    treatment,
    Records.saved().tank,
    Milkings.unsaved(),
  )
  manager_replies.about_treatment(tag, treatment, now, affected)
}

fn empty_tank(at: Moment) -> Text {
  // A load is closed only at the time that was typed, and only once its milkings have been saved.
  claim before commits.empty_tank(time_given) {
    time_given == at and saving.save_milkings returned _
  }

  // A repeat or a bad time is answered without the disk, which may be broken.
  loads = copy Records.saved().tank.loads
  if loads.last_emptied() is some(latest) and at <= latest {
    if at < latest { fail RequestError.bad_time }
    return describe_load(loads.open.number - 1)
  }

  if at > Clock.now() { fail RequestError.bad_time }
  saving.save_milkings()

  // Another manager may have emptied the tank in the meantime.
  closed = uncertain.attempt(:emptied(at), () => commits.empty_tank(at))
  describe_load(closed else fail RequestError.bad_time)
}

// Describes the open load if no number is given.
fn describe_load(number: Int?) -> Text {
  // The verdict is on the load that was asked for, and counts what's unsaved.
  claim before verdict.judge(judged, herd_given, reported, backlog, _) {
    last Records.saved returned saved
      and identical(saved, herd_given)
      and saved.tank.loads.kept().has(judged)
      and judged.number == (number else saved.tank.loads.open.number)
      and last Reports.unsaved returned unsaved
      and identical(unsaved, reported)
      and last Milkings.unsaved returned waiting
      and identical(waiting, backlog)
  }

  herd = Records.saved()
  loads = herd.tank.loads
  load = loads.get(number else loads.open.number) else fail RequestError.unknown_load
  batch_size = memory.batch_size()
  finding = verdict.judge(load, herd, Reports.unsaved(), Milkings.unsaved(), batch_size)
  manager_replies.about_load(load, finding)
}

// A refused TREAT still says that she was treated, so her milk is kept out until it's corrected.
fn raise_doubt(line: [u8]) {
  // A save of the refusal has been tried, unless the line isn't a TREAT for a registered cow.
  claim last manager_protocol.treated_tag(line) returned named
    and if named is some(tag) {
      registered_record(tag) returned none
        or (last Reports.add_refused_treatment(tag, _) returned report
          and saving.save_report(tag, report) called)
    }

  // It's for that cow alone, and is numbered from her record as it is now.
  claim never uses tasks except [saving.save_report]
  claim before Reports.add_refused_treatment(tag, saved) {
    last manager_protocol.treated_tag(line) returned some(named)
      and named == tag
      and last registered_record(tag) returned some(record)
      and record.doubt == saved
  }

  claim before saving.save_report(tag, report) {
    last Reports.add_refused_treatment(tag, _) returned report
  }

  tag = manager_protocol.treated_tag(line) else return
  saved = registered_record(tag) else return
  report = Reports.add_refused_treatment(tag, saved.doubt)
  saving.save_report(tag, report) catch e { Log.line("can't save the doubt about cow {tag}: {e}") }
}

// Returns none if she isn't registered.
fn registered_record(tag: Tag) -> TagRecord? {
  claim last Records.saved returned herd
    and result == if herd.is_registered(tag) { herd.cows.row(tag) } else { none }

  Records.saved().registered_record(tag)
}
