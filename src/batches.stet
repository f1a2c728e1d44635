// The one task that takes everyone's commands and reads to the log, in batches. It reads the roster
// in the same save as each batch, and gives that to the lobby before it answers anyone. So the
// lobby has every change that's been confirmed, however slow or broken the disk then becomes.
import error
import tasks
import server/mailbox
import server/state_machine
import ./lobby { Lobby }
import ./refusal { Refusal }
import ./roster { Roster }
import ./storage { Answer, Call, Calls, Command, Found, News, Query, Reply, Storage }

const retry_delay = 100ms

// Carries out everyone's calls, until this task is canceled. While the roster can't be read, this
// keeps trying.
pub fn carry_out_calls() {
  var is_behind = false
  while not tasks.is_canceled() {
    (tickets, calls) = next_batch(if is_behind { retry_delay } else { forever })
    replies = if is_behind or calls.any(call => call is :execute(_)) {
      (answered, news) = take save(calls)
      is_behind = news.roster is none or not news.in_doubt.is_empty()
      Lobby.hear(news)
      answered
    } else {
      state_machine.call_all(Storage, calls)
    }

    for at, reply in take replies { Calls.reply(tickets[at], reply) }
  }

  Calls.close()
}

// Returns all of the calls that are waiting, once there's one or the time is up.
fn next_batch(timeout: Duration) -> (List<mailbox.Ticket>, List<Call>) {
  var tickets = List<mailbox.Ticket>(), calls = List<Call>()
  var next = tasks.limit_waits(timeout, () => mailbox.receive(Calls))
  while take next is some((ticket, call)) {
    tickets.push(ticket)
    calls.push(call)
    next = Calls.try_receive()
  }

  (tickets, calls)
}

// Makes the calls, and reads the roster that they leave.
fn save(calls: [Call]) -> (List<Reply>, News) {
  claim before state_machine.call_all<Roster, Command, Query, Answer, Refusal, Found>(_, sent) {
    sent == calls + [Call.look_up(:whole_roster)]
  }

  // A command is only answered if the log answered it, and the roster that it left has been read.
  claim every at, reply in result.0 {
    if reply is :answered(answer) {
      result.1.roster is not none
        and last state_machine.call_all<Roster, Command, Query, Answer, Refusal, Found> returned all
        and all.get(at) is some(:answered(logged))
        and logged == answer
    }
  }

  // The news has no command that was refused, or that certainly did nothing.
  claim every command in result.1.saved {
    any at, reply in result.0 { calls.get(at) == :execute(command) and reply is :answered(_) }
  }

  claim every command in result.1.in_doubt {
    any at, reply in result.0 {
      calls.get(at) == :execute(command)
        and reply is :failed(failure)
        and not failure.had_no_effect()
    }
  }

  var replies = state_machine.call_all(Storage, calls + [Call.look_up(:whole_roster)])
  roster: Roster? = if take replies.pop() is some(:looked_up(:roster(found))) {
    found
  } else {
    none
  }

  // They share one wait for the disk, so this isn't expected. But an OK has to count at once.
  if roster is none {
    for edit reply in replies {
      if reply is :answered(_) {
        reply = :failed(error.outcome_unknown("its roster couldn't be read", :unknown, :store))
      }
    }
  }

  var news = News { roster, saved: [], in_doubt: [] }
  for at, reply in replies {
    :execute(command) = calls[at] else continue
    if reply is :answered(_) { news.saved.push(command) }
    if reply is :failed(failure) and not failure.had_no_effect() { news.in_doubt.push(command) }
  }

  (replies, news)
}
