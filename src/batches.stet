// The one task that takes everyone's commands and reads to the log, in batches. It reads the roster
// in the same save as each batch, and gives that to the lobby before it answers anyone. So the
// lobby has every change that's been confirmed, however slow or broken the disk then becomes.
import error
import tasks
import server/mailbox
import server/state_machine
import ./lobby { Lobby }
import ./refusal { Refusal }
import ./roster { Roster }
import ./storage { Answer, Call, Calls, Command, Found, News, Query, Reply, Storage }

const retry_delay = 100ms

// `calls[at]` came with `tickets[at]`, which says who is waiting for its reply.
data Batch { tickets: List<mailbox.Ticket> = [], calls: List<Call> = [] }

// Carries out everyone's calls, until this task is canceled. While the lobby's roster may be behind
// the saved one, this keeps trying to read that.
pub fn carry_out_calls() {
  claim before carry_out(batch, _) { last next_batch returned taken and identical(taken, batch) }

  var is_behind = false
  while not tasks.is_canceled() {
    is_behind = carry_out(next_batch(if is_behind { retry_delay } else { forever }), is_behind)
  }

  Calls.close()
}

spec fn was_received(ticket: mailbox.Ticket, call: Call) -> Bool {
  (any mailbox.receive<Call, Reply> returned some((its_ticket, its_call)) {
    identical(its_ticket, ticket) and its_call == call
  })
    or any Calls.try_receive returned some((its_ticket, its_call)) {
      identical(its_ticket, ticket) and its_call == call
    }
}

// Returns all of the calls that are waiting, once there's one or the time is up.
fn next_batch(timeout: Duration) -> Batch {
  claim result.tickets.size == result.calls.size
  claim every at, call in result.calls { was_received(result.tickets[at], call) }

  var batch = Batch {}
  var next = tasks.limit_waits(timeout, () => mailbox.receive(Calls))
  while take next is some((ticket, call)) {
    batch.tickets.push(ticket)
    batch.calls.push(call)
    next = Calls.try_receive()
  }

  batch
}

// Returns whether the lobby's roster may now be behind the saved one.
fn carry_out(batch: Batch, was_behind: Bool) -> Bool {
  proved require batch.tickets.size == batch.calls.size

  // Each caller is given the log's reply to their own call.
  claim before Calls.reply(ticket, reply) {
    any at, asker in batch.tickets {
      identical(asker, ticket) and is_logs_reply(batch.calls, at, reply)
    }
  }

  // Nobody is left out, so long as the log has replied to each call.
  claim (last ask_log(sent) returned replies and replies.size != sent.size)
    or every ticket in batch.tickets { Calls.reply(ticket) called }

  // No command is answered until the lobby has heard what came of it.
  claim before Calls.reply(_, _) {
    if batch.calls.any(call => call is :execute(_)) {
      last save returned saved and last Lobby.hear(news) returned _ and identical(news, saved.1)
    }
  }

  var is_behind = false
  replies = if was_behind or batch.calls.any(call => call is :execute(_)) {
    (answered, news) = take save(batch.calls)
    is_behind = news.roster is none or not news.in_doubt.is_empty()
    Lobby.hear(news)
    answered
  } else {
    ask_log(batch.calls)
  }

  for at, reply in take replies {
    invariant every i in 0..at { Calls.reply(batch.tickets[i]) called }

    Calls.reply(batch.tickets[at], reply)
  }

  is_behind
}

// Whether this is what the log last replied to `calls[at]`, or an answer that has been put in
// doubt.
spec fn is_logs_reply(calls: [Call], at: Int, reply: Reply) -> Bool {
  last ask_log(sent) returned replies
    and sent.get(at) == calls.get(at)
    and replies.get(at) is some(logged)
    and (identical(reply, logged)
      or (logged is :answered(_) and reply is :failed(failure) and not failure.had_no_effect()))
}

fn ask_log(calls: [Call]) -> List<Reply> {
  claim before state_machine.call_all<Roster, Command, Query, Answer, Refusal, Found>(_, sent) {
    sent == calls
  }

  claim last state_machine.call_all<Roster, Command, Query, Answer, Refusal, Found> returned replies
    and identical(result, replies)

  state_machine.call_all(Storage, calls)
}

// Makes the calls, and reads the roster that they leave.
fn save(calls: [Call]) -> (List<Reply>, News) {
  claim before ask_log(sent) { sent == calls + [Call.look_up(:whole_roster)] }
  claim every at, reply in result.0 { is_logs_reply(calls, at, reply) }

  // A command is only answered if the log answered it, and the roster that it left has been read.
  claim every at, reply in result.0 {
    if reply is :answered(answer) {
      result.1.roster is not none
        and last ask_log returned all
        and all.get(at) is some(:answered(logged))
        and logged == answer
    }
  }

  // The news has no command that was refused, or that certainly did nothing.
  claim every command in result.1.saved {
    any at, reply in result.0 { calls.get(at) == :execute(command) and reply is :answered(_) }
  }

  claim every command in result.1.in_doubt {
    any at, reply in result.0 {
      calls.get(at) == :execute(command)
        and reply is :failed(failure)
        and not failure.had_no_effect()
    }
  }

  var replies = ask_log(calls + [Call.look_up(:whole_roster)])
  roster: Roster? = if take replies.pop() is some(:looked_up(:roster(found))) {
    found
  } else {
    none
  }

  // They share one wait for the disk, so this isn't expected. But an OK has to count at once.
  if roster is none {
    for edit reply in replies {
      if reply is :answered(_) {
        reply = :failed(error.outcome_unknown("its roster couldn't be read", :unknown, :store))
      }
    }
  }

  var news = News { roster, saved: [], in_doubt: [] }
  for at, reply in replies {
    :execute(command) = calls[at] else continue
    if reply is :answered(_) { news.saved.push(command) }
    if reply is :failed(failure) and not failure.had_no_effect() { news.in_doubt.push(command) }
  }

  (replies, news)
}
