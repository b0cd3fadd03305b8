// Curators at the same time.
import concurrency_check
import sim
import tasks
import server/scenarios
import /src/main {
  create_abc, exchange, is_notice, receive, reply_in, revision_in, send, with_server,
}
import /src/reference { Proposal, Reference, verdict_of }

type Action = get | get_at(Int) | history | propose(Proposal) | undo(Int, Int)

fn Action.draw(seen: Str) -> Action {
  revision = revision_in(seen)
  match Sim.below(10) {
    0 | 1 => :get
    2 => if Sim.below(2) == 0 { :history } else { :get_at(1 + Sim.below(revision)) }
    3 | 4 if revision > 1 => {
      last = revision - Sim.below(revision - 1)
      :undo(last - Sim.below(last - 1), last)
    }
    else => :propose(Proposal.draw_from(seen))
  }
}

fn Action.line(self) -> Text {
  match self {
    :get => "GET abc"
    :get_at(revision) => "GET abc {revision}"
    :history => "HISTORY abc"
    :propose(proposal) => proposal.line()
    :undo(first, last) => "UNDO abc {first}-{last}"
  }
}

// Each curator reads, edits or undoes, basing each edit on the last model that it was sent.
// Returns its calls, and the revisions that it learned of by a notice or by making them.
fn curate(name: Str, first_reply: Str) -> (List<concurrency_check.Call<Action, Text>>, List<Int>) {
  var calls = List<concurrency_check.Call<Action, Text>>(), heard = List<Int>()
  var seen = copy first_reply
  for _ in 0..6 {
    action = Action.draw(seen)
    call = concurrency_check.call(
      action,
      concurrency_check.Timing { gaps: [0s, 0s, 5ms] },
      step => exchange(name, step.line()),
    )

    for line in (call.result else "").lines() {
      is_model = line.starts_with("OK abc ")
      if is_model { seen = line }
      if is_notice(line) or (is_model and action is :propose(_) | :undo(_, _)) {
        heard.push(revision_in(line))
      }
    }

    calls.push(call)
  }

  (calls, heard)
}

test "concurrent curators' replies match some serial order, and each hears of every edit" (
  is_forward: Bool,
) with scenarios {
  with_server(() => {
    first = Reference.new(if is_forward { "+" } else { "-" })
    names = ["ann", "bo", "cy"]
    _ = exchange("ann", first.create_line())
    for name in names { expect exchange(name, "GET abc").trim() == first.reply() }

    sessions = simulate(only: [], () => tasks.map(names, name => curate(name, first.reply())))
    calls = concurrency_check.merge(sessions.map(session => session.0))
    expect calls.all(call => reply_in(call.result else "") is not none)

    violation = concurrency_check.find_violation(first, calls, (plain, call) => {
      reply = reply_in(call.result else "") else return false
      match call.request {
        :get => reply == plain.reply()
        :get_at(revision) => revision <= plain.revision() and reply == plain.reply_at(revision)
        :history => reply == plain.history(1)
        :propose(proposal) => verdict_of(reply) == plain.judge(proposal)
        :undo(from, to) => plain.judge_undo(from, to, reply)
      }
    })

    expect violation is none

    latest = revision_in(exchange("last", "GET abc"))
    for at, name in names {
      heard = sessions[at].1 + receive(name).lines().map(revision_in)
      expect heard == List.filled_by(latest - 1, earlier => earlier + 2)
    }
  })
}

test "of curators who edit one exon at once, exactly one succeeds" with scenarios {
  with_server(() => {
    _ = send("first", create_abc)
    arrived = simulate(only: [], () => {
      tasks.map_index(3, i => exchange("curator-{i}", "EDIT abc 1 move 1 {90 + i}-200"))
    })

    answers = arrived.filter_map(reply_in).sorted()
    expect answers[..2] == List.filled(2, "ERR conflict exon 1 was edited in revision 2")
    expect send("last", "GET abc\n") == "{answers[2]}\n"
  })
}

test "of curators who set the span at once, exactly one succeeds" with scenarios {
  with_server(() => {
    _ = send("first", create_abc)
    arrived = simulate(only: [], () => {
      tasks.map_index(3, i => exchange("curator-{i}", "EDIT abc 1 span 1-{900 + i}"))
    })

    answers = arrived.filter_map(reply_in).sorted()
    expect answers[..2] == List.filled(2, "ERR conflict the span was edited in revision 2")
    expect send("last", "GET abc\n") == "{answers[2]}\n"
  })
}
