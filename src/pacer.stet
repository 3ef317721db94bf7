// Keeps a run under the request limit as the server sees it, however long a request takes to get
// there. All that's known is that a request arrived before its reply, so it counts from then.
import rate_limit
import tasks
import web { Http }

// Wraps the provider of Http, so it sees each of a client's tries. They're made one at a time.
pub type Pacer {
  pub readonly limit: rate_limit.WindowLimit,
  ends: Deque<MonotonicTime> = Deque(),  // when each of the last `limit.n` tries ended
  unanswered: Int = 0,                   // the tries since the last one that got a reply
}

pub fn Pacer.new(limit: rate_limit.WindowLimit) -> Pacer { Pacer { limit } }

pub Pacer is Http {
  fn send(edit self, url: Url, via: web.Route, request: web.Request) -> Http.send {
    if @ends.size == @limit.n and @ends.first() is some(oldest) {
      wait = oldest + @limit.per - Clock.monotonic()
      if wait > 0s and tasks.sleep(wait) is not :woke { return :canceled }
    }

    outcome = Http.send(url, via, request)
    is_answered = match outcome {
      :ok(sent) => sent.status() is not none
      :timed_out | :canceled | :malformed => false
    }

    @count(is_answered)
    outcome
  }

  forward send_listed,
    send_public,
    count_try,
    new_call,
    read,
    write,
    finish,
    close,
    socket_headers,
    accept_socket,
    run_socket,
    receive,
    send_message,
    unsent_bytes,
    wait_until_sent,
    close_socket,
    wait_to_retry
}

// A try that got no reply may still be waiting to be read, so it counts again from the end of each
// try after it, until one is answered.
fn Pacer.count(edit self, is_answered: Bool) {
  now = Clock.monotonic()
  for at in max(@ends.size - @unanswered, 0)..@ends.size { @ends[at] = now }
  @ends.push_back(now)
  if @ends.size > @limit.n { _ = @ends.pop_front() }
  @unanswered = if is_answered { 0 } else { @unanswered + 1 }
}
