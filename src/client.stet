// A client, which opens one connection, downloads some chunks and closes it. It knows nothing of
// buckets or servers.
import ./packet { Reply, Request, Token }

// At each tick a client sends one request, which repeats the last if that wasn't answered.
pub const tick_interval = 250ms

pub type Ending = finished | vanished | never_connected | reset | timed_out

pub type Client {
  chunks: Int,
  patience: Duration,  // It gives up when it has heard nothing for this long.
  last_heard: Duration,
  received: Int = 0,
  pub readonly token: Token? = none,
  pub readonly ending: Ending? = none,
  is_closing: Bool = false,  // It has finished, and has yet to hear that the server knows.
}

pub fn Client.new(chunks: Int, patience: Duration, now: Duration) -> Client {
  Client { chunks, patience, last_heard: now }
}

// Returns none once the client has nothing more to send.
pub fn Client.tick(edit self, now: Duration) -> Request? {
  @check_patience(now)
  if @ending is not none and not @is_closing { return none }
  token = @token else return :open
  if @is_closing { :close(token) } else { :fetch(token, @received) }
}

// Returns a request to send at once, if there's one.
pub fn Client.hear(edit self, reply: Reply, now: Duration) -> Request? {
  @check_patience(now)
  if @ending == :vanished { return none }
  if reply.kind is :accepted and @token is none and @ending is none { @token = reply.token }

  // A repeated `open` has made a connection that the client doesn't want.
  if @token != reply.token {
    return if reply.kind is :accepted { :close(reply.token) } else { none }
  }

  @last_heard = now
  match reply.kind {
    :accepted => {}
    :chunk(chunk) => @take_chunk(chunk)
    :closed => @is_closing = false
    :reset => @stop(:reset)
  }

  none
}

// Goes away without a word, as when a laptop is shut.
pub fn Client.vanish(edit self) { @stop(:vanished) }

fn Client.take_chunk(edit self, chunk: Int) {
  if @ending is not none or chunk != @received { return }
  @received += 1
  if @received == @chunks { (@ending, @is_closing) = (some(Ending.finished), true) }
}

fn Client.check_patience(edit self, now: Duration) {
  if now - @last_heard < @patience { return }
  @stop(if @token is none { :never_connected } else { :timed_out })
}

// A download that has ended keeps its first ending.
fn Client.stop(edit self, ending: Ending) {
  if @ending is none { @ending = ending }
  @is_closing = false
}
