// Runs a scenario. It carries messages between the nodes, plays the operator and records what
// happens. A node only ever learns of another by a message.
import random
import ./agenda { Agenda }
import ./balancer { Balancer, BalancerId, Update }
import ./client { Client, tick_interval }
import ./controller { Controller, Notice }
import ./network { Network, Node }
import ./outcome { BalancerRecord, Download, Fate, Milestone, Outcome, ServerRecord, judge }
import ./packet { ClientId, Packet, Reply, Request, Token }
import ./roll_call { Round }
import ./rollout { News }
import ./route { ServerId }
import ./scenario { Change, Scenario }
import ./server { Answers, Questions, Server }

pub const controller_interval = 200ms

pub type Event =
  | change(Change)
  | notice_crash(ServerId)
  | tick_controller
  | tick_client(ClientId)
  | vanish(ClientId)
  // The rest are messages that arrive.
  | request(to: BalancerId, from: ClientId, request: Request)
  | packet(to: ServerId, packet: Packet)
  | reply(to: ClientId, from: ServerId, reply: Reply)
  | update(to: BalancerId, update: Frozen<Update>)
  | confirmation(from: BalancerId, version: Int)
  | questions(to: ServerId, questions: Frozen<Questions>)
  | answers(from: ServerId, answers: Frozen<Answers>)
  | call(to: ServerId, round: Round)
  | present(from: ServerId, round: Round)

// An `undrain` line has come after its server left, which ends the run.
pub data TooLate { line: Int, server: ServerId, left_at: Duration }

pub type Simulation {
  pub readonly scenario: Scenario,
  pub readonly controller: Controller,
  pub readonly network: Network,
  pub readonly agenda: Agenda<Event> = Agenda.new(),
  pub readonly outcome: Outcome,
  pub readonly balancers: List<Balancer>,
  pub readonly servers: List<Server>,
  pub readonly clients: List<Client> = [],
  // A controller that has settled gets no ticks, which lets a run end.
  pub readonly is_ticking: Bool = false,
  rng: random.Rng,
  next_token: Token = 0,
  published_at: List<Duration> = [0s],  // By the table's version.
  last_updates: Map<BalancerId, Frozen<Update>> = Map(),
  last_questions: Map<ServerId, Frozen<Questions>> = Map(),
}

// Most of a run goes on moving events within the agenda, and `simd` lets it use wider copies.
pub simd fn run(scenario: Scenario, seed: Int) -> Simulation {
  var simulation = Simulation(scenario, seed)
  while simulation.next_event() is some(event) { simulation.handle(event) }
  simulation
}

pub fn Simulation.new(scenario: Scenario, seed: Int) -> Simulation {
  max_delay = scenario.faults.max_delay
  controller = Controller(
    scenario.weights, scenario.buckets, scenario.history, scenario.balancers, max_delay,
    scenario.policy,
  )

  // A client may hear a server's last reply one delay after it was sent, and has to give up first.
  idle_limit = scenario.patience + max_delay

  var simulation = Simulation {
    scenario,
    balancers: List.filled(
      scenario.balancers,
      Balancer(controller.table.buckets.map(bucket => bucket.route)),
    ),
    controller,
    network: Network(scenario.faults, random.stream(seed, 0)),
    servers: List.filled_by(scenario.names.size, id => Server(id, idle_limit)),
    rng: random.stream(seed, 1),
    outcome: Outcome {
      downloads: List.filled(scenario.clients, Download {}),
      servers: List.filled(scenario.names.size, ServerRecord {}),
      balancers: List.filled(scenario.balancers, BalancerRecord {}),
    },
  }

  for step in scenario.steps { simulation.agenda.add(step.time, :change(step.change)) }
  for _ in 0..scenario.clients { simulation.plan_client() }
  simulation
}

fn Simulation.plan_client(edit self) {
  id = @clients.size
  start = @random_time(0s, @scenario.arrivals)
  chunks = max(@random_time(@scenario.min_download, @scenario.max_download) / tick_interval, 1)
  @clients.push(Client(chunks, @scenario.patience, start))
  @agenda.add(start, :tick_client(id))
  if @rng.chance(@scenario.vanish) {
    @agenda.add(@random_time(start, start + tick_interval * chunks), :vanish(id))
  }
}

fn Simulation.random_time(edit self, low: Duration, high: Duration) -> Duration {
  1us * @rng.between(low.micros(), high.micros())
}

// `run` is just these two in a loop, and the audits look at each event in between.
pub fn Simulation.next_event(edit self) -> Event? { @agenda.next() }

pub fn Simulation.handle(edit self, event: Event) {
  match event {
    :change(change) => @make_change(change)
    :notice_crash(server) => {
      @note(:crash_noticed(server))
      @controller.note_crash(server, @agenda.now)
      @start_ticking()
    }
    :tick_controller => @tick_controller()
    :tick_client(client) => @tick_client(client)
    :vanish(client) => @clients[client].vanish()
    :request(to, from, request) => @forward(to, from, request)
    :packet(to, packet) => @deliver_packet(to, packet)
    :reply(to, from, reply) => @deliver_reply(to, from, reply)
    :update(to, update) => @deliver_update(to, update.value)
    :confirmation(from, version) => @controller.hear_balancer(from, version)
    :questions(to, questions) => @deliver_questions(to, questions.value)
    :answers(from, answers) => @controller.hear_server(from, answers.value)
    :call(to, round) => @deliver_call(to, round)
    :present(from, round) => @controller.hear_present(from, round)
  }
}

fn Simulation.send(edit self, from: Node, to: Node, message: Event) {
  for delay in @network.send(from, to, @agenda.now) { @agenda.add(delay, message) }
}

fn Simulation.note(edit self, milestone: Milestone) {
  @outcome.timeline.push((@agenda.now, milestone))
}

pub fn Simulation.has_crashed(self, server: ServerId) -> Bool {
  @outcome.servers[server].fate is :crashed(_)
}

fn Simulation.has_left(self, server: ServerId) -> Bool {
  @outcome.servers[server].fate is :left(_, _)
}

fn Simulation.make_change(edit self, change: Change) {
  // A server that has left is no longer there to crash.
  if change is :crash(server) and @has_left(server) { return }

  if change is not :replace(_) { @note(:changed(change)) }
  match change {
    :add(server, weight) | :weigh(server, weight) => {
      @controller.weigh(server, weight)
      @start_ticking()
    }
    :drain(server) => {
      @outcome.servers[server].fate = :draining(@agenda.now)
      @controller.drain(server)
      @start_ticking()
    }
    :undrain(server, weight, line) => {
      if not @controller.undrain(server, weight) {
        :left(_, left_at) = @outcome.servers[server].fate else panic("a released server has left")
        fail TooLate { line, server, left_at }
      }

      @outcome.servers[server].fate = :stays
      @start_ticking()
    }
    :replace(replacement) => {
      @outcome.servers[replacement.incoming].fate = :never_added
      @controller.replace(replacement)
      @start_ticking()
    }
    :crash(server) => {
      @outcome.servers[server].fate = :crashed(@agenda.now)
      @agenda.add(@scenario.detection, :notice_crash(server))
    }
    :outage(node, outage, length) => @network.start_outage(node, outage, @agenda.now + length)
  }
}

fn Simulation.start_ticking(edit self) {
  if not @is_ticking { @agenda.add(0s, :tick_controller) }
  @is_ticking = true
}

fn Simulation.tick_controller(edit self) {
  orders = @controller.tick(@agenda.now)
  @published_at.grow_to(@controller.table.version + 1, @agenda.now)
  for order in take orders {
    match order {
      :tell(notice) => @take_notice(notice)
      :update(to) => @send_update(to)
      :ask(to) => @send_questions(to)
      :call(to, round) => @send(:controller, :server(to), :call(to, round))
    }
  }

  @is_ticking = not @controller.is_settled()
  if @is_ticking { @agenda.add(controller_interval, :tick_controller) }
}

// An update or a question can be as large as the table, and is repeated at every tick of a wait. So
// it's only written out if it will be read, and its repeats are shared.
fn Simulation.send_update(edit self, to: BalancerId) {
  for delay in @network.send(:controller, :balancer(to), @agenda.now) {
    if @last_updates.get(to)?.version != @controller.table.version {
      @last_updates[to] = Frozen.of(@controller.update_for(to))
    }

    @agenda.add(delay, :update(to, @last_updates[to]))
  }
}

fn Simulation.send_questions(edit self, to: ServerId) {
  edition = @controller.edition
  for delay in @network.send(:controller, :server(to), @agenda.now) {
    if @has_crashed(to) { continue }
    if @last_questions.get(to)?.edition != edition {
      routes = @controller.table.questions_for(to)
      @last_questions[to] = Frozen.of(Questions { edition, routes })
    }

    @agenda.add(delay, :questions(to, @last_questions[to]))
  }
}

fn Simulation.take_notice(edit self, notice: Notice) {
  match notice {
    :replacing(news) => @note_news(news)
    :held_back(moves) => @note(:held_back(moves))
    :balanced => @note(:balanced)
    :unlisted(server) => @note(:unlisted(server))
    :can_leave(server) => @switch_off(server)
  }
}

fn Simulation.note_news(edit self, news: News) {
  @note(:replacing(news))
  match news.progress {
    :added => @set_fate(news.replacement.incoming, :stays)
    :drained => @set_fate(news.replacement.outgoing, :draining(@agenda.now))
    :restored => @set_fate(news.replacement.outgoing, :stays)
    :started | :ended(_) => {}
  }
}

// The server may have crashed, though the controller has yet to notice.
fn Simulation.set_fate(edit self, server: ServerId, fate: Fate) {
  if not @has_crashed(server) { @outcome.servers[server].fate = fate }
}

// The operator takes a server away as soon as the controller says that it can leave.
fn Simulation.switch_off(edit self, server: ServerId) {
  if @has_crashed(server) { return }  // The controller has yet to notice.
  :draining(since) = @outcome.servers[server].fate else panic("only a drained server is released")
  if @servers[server].has_connections() { panic("a server was released with connections") }

  @outcome.servers[server].fate = :left(since, @agenda.now)
  @note(:can_leave(server))
}

fn Simulation.deliver_update(edit self, to: BalancerId, update: Update) {
  had = @balancers[to].version
  version = @balancers[to].apply(update)
  if version > had {
    edit record = @outcome.balancers[to]
    record.longest_lag = max(record.longest_lag, @agenda.now - @published_at[had + 1])
  }

  @send(:balancer(to), :controller, :confirmation(to, version))
}

fn Simulation.deliver_questions(edit self, to: ServerId, questions: Questions) {
  if @has_crashed(to) or @has_left(to) { return }

  answers = @servers[to].answer_all(questions, @agenda.now)
  @send(:server(to), :controller, :answers(to, answers))
}

fn Simulation.deliver_call(edit self, to: ServerId, round: Round) {
  if @has_crashed(to) or @has_left(to) { return }

  @send(:server(to), :controller, :present(to, round))
}

fn Simulation.tick_client(edit self, client: ClientId) {
  if @clients[client].tick(@agenda.now) is some(request) {
    @send_request(client, request)
    @agenda.add(tick_interval, :tick_client(client))
  }

  @judge_download(client)
}

// Each packet takes any balancer, which is the hardest case, since their tables differ.
fn Simulation.send_request(edit self, client: ClientId, request: Request) {
  balancer = @rng.below(@balancers.size)
  @send(:client(client), :balancer(balancer), :request(balancer, client, request))
}

fn Simulation.forward(edit self, balancer: BalancerId, client: ClientId, request: Request) {
  packet = @balancers[balancer].forward(client, request)
  edit record = @outcome.balancers[balancer]
  record.forwarded += 1
  if packet.route.owner != @controller.table.buckets[packet.bucket].route.owner {
    record.misdirected += 1
  }

  @send(:balancer(balancer), :server(packet.route.owner), :packet(packet.route.owner, packet))
}

fn Simulation.deliver_packet(edit self, to: ServerId, packet: Packet) {
  if @has_left(to) { panic("a packet reached a server that had left") }
  if @has_crashed(to) { return }

  action = @servers[to].receive(packet, @next_token, @agenda.now)
  @next_token += 1
  match action {
    :reply(reply) => {
      if reply.kind is not :reset { @outcome.note_served(to, packet.client, packet.detours) }
      @send_reply(to, packet.client, reply)
    }
    :pass(_, _) if @scenario.is_naive and packet.request.token() is some(token) =>
      @send_reply(to, packet.client, Reply { token, kind: :reset })
    :pass(next, passed) => {
      @outcome.servers[to].passed_on += 1
      @send(:server(to), :server(next), :packet(next, passed))
    }
  }
}

fn Simulation.send_reply(edit self, server: ServerId, client: ClientId, reply: Reply) {
  @send(:server(server), :client(client), :reply(client, server, reply))
}

fn Simulation.deliver_reply(edit self, client: ClientId, from: ServerId, reply: Reply) {
  was_connected = @clients[client].token is not none
  if @clients[client].hear(reply, @agenda.now) is some(request) { @send_request(client, request) }
  if not was_connected and @clients[client].token is not none {
    @outcome.downloads[client].server = from
  }

  @judge_download(client)
}

// The verdict is given when the download ends, so that a later crash can't excuse it.
fn Simulation.judge_download(edit self, client: ClientId) {
  download = @outcome.downloads[client]
  if download.verdict is none and @clients[client].ending is some(ending) {
    has_server_crashed = download.server is some(server) and @has_crashed(server)
    @outcome.downloads[client].verdict = judge(ending, has_server_crashed)
  }
}
