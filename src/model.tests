// Runs the whole server beside a slow model of NOTES.md. The proofs end at the outbox, so this is
// what checks the timer, the sending and the page together, for several tunnels and operators.
import server/scenarios { Checkpoint, checkpoint, power_loss, set_peer, start, wait }
import ./merge { Event }
import ./scenes {
  Person, add_operator, distinct_emails_to, established_tunnel, heartbeat, log_in, refuse, report,
  set_limit, with_server,
}
import ./watch { Side }

with scenarios

type Name = north | south
type Who = admin | ann | bo
type NearFive = Int where 4 <= it <= 7

// Each runs out just before a pause ends, so the grace period then ends in the second pause after.
table Limit | seconds: Int | pauses: Int {
  short     | 35           | 1
  long      | 75           | 2
}

type Action =
  | hear(Name, Side, Event, NearFive)
  | beat(Name, Side, is_current: Bool)
  | set_limit(Name, Limit?)
  | reset(Name, Side)
  | set_duty(Who, Bool)
  | remove_tunnel(Name)
  | remove_ann
  | set_relay(is_up: Bool)
  | lose_power
  | refuse_ann_for_a_while

// The grace period of 60 s ends during a disagreement's second pause.
const pause = 40s

data Step { action: Action, then_pauses: Bool }
type Steps = List<Step> where it.size <= 24

data ModelEnd {
  event: Event? = :established,
  highest: Int = 5,
  keys: List<Int> = [5],
  pauses_unheard: Int = 0,
  is_silent: Bool = false,
}

data ModelTunnel {
  ends: [ModelEnd; 2] = [ModelEnd {}, ModelEnd {}],
  limit: Limit? = none,
  is_removed: Bool = false,
  pauses_apart: Int = 0,
  alerted: List<Who> = [],
}

fn ModelTunnel.disagrees(self) -> Bool {
  if @is_removed { return false }
  if @ends.any(end => end.is_silent) { return true }
  (a, b) = (@ends[0].keys, @ends[1].keys)
  not (a.is_empty() and b.is_empty()) and not a.any(key => b.has(key))
}

fn ModelTunnel.start_clocks(edit self) {
  for edit end in @ends { end.pauses_unheard = 0 }
}

fn ModelTunnel.run_clocks(edit self) {
  limit = @limit else return
  for edit end in @ends {
    end.pauses_unheard += 1
    if end.pauses_unheard >= limit.pauses { end.is_silent = true }
  }
}

data Model {
  tunnels: [ModelTunnel; 2] = [ModelTunnel {}, ModelTunnel {}],
  operators: List<Who> = [:admin, :ann, :bo],
  on_duty: List<Who> = [],
  subjects: List<(Who, Text)> = [],
}

fn Model.on_call(self) -> List<Who> {
  on_duty = @operators.filter(who => @on_duty.has(who))
  if on_duty.is_empty() { @operators } else { on_duty }
}

fn Model.pass_time(edit self) {
  for name in Name.all {
    disagreed = @tunnels[Int(name)].disagrees()
    @tunnels[Int(name)].run_clocks()
    if not disagreed { continue }
    @tunnels[Int(name)].pauses_apart += 1
    if @tunnels[Int(name)].pauses_apart == 2 { @alert(name) }
  }
}

fn Model.alert(edit self, name: Name) {
  @tunnels[Int(name)].alerted = @on_call()
  for who in @on_call() {
    @subjects.push((who, "ALERT: the ends of tunnel {name} disagree"))
  }
}

fn Model.pass_on(edit self, name: Name) {
  for who in @operators.filter(who => not @tunnels[Int(name)].alerted.has(who)) {
    @tunnels[Int(name)].alerted.push(who)
    @subjects.push((who, "ALERT: the ends of tunnel {name} disagree"))
  }
}

fn Model.come_on_duty(edit self, who: Who) {
  if @on_duty.has(who) or not @operators.has(who) { return }
  @on_duty.push(who)
  for name in Name.all {
    if @tunnels[Int(name)].pauses_apart >= 2 and not @tunnels[Int(name)].alerted.has(who) {
      @tunnels[Int(name)].alerted.push(who)
      @subjects.push((who, "ALERT: the ends of tunnel {name} disagree"))
    }
  }
}

fn Model.end_disagreement(edit self, name: Name, subject: Str) {
  if @tunnels[Int(name)].pauses_apart >= 2 {
    remaining = @tunnels[Int(name)].alerted.filter(who => @operators.has(who))
    for who in if remaining.is_empty() { @on_call() } else { remaining } {
      @subjects.push((who, subject))
    }
  }

  @tunnels[Int(name)].pauses_apart = 0
}

fn Model.end_if_well(edit self, name: Name) {
  if not @tunnels[Int(name)].disagrees() {
    @end_disagreement(name, "RESOLVED: the ends of tunnel {name} agree again")
  }
}

fn Model.owed(self, who: Who, name: Name) -> List<Text> {
  @subjects
    .filter(((to, subject)) => to == who and subject.contains(name.name))
    .map(((_, subject)) => subject)
}

fn Model.act(edit self, action: Action) {
  match action {
    :hear(name, side, event, generation) => {
      if generation < @tunnels[Int(name)].ends[Int(side)].highest { return }
      keys: List<Int> = match event {
        :established => [generation]
        :rekeyed | :draining => [generation - 1, generation]
        :closed => []
      }

      @tunnels[Int(name)].ends[Int(side)] = ModelEnd { event, highest: generation, keys }
      @end_if_well(name)
    }
    :beat(name, side, is_current) => {
      edit end = @tunnels[Int(name)].ends[Int(side)]
      if not is_current or end.event is none { return }
      end = ModelEnd { ..end, pauses_unheard: 0, is_silent: false }
      @end_if_well(name)
    }
    :set_limit(name, limit) => {
      edit tunnel = @tunnels[Int(name)]
      if limit != tunnel.limit { tunnel.start_clocks() }
      tunnel.limit = limit
      if limit is none {
        for edit end in tunnel.ends { end.is_silent = false }
      }

      @end_if_well(name)
    }
    :reset(name, side) => {
      edit end = @tunnels[Int(name)].ends[Int(side)]
      end = ModelEnd { ..end, event: none, highest: 0, keys: [] }
      @end_if_well(name)
    }
    :set_duty(who, is_on) => if is_on {
      @come_on_duty(who)
    } else {
      @on_duty.retain(it => it != who)
    }
    :remove_tunnel(name) => {
      @end_disagreement(name, "RESOLVED: tunnel {name} was removed")
      @tunnels[Int(name)].is_removed = true
    }
    :remove_ann => @operators.retain(who => who != :ann)
    :lose_power => for edit tunnel in @tunnels { tunnel.start_clocks() }
    :set_relay(_) | :refuse_ann_for_a_while => {}
  }
}

fn subjects_sent(since: Checkpoint, who: Who, name: Name) -> List<Text> {
  distinct_emails_to(since, who.name, name.name).map(email => copy email.header("subject"))
}

// The model doesn't know when the relay is tried, so this looks at what Ann had been sent.
fn Model.waits_only_for_ann(self, since: Checkpoint, name: Name) -> Bool {
  tunnel = @tunnels[Int(name)]
  tunnel.pauses_apart >= 2
    and tunnel.alerted == [:ann]
    and subjects_sent(since, :ann, name) != @owed(:ann, name)
}

fn alert_in_place_of_ann(edit model: Model, since: Checkpoint) {
  for name in Name.all {
    if model.waits_only_for_ann(since, name) {
      model.alert(name)
      wait(100ms)  // for the timer
    }
  }
}

// It lasts long enough for an alert to fail, and the relay then takes all that's waiting.
fn refuse_ann_for_a_while(edit model: Model, since: Checkpoint) {
  set_peer("smtp", :ok)
  refuse("ann", 554)
  wait(25m, jumps: 25)
  for _ in 0..4 { model.pass_time() }
  for name in Name.all {
    if model.waits_only_for_ann(since, name) { model.pass_on(name) }
  }

  set_peer("smtp", :ok)
  wait(3m)
}

fn compare_with_model(steps: [Step]) {
  with_server(() => {
    admin = log_in("admin")
    ids: [Text; 3] = [
      admin.get("/operators").text_at("operators.0.id"),
      add_operator(admin, "ann").id,
      add_operator(admin, "bo").id,
    ]

    tunnels = Name.all.map(name => established_tunnel(admin, name.name))
    since = checkpoint()
    var model = Model {}, live = admin.stream("/board/events"), shown = admin.get("/board").body
    _ = live.read_for(100ms)
    for step in steps {
      match step.action {
        :hear(name, side, event, generation) => {
          end = if side is :a { tunnels[Int(name)].a } else { tunnels[Int(name)].b }
          status = report(end, event.name, generation).status()
          expect status == if model.tunnels[Int(name)].is_removed { 401 } else { 200 }
        }
        :beat(name, side, is_current) => {
          end = if side is :a { tunnels[Int(name)].a } else { tunnels[Int(name)].b }
          last = model.tunnels[Int(name)].ends[Int(side)]
          generation = if is_current { last.highest } else { last.highest + 1 }
          reply = heartbeat(end, (last.event else :closed).name, generation)
          if model.tunnels[Int(name)].is_removed {
            expect reply.status() == 401
          } else {
            expect reply.json_at("current") == "{is_current and last.event is not none}"
          }
        }
        :set_limit(name, some(limit)) => _ = set_limit(admin, tunnels[Int(name)].id, limit.seconds)
        :set_limit(name, none) => _ = admin.delete("/tunnels/{tunnels[Int(name)].id}/silence_limit")
        :reset(name, side) =>
          _ = admin.post("/tunnels/{tunnels[Int(name)].id}/ends/{side}/reset", "")
        :set_duty(who, is_on) => if model.operators.has(who) {
          Person { id: ids[Int(who)], client: admin }.set_duty(is_on)
        }
        :remove_tunnel(name) => _ = admin.delete("/tunnels/{tunnels[Int(name)].id}")
        :remove_ann => _ = admin.delete("/operators/{ids[Int(Who.ann)]}")
        :set_relay(is_up) => set_peer("smtp", if is_up { :ok } else { :down })
        :refuse_ann_for_a_while => {
          refuse_ann_for_a_while(edit model, since)
          live = admin.stream("/board/events")
        }
        :lose_power => {
          power_loss()
          start([])
          live = admin.stream("/board/events")
        }
      }

      model.act(step.action)
      if step.action is :remove_ann { alert_in_place_of_ann(edit model, since) }
      if step.then_pauses {
        wait(pause)
        model.pass_time()
      }

      // A board that has changed was announced. It's read again, since an email may just have gone.
      board = admin.get("/board").body
      expect not live.read_for(200ms).is_empty() or board == shown
      shown = admin.get("/board").body
      for name in Name.all {
        expect board.contains(name.name) == model.tunnels[Int(name)].disagrees()
      }

      expect board.count("Alerted") == model.tunnels.count(tunnel => tunnel.pauses_apart >= 2)
      expect board.count("silent since")
        == model.tunnels
          .filter(tunnel => not tunnel.is_removed)
          .sum(tunnel => tunnel.ends.count(end => end.is_silent))
    }

    set_peer("smtp", :ok)
    wait(3m)
    for _ in 0..4 { model.pass_time() }
    for who in Who.all {
      for name in Name.all {
        owed = model.owed(who, name)
        sent = subjects_sent(since, who, name)

        // A removed operator isn't sent what was still waiting.
        expect sent == if model.operators.has(who) { owed[..] } else { owed.first_items(sent.size) }
      }
    }
  })
}

test "the server's emails and page are the model's" (steps: Steps) {
  set_time_limit(5m)
  compare_with_model(steps)
}

// Generated steps seldom get this far.
test "two disagreements overlap, through a change of shift, an outage and a removal" {
  actions: [Action] = [
    :set_duty(:ann, true),
    :hear(:north, :a, :closed, 5),
    :set_relay(is_up: false),
    :hear(:south, :b, :established, 7),
    :set_duty(:bo, true),
    :lose_power,
    :hear(:north, :b, :closed, 5),
    :hear(:north, :a, :rekeyed, 6),
    :set_duty(:bo, false),
    :set_relay(is_up: true),
    :remove_ann,
    :remove_tunnel(:north),
    :hear(:south, :a, :draining, 7),
  ]
  compare_with_model(actions.map(action => Step { action, then_pauses: true }))
}

test "an operator is removed with one of their two alerts still waiting" {
  actions: [Action] = [
    :set_duty(:ann, true),
    :hear(:north, :a, :closed, 5),
    :hear(:south, :a, :closed, 5),
    :set_relay(is_up: false),
    :set_duty(:bo, each(false, true)),
    :remove_ann,
    :lose_power,
    :hear(:north, :b, :closed, 5),
    :hear(:south, :b, :closed, 5),
  ]
  compare_with_model(actions.map(action => Step { action, then_pauses: true }))
}

test "of two alerts, the one that the relay never took is passed on" {
  actions: [Action] = [
    :set_duty(:ann, true),
    :hear(:north, :a, :closed, 5),
    :hear(:south, :a, :closed, 5),
    :set_relay(is_up: false),
    :refuse_ann_for_a_while,
    each(Action.remove_ann, Action.lose_power),
    :hear(:north, :b, :closed, 5),
    :remove_tunnel(:south),
  ]
  compare_with_model(actions.map(action => Step { action, then_pauses: true }))
}

test "silence, reports and resets take turns to keep one disagreement open" {
  actions: [Action] = [
    :set_limit(:north, each(Limit.all)),
    :beat(:north, :a, is_current: true),
    :hear(:north, :a, :closed, 6),
    each(Action.lose_power, Action.refuse_ann_for_a_while),
    :beat(:north, :b, is_current: true),
    :reset(:north, :a),
    :set_limit(:north, none),
    each(Action.reset(:north, :b), Action.hear(:north, :a, :draining, 5)),
    :set_limit(:north, :short),
    :set_duty(:bo, true),
    :beat(:north, :a, is_current: false),
    each(Action.set_limit(:north, none), Action.remove_tunnel(:north)),
  ]
  compare_with_model(actions.map(action => Step { action, then_pauses: true }))
}

test "shifts change while two alerts are open, and an operator comes back to theirs" {
  actions: [Action] = [
    :set_duty(:ann, true),
    :hear(:north, :a, :closed, 5),
    :hear(:south, :a, :closed, 5),
    :set_relay(is_up: each(false, true)),
    :set_duty(:bo, true),
    :set_duty(:ann, false),
    :set_duty(:ann, true),
    each(Action.remove_ann, Action.lose_power, Action.refuse_ann_for_a_while),
    :hear(:north, :b, :closed, 5),
    :set_duty(:admin, true),
    :remove_tunnel(:south),
  ]
  compare_with_model(actions.map(action => Step { action, then_pauses: true }))
}
