// Carries out the commands of an administrator who has signed in. A change gets its reply only
// once it's on disk.
import cores
import server/rules
import server/saved_state
import ./changes { Action, Batch, Change, Preview, Selection }
import ./confirmation { Confirmation, new_code }
import ./domain { Domain }
import ./edition { Edition }
import ./export { exported_rules }
import ./follows { parse_follows }
import ./lists { Lists }
import ./proposals { open_proposals, Proposal }
import ./protocol { Command, Paste }
import ./refusal { Refusal }
import ./review { Review }
import ./screens
import ./state { database, State }

// The two things that have to be confirmed.
type Plan = suspension(Preview) | batch(Batch)

// What has been shown to the administrator, and waits to be confirmed.
data Pending { shown: Plan, confirmation: Confirmation }

spec fn Pending.is_shown_in(self, reply: [u8]) -> Bool {
  match @shown {
    :suspension(preview) =>
      screens.asks_to_confirm_suspension(reply, preview.cut, @confirmation.code)
    :batch(batch) => screens.asks_to_confirm_batch(reply, batch, @confirmation.code)
  }
}

spec fn Pending.is_in_time(self, now: MonotonicTime) -> Bool {
  now - @confirmation.last_active < 2m
}

// Whether it's the right code, given in time.
spec fn Pending.is_confirmed_by(self, code: Str, now: MonotonicTime) -> Bool {
  code == @confirmation.code and @is_in_time(now)
}

// Whether it's the earlier one, with a command noted at `now` unless it had expired.
spec fn Pending.continues(self, earlier: Pending, now: MonotonicTime) -> Bool {
  Confirmation { code, last_active } = earlier.confirmation
  identical(@shown, earlier.shown)
    and @confirmation.code == code
    and @confirmation.last_active == if earlier.is_in_time(now) { now } else { last_active }
}

pub type Session { admin: Text, review: Review = Review([]), pending: Pending? = none }

pub fn Session.new(admin: Str) -> Session { Session { admin } }

// Returns the reply.
pub fn Session.run(edit self, command: Command, now: MonotonicTime) -> Text {
  // **Shown first.** Whatever is waiting was either waiting already, or is in this reply.
  claim if @pending is some(pending) {
    (old @pending is some(earlier) and pending.continues(earlier, now))
      or (succeeds and pending.is_shown_in(result))
  }

  // **Slips.** Only a `confirm` can be refused and still cost the caller what was waiting.
  claim if fails and command is not :confirm(_) and old @pending is some(earlier) {
    @pending is some(pending) and pending.continues(earlier, now)
  }

  // A change isn't reported as done unless the store has saved it.
  claim if succeeds { saved_state.Database.change never failed }
  claim if succeeds and command.is_change() { saved_state.Database.change returned _ }

  // A command about the lists saves nothing but the lists.
  claim if command is :subscribe(_, _)
      | :set_trust(_, _)
      | :unsubscribe(_)
      | :tie(_, _)
      | :untie(_, _) {
    save never called
  }

  // **Exporting changes nothing,** and keeps the caller's review and what's waiting.
  claim if command is :export { saved_state.Database.change never called }
  claim if command is :export {
    identical(@review, old @review) and (@pending is none) == (old @pending is none)
  }

  // Only `confirm CODE` goes ahead with a waiting suspension or batch.
  claim never uses changes.confirm except [Session.confirm]
  claim never uses changes.confirm_batch except [Session.confirm]
  claim if command is :confirm(_) { Session.confirm called }
  claim before Session.confirm(session, code, time) {
    command == :confirm(code)
      and time == now
      and if session.pending is some(pending) {
        old @pending is some(earlier) and pending.continues(earlier, now)
      } else {
        old @pending is none
      }
  }

  if edit @pending is some(pending) { pending.confirmation.note_activity(now) }

  match command {
    :help => screens.help()
    :quit => screens.ok("goodbye, {@admin}")
    :follow(follow) => {
      save(state => state.add_follow(follow))
      screens.ok("recorded")
    }
    :unfollow(follow) => {
      save(state => state.follows.remove(follow))
      screens.ok("removed")
    }
    :show_follows(none) => survey(state => screens.follow_list(state.follows.all()))
    :show_follows(some(domain)) => survey(state => screens.follow_list(state.follows.under(domain)))
    :subscribe(list, trust) => {
      save_lists(lists => lists.subscribe(list, trust))
      screens.ok("subscribed; give it its entries with: paste {list}")
    }
    :set_trust(list, trust) => {
      save_lists(lists => lists.set_trust(list, trust))
      screens.ok("{list} has trust {trust}")
    }
    :unsubscribe(list) => {
      save_lists(lists => lists.unsubscribe(list))
      screens.ok("unsubscribed")
    }
    :tie(list, other) => {
      save_lists(lists => lists.tie(list, other))
      screens.ok("tied")
    }
    :untie(list, other) => {
      save_lists(lists => lists.untie(list, other))
      screens.ok("untied")
    }
    :show_lists => screens.subscription_list(database.state().lists)
    :show_proposals(under) => survey(state => screens.proposal_list(open_proposals(state, under)))
    :review(under) => {
      @review = survey(state => Review(open_proposals(state, under)))
      @show_next_proposal([])
    }
    :accept => @request(:accept(@shown_proposal()))
    :reject(reason) => @request(:reject(@shown_proposal(), reason))
    :skip => @show_next_proposal(["skipped {@shown_proposal().domain}"])
    :batch(scope, under) => @request_batch(Selection { admin: @admin, scope, under })
    :hold(domain) => @hold(domain, now)
    :decide(domain, severity, reason) => @request(:decide(domain, severity, reason))
    :forget(domain) => @request(:forget(domain))
    :confirm(code) => @confirm(code, now)
    :cancel => {
      if @pending.take() is none { fail Refusal.nothing_to_confirm }
      screens.ok("canceled")
    }
    :show_policy => screens.policy_list(database.state().policy)
    :export => survey(state => screens.csv_export(exported_rules(state.policy)))
    :why(name) => screens.explanation(database.state(), name)
  }
}

// Returns the reply.
pub fn take_paste(paste: Paste, text: Str) -> Text {
  claim if succeeds { saved_state.Database.change returned _ }

  // An edition changes nothing but the lists.
  claim if paste is :edition(_) { save never called }

  match paste {
    :edition(name) => {
      list = protocol.read_list_name(name)
      edition = Edition.parse(text)
      screens.edition_pasted(edition, save_lists(lists => lists.replace_edition(list, edition)))
    }
    :follows => {
      follows = parse_follows(text)
      screens.follows_pasted(follows.size, save(state => state.add_follows(follows)))
    }
  }
}

// ## Reviewing

fn Session.shown_proposal(self) -> Proposal { @review.shown else fail Refusal.not_reviewing }

// `notes` says what became of the last one.
fn Session.show_next_proposal(edit self, notes: [Text]) -> Text {
  (review, reply) = survey(state => {
    next = @review.advanced(state)
    proposal = next.shown else return (next, screens.ok("nothing more to review", notes))
    preview = changes.preview(state, Change { admin: @admin, action: :accept(proposal) })
    poll = state.lists.poll(proposal.domain)
    (next, screens.proposal_under_review(notes, next, proposal, poll, preview.cut))
  })

  @review = review
  @drop_pending()
  reply
}

// ## Changing the policy

fn Session.request(edit self, action: Action) -> Text {
  change = Change { admin: @admin, action }
  match save(state => changes.request(edit state, change)) {
    :done(preview) => {
      @drop_pending()
      @report(preview)
    }
    :unconfirmed(preview) => @offer(:suspension(preview), has_changed: false)
  }
}

fn Session.report(edit self, done: Preview) -> Text {
  (admin, domain) = (done.change.admin, done.change.domain())
  Log.line("{admin} set {domain} to {done.after.name}; follows cut: {done.cut.size}")
  match done.change.action {
    :decide(_, _, _) | :forget(_) => screens.change_made(done)
    :accept(_) | :reject(_, _) => @show_next_proposal([screens.change_summary(done)]) catch :busy {
      screens.change_made(done)  // It's saved, so the reply mustn't be an error.
    }
  }
}

// ## Batches

fn Session.request_batch(edit self, selection: Selection) -> Text {
  batch = survey(state => changes.preview_batch(state, selection))
  @review = Review([])
  @offer(:batch(batch), has_changed: false)
}

fn Session.hold(edit self, held: Domain, now: MonotonicTime) -> Text {
  // A hold brings a new code, so it mustn't revive a batch that has expired.
  claim if succeeds { old @pending is some(pending) and pending.is_in_time(now) }

  // Holds add up, and one that's refused leaves the batch and its code as they were.
  claim if fails { identical(@pending, old @pending) }
  claim if succeeds and @pending is some(pending) {
    old @pending is some(earlier)
      and earlier.shown is :batch(whole)
      and pending.shown is :batch(batch)
      and batch.selection.holds == whole.selection.holds + [held]
  }

  some(Pending { shown: :batch(shown), confirmation }) = @pending else fail Refusal.no_batch
  if confirmation.has_expired(now) { fail Refusal.expired }
  rest = survey(state => changes.preview_hold(state, shown, held))
  @offer(:batch(rest), has_changed: false)
}

// ## Confirming
// A refused command has to leave what's waiting as it was. `offer` and `drop_pending` both get rid
// of it, so call them only after the last step that can be refused.

// Shows a plan, which waits in place of any other. An empty batch leaves nothing waiting.
fn Session.offer(edit self, plan: Plan, has_changed: Bool) -> Text {
  match plan {
    :suspension(preview) =>
      screens.suspension_request(preview, @await_confirmation(plan), has_changed)
    :batch(batch) if batch.proposals.is_empty() => {
      @drop_pending()
      screens.empty_batch(batch, has_changed)
    }
    :batch(batch) => screens.batch_request(batch, @await_confirmation(plan), has_changed)
  }
}

// Returns the code that confirms it.
fn Session.await_confirmation(edit self, shown: Plan) -> Text {
  claim @pending is some(pending)
    and any Clock.monotonic() returned now { pending.confirmation.last_active == now }

  code = new_code()
  @pending = Pending { shown, confirmation: Confirmation(code, Clock.monotonic()) }
  code
}

fn Session.drop_pending(edit self) { @pending = none }

fn Session.confirm(edit self, code: Str, now: MonotonicTime) -> Text {
  claim before changes.confirm(_, confirmed) {
    Confirmation.verify(code: code, now: now) returned _
      and old @pending is some(pending)
      and identical(pending.shown, Plan.suspension(confirmed))
      and pending.is_confirmed_by(code, now)
  }

  claim before changes.confirm_batch(_, confirmed) {
    Confirmation.verify(code: code, now: now) returned _
      and old @pending is some(pending)
      and identical(pending.shown, Plan.batch(confirmed))
      and pending.is_confirmed_by(code, now)
  }

  // The right code, given in time, is never refused.
  claim if old @pending is some(pending) and pending.is_confirmed_by(code, now) {
    saved_state.Database.change called
  }

  claim if succeeds {
    changes.confirm returned _ or changes.confirm_batch returned _
  }

  Pending { shown, confirmation } = copy @pending else fail Refusal.nothing_to_confirm
  confirmation.verify(code, now)
  @drop_pending()  // The code is used up, even if the change is then refused.
  match shown {
    :suspension(preview) => @confirm_suspension(preview)
    :batch(batch) => @confirm_batch(batch)
  }
}

fn Session.confirm_suspension(edit self, shown: Preview) -> Text {
  match save(state => changes.confirm(edit state, shown)) {
    :done(preview) => @report(preview)
    :unconfirmed(preview) => @offer(:suspension(preview), has_changed: true)
  }
}

fn Session.confirm_batch(edit self, shown: Batch) -> Text {
  match save(state => changes.confirm_batch(edit state, shown)) {
    :done(batch) => {
      summary = screens.batch_summary(batch)
      Log.line("{@admin} confirmed a batch: {summary}")
      screens.ok(summary)
    }
    :unconfirmed(batch) => @offer(:batch(batch), has_changed: true)
  }
}

// ## The store

// Runs a long read of the State, while other connections get their turns.
fn survey<T: Copy + Owned>(look: pure fn(State) -> T fails Refusal) -> T {
  state = database.state()
  cores.compute(() => look(state)) else fail Refusal.busy
}

// Runs `change` on a draft of the State, which is saved unless it fails.
fn save<T: Copy + Owned>(change: pure fn(edit State) -> T fails Refusal uses nothing) -> T {
  database.change(rules.no_caller(), (state, _) => change(edit state))
}

// A command about the lists is given nothing else to edit.
fn save_lists<T: Copy + Owned>(change: pure fn(edit Lists) -> T fails Refusal uses nothing) -> T {
  database.change(rules.no_caller(), (state, _) => change(edit state.lists))
}
