// What an administrator sees. A reply is any number of indented lines, and then one that begins
// with "ok" or "error".
import ./agreement { Agreement, Poll }
import ./changes { Batch, Preview }
import ./confirmation { idle_minutes }
import ./domain { Domain }
import ./edition { Edition }
import ./follows { Follow }
import ./lists { Difference, Lists }
import ./policy { Policy, Ruling, Severity }
import ./proposals { Proposal }
import ./protocol
import ./review { Review }
import ./state { State }
import ./tally { needed_support }

pub fn ok(summary: Str, lines: [Text] = []) -> Text { "{indented(lines)}ok {summary}\n" }

pub fn error(message: Str) -> Text { "error {message}\n" }

fn indented(lines: [Text]) -> Text { lines.map(line => "  {line}\n").join("") }

pub fn help() -> Text {
  lines = protocol.manual.map(((form, purpose)) => "{form.pad_end(28)}{purpose}")
  ok(lines.size.with_noun("command", "commands"), lines)
}

// ## Follows

pub fn follow_list(follows: [Follow]) -> Text {
  follow_lines(follows) + ok(follows.size.with_noun("follow", "follows"))
}

pub fn follows_pasted(pasted: Int, left_out: Int) -> Text {
  recorded = "recorded {(pasted - left_out).with_noun("follow", "follows")}"
  ok(
    if left_out == 0 { recorded } else { "{recorded}; left out {left_out} with suspended domains" }
  )
}

fn follow_lines(follows: [Follow]) -> Text {
  claim result == listing(follows)

  var text = ""
  for follow in follows {
    verb = if follow.is_inbound { "is followed by" } else { "follows" }
    text.add("  {follow.member} {verb} {follow.user}@{follow.host}\n")
  }

  text
}

// A line for each follow, in order, that names both its ends and says which follows which.
spec fn listing(follows: [Follow]) -> [u8] {
  follows.flat_map(follow => {
    verb = if follow.is_inbound { " is followed by ".bytes } else { " follows ".bytes }
    "  ".bytes + follow.member.bytes + verb + follow.user.bytes + ['@'] + follow.host.bytes + ['\n']
  })
}

// ## Lists

pub fn subscription_list(lists: Lists) -> Text {
  lines = lists.subscriptions.all().to_list().map(((name, list)) => {
    partners = lists.ties.partners(name)
    ties = if partners.is_empty() { "" } else { ", tied to {partners.join(" and ")}" }
    "{name}: trust {list.trust}, edition {list.edition}, {entry_count(list.size)}{ties}"
  })

  ok(lines.size.with_noun("list", "lists"), lines)
}

pub fn edition_pasted(edition: Edition, difference: Difference) -> Text {
  Difference { added, changed, dropped, lookalikes } = difference
  originals = lookalikes.latest.map(other => "{other}")
    + lookalikes.earlier.map(other => "an earlier edition of {other}")
  var notes = originals.map(original => "it looks like {original}, so the two are tied")
  if edition.masked > 0 {
    notes.push("left out {entry_count(edition.masked)} with a masked name")
  }

  size = entry_count(edition.entries.size)
  ok("{size}: {added} added, {changed} changed, {dropped} dropped", notes)
}

fn entry_count(count: Int) -> Text { count.with_noun("entry", "entries") }

fn vote_lines(poll: Poll) -> List<Text> {
  tally = poll.tally
  var lines = List<Text>()
  for index, vote in tally.votes {
    is_echo = vote.severity is not :allow and not tally.counts(index, vote.severity)
    remark = if is_echo { " (not counted: it's tied to one that is)" } else { "" }
    lines.push("{vote.list}, trust {vote.trust}, says {vote.severity.name}{remark}")
  }

  if lines.is_empty() { return lines }
  totals = "{tally.support(:suspend)} to suspend, {tally.support(:silence)} to silence"
  lines.push("support: {totals}, {needed_support} needed")
  if poll.agreement is some(agreement) { lines.push(agreement_line(agreement)) }
  lines
}

fn agreement_line(agreement: Agreement) -> Text {
  Agreement { domain, severity, tally } = agreement
  support = "{tally.support(severity)} to {severity.name}"
  "the lists agree on {domain}, with {support}, which holds here too"
}

// ## The policy

pub fn policy_list(policy: Policy) -> Text {
  lines = policy.rulings().map(ruling_line)
  ok("{lines.size.with_noun("rule", "rules")} in force", lines)
}

pub fn explanation(state: State, name: Domain) -> Text {
  var lines = vote_lines(state.lists.poll(name))
  lines.push(state.policy.ruling(name).map(ruling_line) else "no rule covers it")
  ok(standing(name, state.policy.severity(name)), lines)
}

fn standing(name: Domain, severity: Severity) -> Text { "{name} is {severity.participle}" }

fn ruling_line(ruling: Ruling) -> Text {
  Ruling { domain, rule, is_local } = ruling
  origin = if is_local { "decided" } else { "imported" }
  reason = if rule.reason.is_empty() { "" } else { ": {rule.reason}" }
  "{rule.severity.name} {domain} ({origin} by {rule.admin}{reason})"
}

// ## Exporting

const csv_header = "#domain,#severity,#reject_media,#reject_reports,#public_comment,#obfuscate"

pub fn csv_export(rows: [Ruling]) -> Text {
  "  {csv_header}\n" + ok(rows.size.with_noun("row", "rows"), rows.map(csv_line))
}

// No domain has a character that would need quoting.
fn csv_line(row: Ruling) -> Text {
  severity = if row.rule.severity is :allow { "noop" } else { row.rule.severity.name }
  "{row.domain},{severity},false,false,,false"
}

// ## Proposals

pub fn proposal_list(proposals: [Proposal]) -> Text {
  proposal_lines(proposals) + ok(proposal_count(proposals))
}

fn proposal_lines(proposals: [Proposal]) -> Text { indented(proposals.map(proposal_line)) }

fn proposal_count(proposals: [Proposal]) -> Text {
  proposals.size.with_noun("proposal", "proposals")
}

pub fn proposal_under_review(
  notes: [Text],
  review: Review,
  proposal: Proposal,
  poll: Poll,
  cut: [Follow],
) -> Text {
  var lines = copy notes
  lines.push("== {review.passed} of {review.agenda.size}: {proposal_line(proposal)}")
  lines.append(vote_lines(poll))
  total = "  This would cut {losses(cut)}.\n"
  indented(lines) + follow_lines(cut) + total + ok("type accept, reject or skip")
}

fn proposal_line(proposal: Proposal) -> Text {
  "{proposal.to.name} {proposal.domain} (now {proposal.from.participle})"
}

// ## Changes

pub fn change_made(done: Preview) -> Text {
  ok(change_summary(done), done.overruled.map(name => "this replaces the imported rule on {name}"))
}

pub fn change_summary(done: Preview) -> Text {
  summary = standing(done.change.domain(), done.after)
  if done.cut.is_empty() { summary } else { "{summary}; cut {losses(done.cut)}" }
}

pub fn batch_summary(done: Batch) -> Text {
  "accepted {proposal_count(done.proposals)}; cut {losses(done.cut)}"
}

fn losses(cut: [Follow]) -> Text {
  if cut.is_empty() { return "no follows" }
  members = Set.of(cut.map(follow => follow.member))
  "{cut.size.with_noun("follow", "follows")} of {members.size.with_noun("member", "members")}"
}

// ## Asking to confirm
// `has_changed` says that a `confirm` found something other than what had been shown.

// Whether a reply lists just these follows, goes straight on to its warning and ends with the code.
pub spec fn asks_to_confirm_suspension(reply: [u8], cut: [Follow], code: [u8]) -> Bool {
  ((listing(cut) + "  In force now: ".bytes).is_prefix_of(reply)
      or (listing(cut) + "  Suspending ".bytes).is_prefix_of(reply))
    and reply.ends_with(" confirm ".bytes + code + ['\n'])
}

pub fn suspension_request(preview: Preview, code: Str, has_changed: Bool) -> Text {
  claim asks_to_confirm_suspension(result, preview.cut, code)

  prompt = "nothing is suspended yet; type cancel, or confirm {code}"
  suspension_warning(preview) + last_line(prompt, has_changed)
}

fn suspension_warning(preview: Preview) -> Text {
  var text = follow_lines(preview.cut)
  if preview.before is some(ruling) { text += "  In force now: {ruling_line(ruling)}\n" }
  text + "  Suspending {preview.change.domain()} cuts {losses(preview.cut)}. {cautions()}"
}

// Whether a reply lists just a batch's proposals and then its follows, goes straight on to its
// warning and ends with the code.
pub spec fn asks_to_confirm_batch(reply: [u8], batch: Batch, code: [u8]) -> Bool {
  follows = if batch.has_follows_on_record {
    listing(batch.cut)
  } else {
    "  No follows are on record.\n".bytes
  }

  (batch.has_follows_on_record or batch.cut.is_empty())
    and (proposal_lines(batch.proposals).bytes + follows + "  Accepting ".bytes).is_prefix_of(reply)
    and reply.ends_with(" confirm ".bytes + code + ['\n'])
}

pub fn batch_request(batch: Batch, code: Str, has_changed: Bool) -> Text {
  claim asks_to_confirm_batch(result, batch, code)

  follows = if batch.has_follows_on_record {
    follow_lines(batch.cut)
  } else {
    "  No follows are on record.\n"
  }

  prompt = "nothing is accepted yet; type cancel, hold DOMAIN, or confirm {code}"
  proposal_lines(batch.proposals) + follows + batch_warning(batch) + last_line(prompt, has_changed)
}

pub fn empty_batch(batch: Batch, has_changed: Bool) -> Text {
  last_line("nothing to accept; {batch.left_out.with_commas()} left out", has_changed)
}

fn batch_warning(batch: Batch) -> Text {
  counts = [Severity.suspend, :silence, :allow].map(severity => {
    "{batch.proposals.count(proposal => proposal.to == severity).with_commas()} to {severity.name}"
  })

  "  Accepting {proposal_count(batch.proposals)}: {counts.join(", ")}; "
    + "{batch.left_out.with_commas()} left out.\n  This cuts {losses(batch.cut)}. {cautions()}"
}

fn cautions() -> Text {
  "No cut can be undone.\n  This expires if you're idle for {idle_minutes} minutes.\n"
}

fn last_line(summary: Str, has_changed: Bool) -> Text {
  if has_changed { error("this has changed since you saw it; {summary}") } else { ok(summary) }
}
