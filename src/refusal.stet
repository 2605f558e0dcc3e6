// Why a command was refused. A refused command changes nothing.
pub type Refusal =
  | unknown_command
  | usage(Text)
  | bad_domain
  | bad_follow
  | bad_reason
  | bad_list_name
  | bad_marker
  | bad_trust
  | bad_line(number: Int, problem: Text)
  | no_such_follow
  | no_such_list
  | already_subscribed
  | same_list
  | still_alike
  | suspended
  | no_such_decision
  | not_reviewing
  | outdated_proposal
  | nothing_to_confirm
  | wrong_code
  | expired
  | no_batch
  | nothing_held
  | busy
  | full(limit: Int, things: Text)

// A message never repeats unchecked input, which could hold a terminal's escape codes.
pub fn Refusal.message(self) -> Text {
  match self {
    :unknown_command => "there's no such command; try help"
    :usage(form) => "usage: {form}"
    :bad_domain => "a domain looks like bad.example, with any non-ASCII label in its xn-- form"
    :bad_follow => "a follow joins a member, like ann, and a remote account, like bob@far.example"
    :bad_reason => "a reason can't hold control characters"
    :bad_list_name => "a list's name is up to 32 letters, digits, dots, dashes and underscores"
    :bad_marker => "a marker is one word: end- and at least 12 ASCII letters or digits"
    :bad_trust => "trust is a whole number from 0 to 100"
    :bad_line(number, problem) => "line {number} {problem}, so none of the paste was taken"
    :no_such_follow => "there's no such follow"
    :no_such_list => "there's no subscription to that list"
    :already_subscribed => "there's already a subscription to that list"
    :same_list => "that takes two different lists"
    :still_alike => "their editions still look like copies"
    :suspended => "that account's domain is suspended"
    :no_such_decision => "there's no local decision on exactly that domain"
    :not_reviewing => "no proposal is in front of you; type review"
    :outdated_proposal => "that proposal no longer stands, so nothing changed; type skip or review"
    :nothing_to_confirm => "no suspension is waiting for you to confirm it"
    :wrong_code => "that isn't the code that was shown"
    :expired => "the confirmation expired while you were idle, so nothing was suspended"
    :no_batch => "no batch is waiting"
    :nothing_held => "that holds back nothing in this batch"
    :busy => "the server is busy or shutting down; try again"
    :full(limit, things) => "there's only room for {limit.with_commas()} {things}"
  }
}
