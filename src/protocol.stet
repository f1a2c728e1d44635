// Reads requests and words replies. README.md lists them.
import ./callers { Role }
import ./handhelds { Status }
import ./line { Waiter }
import ./names { Name, VisitorName }
import ./offers { Offer, OfferId, Verdict }
import ./refusal { Refusal }
import ./roster { Escort, Roster, Visit, VisitId, Visitor }
import ./zones { Zones }

pub type Request =
  | request_escort(zones: Zones, visitor: VisitorName)
  | end_visit(id: VisitId)
  | check_in
  | check_out
  | watch
  | accept(id: OfferId)
  | decline(id: OfferId)
  | set_clearances(escort: Name, clearances: Zones)
  | take_off_duty(escort: Name)
  | remove(escort: Name)
  | hand_over(id: VisitId, escort: Name)
  | list_roster
  | list_waiting
  | list_visits
  | list_offers

pub table may_make(role: Role, request: Request) -> Bool {
  :kiosk    | :request_escort(_, _) => true
  _         | :end_visit(_)         => true  // The roster checks whose visit it is.
  :escort   | :check_in             => true
  :escort   | :check_out            => true
  :escort   | :watch                => true
  :escort   | :accept(_)            => true
  :escort   | :decline(_)           => true
  :security | :set_clearances(_, _) => true
  :security | :take_off_duty(_)     => true
  :security | :remove(_)            => true
  :security | :hand_over(_, _)      => true
  _         | :list_visits          => true  // Each caller sees only their own.
  _         | :list_offers          => true
  :security | :list_waiting         => true
  :security | :list_roster          => true
  _         | _                     => false
}

// Returns the token in a connection's first line, which is all that follows AUTH.
pub fn parse_sign_in(line: [u8]) -> Text {
  text = line.utf8() else fail Refusal.sign_in_first
  ["AUTH", _, ..] = text.words().list() else fail Refusal.sign_in_first
  text.trim().trim_prefix("AUTH").trim()
}

pub fn parse(line: [u8]) -> Request {
  text = line.utf8() else fail Refusal.unknown_command
  words = text.words().list()
  match words {
    ["REQUEST", zones, ..] => :request_escort(parse_zones(zones), parse_visitor_name(words[2..]))
    ["END", id] => :end_visit(parse_visit_id(id))
    ["CHECKIN"] => :check_in
    ["CHECKOUT"] => :check_out
    ["WATCH"] => :watch
    ["ACCEPT", id] => :accept(id)
    ["DECLINE", id] => :decline(id)
    ["CLEARANCES", escort, zones] => :set_clearances(parse_name(escort), parse_zones(zones))
    ["OFFDUTY", escort] => :take_off_duty(parse_name(escort))
    ["REMOVE", escort] => :remove(parse_name(escort))
    ["HANDOVER", id, escort] => :hand_over(parse_visit_id(id), parse_name(escort))
    ["ROSTER"] => :list_roster
    ["WAITING"] => :list_waiting
    ["VISITS"] => :list_visits
    ["OFFERS"] => :list_offers
    [word, ..] if is_command(word) => fail Refusal.bad_arguments
    else => fail Refusal.unknown_command
  }
}

fn is_command(word: Str) -> Bool {
  word is "REQUEST" | "END" | "CHECKIN" | "CHECKOUT" | "WATCH" | "CLEARANCES" | "OFFDUTY" | "REMOVE"
    | "ROSTER" | "WAITING" | "VISITS" | "OFFERS" | "ACCEPT" | "DECLINE" | "HANDOVER"
}

fn parse_name(word: Str) -> Name { Name.of(word) else fail Refusal.bad_arguments }

fn parse_visit_id(word: Str) -> VisitId {
  VisitId(word.parse_digits(10) else fail Refusal.bad_arguments)
}

fn parse_visitor_name(words: [Str]) -> VisitorName {
  VisitorName.of(words.join(" ")) else fail Refusal.bad_arguments
}

fn parse_zones(word: Str) -> Zones { zones.parse(word) else fail Refusal.bad_arguments }

pub fn status_notice(status: Status) -> Text {
  match status {
    :off_duty => "STATUS off"
    :free => "STATUS free"
    :away => "STATUS away"
    :on_visit(visit) => "STATUS visit {Int(visit.id)} {visitor_text(visit.visitor)}"
    :offered(id, visitor) => "STATUS offer {id} {visitor_text(visitor)}"
  }
}

pub fn acceptance_reply(verdict: Verdict) -> Text {
  match verdict {
    :begun(visit) => "OK {Int(visit)}"
    :withdrawn => "ERR {Refusal.no_such_offer.name}"
    :not_saved => "ERR unavailable"
    :unknown => "ERR outcome_unknown"
  }
}

pub fn roster_listing(roster: Roster, away: Set<Name>) -> Text {
  listing(roster.escorts.map((name, escort) => escort_row(name, escort, away.has(name))).sorted())
}

fn escort_row(name: Name, escort: Escort, is_away: Bool) -> Text {
  duty = if not escort.is_on_duty { "off" } else if is_away { "away" } else { "on" }
  "{name} {duty} {escort.clearances.key()}"
}

// The longest wait comes first.
pub fn waiting_listing(waiters: [Waiter], now: MonotonicTime) -> Text {
  listing(waiters.map(waiter => "{(now - waiter.since).seconds()} {visitor_text(waiter.visitor)}"))
}

pub fn visits_listing(visits: [(Name, Visit)]) -> Text {
  listing(visits.map(((escort, visit)) => "{Int(visit.id)} {escort} {visitor_text(visit.visitor)}"))
}

pub fn offers_listing(offers: [(Name, Offer)]) -> Text {
  listing(offers.map(((escort, offer)) => "{offer.id} {escort} {visitor_text(offer.visitor)}"))
}

// The name comes last, because it may have spaces in it.
fn visitor_text(visitor: Visitor) -> Text { "{visitor.kiosk} {visitor.zones.key()} {visitor.name}" }

fn listing(rows: [Text]) -> Text {
  var text = "OK {rows.size}"
  for row in rows { text.add("\n{row}") }

  text
}
