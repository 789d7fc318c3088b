// The one thing that most needs the player's attention.
import ./balloons { Balloon }
import ./dates { closing_week, month_of, weeks_per_month }
import ./estimates { Estimate }
import ./game { Game }
import ./gauge
import ./remedies { buy_back_quote, extension_quote }

pub table Advice  | is_warning: Bool | text: Str {
  welcome         | false            | "Sell vouchers, spend the cash on more balloons, and be worth all you can by October of year 3. Anyone you don't fly in time gets a refund."
  low_cash        | true             | "Cash won't cover the next month's bills and refunds without new sales. If it drops below zero, you're bust."
  short_of_pilots | true             | "A balloon without a pilot stays on the grass. Hire one under Herd."
  oversold        | true             | "You've promised more than the mornings can deliver."
  spare_pilots    | false            | "You're paying more pilots than you have balloons."
  closing         | false            | "Every voucher expires when you close at the end of October. Stop selling in time to fly them."
  christmas       | false            | "Christmas sells three times the vouchers, just as the calm mornings run out."
  shop_shut       | false            | "The shop is shut, and there are seats to spare."
  can_grow        | false            | "You can afford another balloon. Animals sell vouchers, and plain ones clear the queue on breezy days."
  steady          | false            | "Passengers start to grumble after six months, and cool mornings lift more of them."
}

// It asks for a month's bills even when less than a month is left, since that covers the coming
// weekend's gas. The herd can only pay for what falls due at closing.
pub fn is_short_of_cash(company: Game) -> Bool {
  expiring = company.book.waiting().filter(it => it.expires_on < company.week + weeks_per_month)
  spare = company.cash - weeks_per_month * company.weekly_overhead()
  before_closing = expiring.filter(it => it.expires_on < closing_week)
  if company.week < closing_week and spare < before_closing.sum(it => it.refund()) { return true }
  spare + company.herd_value() < expiring.sum(it => it.refund())
}

pub fn advise(company: Game, estimate: Estimate) -> Advice {
  if is_short_of_cash(company) { return :low_cash }
  if company.pilots < company.herd.size { return :short_of_pilots }
  if gauge.is_red(estimate) { return :oversold }
  if company.pilots > company.herd.size { return :spare_pilots }
  if company.history.is_empty() { return :welcome }
  if closing_week - company.week < 6 * weeks_per_month { return :closing }
  if month_of(company.week) is :october | :november { return :christmas }
  if not company.offer.is_on_sale and 3 * company.book.tally().waiting < estimate.seats {
    return :shop_shut
  }

  if can_buy_a_balloon(company) { :can_grow } else { :steady }
}

fn can_buy_a_balloon(company: Game) -> Bool { Balloon.all.any(it => company.allows(:buy(it))) }

// The advice on overselling goes on to suggest what the player can do now, if anything.
pub fn Advice.in_full(self, company: Game, estimate: Estimate) -> Text {
  if self is not :oversold { return @text }

  var ways = List<Text>()
  if extension_quote(company).can_be_taken(company.cash) { ways.push("extend") }
  if buy_back_quote(company, estimate).can_be_taken(company.cash) { ways.push("buy back") }
  if company.expected_sales(company.week) > 0.0 { ways.push("sell less") }
  if can_buy_a_balloon(company) { ways.push("add a balloon") }

  last = ways.pop() else return @text
  choices = if ways.is_empty() { last } else { "{ways.join(", ")} or {last}" }
  "{@text} You could {choices}."
}
