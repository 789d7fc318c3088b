// The buttons that rescue a promise before it's broken.
import ../rules/remedies { Quote }
import ../rules/vouchers { apology_per_week, buy_back_premium }
import ../session
import ../words { money }

pub view Remedies() {
  if session.extension.count > 0 or session.buy_back.count > 0 {
    <div class="remedies">
      <Remedy verb="Extend" quote={session.extension} on.press={session.play(:extend)}/>
      <Remedy verb="Buy back" quote={session.buy_back} on.press={ask_to_buy_back()}/>
    </div>
  }
}

view Remedy(verb: Str, quote: Quote, on.press) {
  if quote.count > 0 {
    <button disabled={not quote.can_be_taken(session.company.cash)} on.click={on.press()}>
      "{verb} {quote.count.with_commas()} for {money(quote.cost)}"
    </button>
  }
}

fn ask_to_buy_back() {
  quote = session.buy_back
  title = "Buy back {quote.count.with_noun("voucher", "vouchers")}?"
  detail = "You'll pay {money(quote.cost)} now. Each holder gets their money back, "
    + "{money(apology_per_week)} for each week of waiting, and {money(buy_back_premium)}."
  session.confirm(:play(:buy_back), title, detail, "Buy back")
}
