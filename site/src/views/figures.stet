import ../session
import ../words { money }

pub view Figures() {
  company = session.company

  <dl class="figures">
    <div><dt>"Cash"</dt><dd class.danger={company.cash < 0}>{money(company.cash)}</dd></div>
    <div><dt>"Flights owed"</dt><dd>{company.book.tally().waiting.with_commas()}</dd></div>
    <div
      tabindex="0"
      data-tip="Prompt flights in animals raise it, and long waits and refunds sink it. A better rating sells more."
    >
      <dt>"Rating"</dt>
      <dd>"{company.rating.to_fixed(1)} ★"</dd>
    </div>
    <div
      tabindex="0"
      data-tip="Your score: cash, plus {money(company.herd_value())} for the herd, less {money(company.owed())} of unflown vouchers."
    >
      <dt>"Worth"</dt>
      <dd class.danger={company.worth() < 0}>{money(company.worth())}</dd>
    </div>
  </dl>
}
