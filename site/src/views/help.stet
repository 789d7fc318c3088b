import widgets/dialog
import ../rules/vouchers { apology_per_week }
import ../words { money }

// `children` lists the keyboard shortcuts.
pub view Help(children: view(), on.close) {
  <dialog.Dialog aria-label="How to play" on.close={on.close()}>
    <div class="stack">
      <h2 tabindex="-1" autofocus>"How to play"</h2>
      <p>
        <b>"Be worth all you can by the end of October, year 3. "</b>
        "Vouchers bring in cash at once, to spend on balloons and pilots. If a weekend leaves your "
        "cash below zero before then, you're bust."
      </p>
      <p>
        <b>"Each voucher is a flight you owe. "</b>
        "If it expires unflown, you refund it, add {money(apology_per_week)} for each week of "
        "waiting, and get a one-star review. All of them expire when you close."
      </p>
      <p>
        <b>"Balloons fly on Saturday and Sunday mornings. "</b>
        "Each needs a pilot, no rain, and a wind within its own limit. Animals sell best and need "
        "the gentlest wind. Pilots take the most appealing balloon that can fly."
      </p>
      <p>
        <b>"The longest wait boards first, "</b>
        "among those who are free that weekend and fit the lift that's left. Warm air lifts less, so "
        "July's baskets hold fewer people than March's."
      </p>
      children()
      <button class="primary" on.click={on.close()}>"Back to the field"</button>
    </div>
  </dialog.Dialog>
}
