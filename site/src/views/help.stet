import widgets/dialog
import ../rules/ranks { percent_per_rank }
import ../rules/remedies { extension_fee }
import ../rules/reporter { reporter_weight }
import ../rules/reviews { reviews_per_story }
import ../rules/vouchers { apology_per_week, buy_back_premium, extension_weeks }
import ../words { money }

// `children` lists the keyboard shortcuts.
pub view Help(children: view(), on.close) {
  <dialog.Dialog aria-label="How to play" on.close={on.close()}>
    <div class="stack">
      <h2 tabindex="-1" autofocus>"How to play"</h2>
      <p>
        <b>"Be worth all you can by the end of October, year 3. "</b>
        "Vouchers bring in cash at once, to spend on balloons and pilots. If a weekend leaves your "
        "cash below zero before then, you're bust. Starting again throws your game away, finished or "
        "not, so you're asked first."
      </p>
      <p>
        <b>"Each voucher is a flight you owe. "</b>
        "If it expires unflown, you refund it, add {money(apology_per_week)} for each week of "
        "waiting, and get a one-star review. All of them expire when you close."
      </p>
      <p>
        <b>"Balloons fly on Saturday and Sunday mornings. "</b>
        "Each needs a pilot, no rain, and a wind within its own limit. Animals sell best and need "
        "the gentlest wind. Pilots take the most appealing balloon that can fly."
      </p>
      <p>
        <b>"The longest wait boards first, "</b>
        "among those who are free that weekend and fit the lift that's left. Warm air lifts less, so "
        "July's baskets hold fewer people than March's."
      </p>
      <p>
        <b>"Extend the vouchers that are due soon, "</b>
        "which expire on one of the next four weekends. For {money(extension_fee)} each, they get "
        "{extension_weeks} more weekends, but never past closing. They keep their place in the "
        "queue, and the apology runs to the new date. "
        "A voucher is only extended once, and only if it gains a weekend that its holder has free."
      </p>
      <p>
        <b>"Buy back while the gauge is red. "</b>
        "That refunds everyone who isn't due soon, and whom average weather can't seat in full. "
        "Each costs their price, {money(apology_per_week)} for each week of waiting and "
        "{money(buy_back_premium)}, and writes no review. Either remedy is for all of them or none, "
        "needs the cash now, and goes in the next weekend's accounts."
      </p>
      <p>
        <b>"Run pauses for a warning. "</b>
        "That's whenever a weekend turns the gauge red, even one that you fly by hand, and whenever "
        "a weekend or a move of yours brings on the cash warning. Press Run again to carry on."
      </p>
      <p>
        <b>"Broken promises cost you rank. "</b>
        "A voucher that expires unflown is one, and a voucher that's bought back isn't. You retire "
        "one rank lower for each full {percent_per_rank}% of all that you sold."
      </p>
      <p>
        <b>"Invite the reporter to lift your rating. "</b>
        "It's free, once a year, and the local paper's story counts as {reviews_per_story} five-star "
        "reviews. The reporter takes nobody's seat, and rides in the next basket that goes up with "
        "{reporter_weight} kg to spare, so a long queue can mean a long wait. The invitation stands "
        "until then, and no balloon launches for the reporter alone."
      </p>
      children()
      <button class="primary" on.click={on.close()}>"Back to the field"</button>
    </div>
  </dialog.Dialog>
}
