import ../art/craft { Emblem }
import ../rules/dates { month_and_year }
import ../rules/ranks { earned_rank, final_rank }
import ../session { Decision }
import ../words { money }
import ./broken_promises { BrokenPromiseCount }
import ./tally { VoucherTally }

pub view Ending() {
  <section class="panel ending" aria-label="How it ended" tabindex="-1" autofocus>
    <div class="parade">
      for balloon in session.company.herd { <Emblem balloon={balloon}/> }
    </div>
    if session.company.stage is :bust {
      <h2>"All hot air"</h2>
      <p>
        "The cash ran out in {month_and_year(session.company.week - 1)}, and the bank has led the herd away."
      </p>
    } else {
      <Award worth={session.company.worth()}/>
    }
    <BrokenPromiseCount/>
    <VoucherTally/>
    <button
      class="primary"
      on.click={start_again(:start_in_new_weather, "Play again in new weather?")}
    >
      "Play again in new weather"
    </button>
    <button on.click={start_again(:start_in_same_weather, "Try the same weather again?")}>
      "Try the same weather again"
    </button>
  </section>
}

fn start_again(decision: Decision, title: Text) {
  detail = "This ending and its accounts will be gone for good."
  session.confirm(decision, title, detail, "Start again")
}

view Award(worth: Int) {
  earned = earned_rank(worth)
  rank = final_rank(earned, session.company.book)

  <h2>{rank.title}</h2>
  <p>
    "You retire worth "<b>{money(worth)}</b>"."
    if rank != earned {
      " Broken promises cost you “{earned.title}”."
    } else if earned.next() is some(next) {
      " It takes {money(next.least_worth)} to be “{next.title}”."
    }
  </p>
}
