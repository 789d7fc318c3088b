// The buttons that rescue a promise before it's broken.
import ../session
import ../words { money }

pub view Remedies() {
  extension = session.extension

  if extension.count > 0 {
    <div class="remedies">
      <button
        disabled={not extension.can_be_taken(session.company.cash)}
        on.click={session.play(:extend)}
      >
        "Extend {extension.count.with_commas()} for {money(extension.cost)}"
      </button>
    </div>
  }
}
