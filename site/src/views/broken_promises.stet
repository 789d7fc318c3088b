// The count of vouchers that expired unflown, for the promises panel and the ending.
import ../rules/ranks { broken_promises }
import ../session

pub view BrokenPromiseCount() {
  if broken_promises(session.company.book) is some(broken) {
    <div class="broken">
      "Broken promises: {broken.count.with_commas()} of {broken.sold.with_commas()} "
      "({broken.percent}%)."
    </div>
  }
}
