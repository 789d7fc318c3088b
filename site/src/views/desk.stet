import widgets/tabs
import ./accounts { Accounts }
import ./calendar { Calendar }
import ./herd { Herd }
import ./manifest { Manifest }
import ./voucher_book { VoucherBook }

table Paper | title: Str {
  calendar  | "Calendar"
  herd      | "Herd"
  flights   | "Flights"
  vouchers  | "Vouchers"
  accounts  | "Accounts"
}

pub view Desk() {
  var open = Paper.calendar

  <div class="desk">
    <tabs.Tabs
      id="desk"
      aria-label="Desk"
      items={Paper.all}
      selected={@open}
      on.select={@open = value}
    >
      view label(paper) { {paper.title} }
    </tabs.Tabs>
    <tabs.Panel id="desk">
      match @open {
        :calendar => <Calendar/>
        :herd => <Herd/>
        :flights => <Manifest/>
        :vouchers => <div class="panel books"><VoucherBook/></div>
        :accounts => <div class="panel books accounts"><Accounts/></div>
      }
    </tabs.Panel>
  </div>
}
