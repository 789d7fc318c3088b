import widgets/tabs
import ./calendar { Calendar }
import ./herd { Herd }
import ./manifest { Manifest }

table Paper | title: Str {
  calendar  | "Calendar"
  herd      | "Herd"
  flights   | "Flights"
}

pub view Desk() {
  var open = Paper.calendar

  <div class="desk">
    <tabs.Tabs
      id="desk"
      aria-label="Desk"
      items={Paper.all}
      selected={@open}
      on.select={@open = value}
    >
      view label(paper) { {paper.title} }
    </tabs.Tabs>
    <tabs.Panel id="desk">
      match @open {
        :calendar => <Calendar/>
        :herd => <Herd/>
        :flights => <Manifest/>
      }
    </tabs.Panel>
  </div>
}
