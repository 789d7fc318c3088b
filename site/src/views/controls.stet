// The forecast, and the buttons that move time on.
import icons { Icon }
import ../rules/advice { advise }
import ../rules/dates { month_and_week }
import ../rules/reporter { reporter_weight }
import ../rules/weather { Spell, forecast }
import ../session

pub view Controls() {
  live hint = advise(session.company, session.estimate)

  <section class="panel" aria-label="The coming weekends">
    <ol class="forecast" aria-label="Forecast">
      for coming in forecast(session.company.almanac, session.company.week) {
        <li class.certain={coming.is_certain}>
          <small>{month_and_week(coming.week)}</small>
          <SpellIcon spell={coming.spell}/>
          <span>
            if coming.is_certain { "{coming.spell.title}" } else { "{coming.spell.title}?" }
          </span>
        </li>
      }
    </ol>
    <div class="buttons">
      <button class="primary" on.click={session.play(:fly)}>"Fly the weekend"</button>
      <button on.click={session.run_or_pause()}>
        if session.is_running {
          <Icon name={icons.pause}/>"Pause"
        } else {
          <Icon name={icons.fast_forward}/>"Run"
        }
      </button>
    </div>
    <p class="advice" class.danger={@hint.is_warning} role="status">
      {@hint.in_full(session.company, session.estimate)}
    </p>
    <Invitation/>
  </section>
}

view Invitation() {
  is_invited = session.company.is_reporter_invited

  if is_invited or session.company.has_invitation_left() {
    <div class="invitation">
      <button disabled={is_invited} on.click={session.play(:invite_reporter)}>
        <Icon name={icons.newspaper}/>
        if is_invited { "Reporter invited" } else { "Invite the reporter" }
      </button>
      <small class="muted">"Rides in the next basket with {reporter_weight} kg to spare."</small>
    </div>
  }
}

view SpellIcon(spell: Spell) {
  match spell {
    :settled => <Icon name={icons.sun} class="spell settled"/>
    :breezy => <Icon name={icons.wind} class="spell breezy"/>
    :wet => <Icon name={icons.cloud_rain} class="spell wet"/>
  }
}
