// One morning at the launch field, with each balloon aloft or asleep on the grass.
import ../art/animals { Envelope }
import ../art/craft { Basket }
import ../art/landscape { Gusts, Hills, Rain, Sky, Windsock }
import ../rules/balloons { Balloon }
import ../rules/dates { Day, Month, month_of }
import ../rules/weather { Morning }

// How a balloon is drawn. `news` is what its tip says of it.
pub data Pose { key balloon: Balloon, is_aloft: Bool, passengers: Size, news: Text }

pub view Scene(morning: Morning, poses: [Pose], caption: Str) {
  <figure class="scene {season_class(month_of(morning.week))}" class.wet={morning.is_wet}>
    <svg viewBox="0 0 480 300" role="img" aria-label="The launch field on {morning.day.title}">
      // Sunday's valley is mirrored, so that two fine mornings don't look the same.
      <g transform={if morning.day is :sunday { "matrix(-1 0 0 1 480 0)" } else { "scale(1)" }}>
        <Sky morning={morning}/>
        <Hills/>
      </g>
      if morning.wind > 7 { <Gusts/> }
      <Windsock wind={morning.wind}/>
      for index, pose in poses {
        <Craft pose={pose} index={index} herd_size={poses.size} day={morning.day}/>
      }
      if morning.is_wet { <Rain/> }
    </svg>
    <figcaption>
      <span class="conditions">
        <b>{morning.day.title}</b>
        " {morning.wind} kn · {morning.temperature}°C"
      </span>
      <b class="result">{caption}</b>
    </figcaption>
  </figure>
}

// A larger herd is drawn smaller, and at two heights, so that neighbors don't hide each other.
view Craft(pose: Pose, index: Size, herd_size: Size, day: Day) {
  row = F64((index + Int(day)) % 2)
  full_size = 3.6 / (F64(herd_size) * 0.6 + 2.9)
  size = if pose.is_aloft { full_size } else { full_size * 0.66 }
  x = 40.0 + 412.0 * (F64(index) + 0.5) / F64(herd_size)
  y = if pose.is_aloft {
    22.0 + 76.0 * size + row * (140.0 - 110.0 * size)
  } else {
    290.0 - 72.0 * size - row * 22.0
  }

  <g class="craft" class.aloft={pose.is_aloft} style.translate="{x}px {y}px" style.scale={size}>
    <title>"{pose.balloon.title}: {pose.news}"</title>
    <g class="sway" style.animation-delay="{-700 * index}ms">
      if pose.is_aloft { <Basket passengers={pose.passengers}/> }
      <Envelope balloon={pose.balloon} is_asleep={not pose.is_aloft}/>
    </g>
  </g>
}

table season_class(month: Month) -> Literal {
  :march or :april or :may            => "spring"
  :june or :july or :august           => "summer"
  :september or :october or :november => "autumn"
  :december or :january or :february  => "winter"
}
