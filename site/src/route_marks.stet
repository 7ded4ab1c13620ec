// A row of marks in her buttons' colors, one for each press.
import icons { Icon }
import ../../share/route { Side }

pub fn presses_text(count: Int) -> Text { count.with_noun("press", "presses") }

pub view RouteMarks(route: [Side]) {
  <span class="marks" role="img" aria-label={route.map(side => side.name).join(", ")}>
    for i, side in route key i { <span class="mark {side.name}"><Arrow side={side}/></span> }
  </span>
}

pub view Arrow(side: Side) {
  <Icon name={if side is :left { icons.arrow_left } else { icons.arrow_right }}/>
}
