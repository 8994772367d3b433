// Layers of countryside, each of which repeats along the ride. They're in the drawing's units, with
// the ground at y = 0.
import markup

// No picture shows more than this on either side of the horse.
const half_view = 3000

// Each layer repeats after this far.
pub const hills_period = 6000
pub const fence_period = 1100
pub const ground_period = 2300

// A strip begins below its pattern's top edge, where the next tile's colors would bleed in. It's a
// path, since a browser would cut a long ride's rectangle short.
fn strip(length: Int, top: Int, height: Int) -> Html {
  "<path d='M{-half_view} {top}H{length + half_view}V{top + height}H{-half_view}Z'/>"
}

// Each of these is long enough for a camera that moves on by `length`.
pub fn hills(length: Int) -> Html {
  """
    <pattern id='hills' patternUnits='userSpaceOnUse' y='-1000' width='{hills_period}' height='1000'>
    <path fill='#c5dbdc' d='M0 420C500 420 700 200 1300 200S2100 450 2800 450 3600 290 4300 290
      5400 420 6000 420V1000H0Z'/>
    <path fill='#bdd6b4' d='M0 560C700 560 1100 660 1900 660S2900 500 3600 500 4400 630 5000 630
      5600 560 6000 560V1000H0Z'/>
    </pattern>
    <g fill='url(#hills)'>{strip(length, -900, 900)}</g>
    """
}

pub fn fence(length: Int) -> Html {
  """
    <pattern id='fence' patternUnits='userSpaceOnUse' y='-500' width='{fence_period}' height='500'>
    <path fill='#cde0ae' d='M0 290H1100V500H0Z'/>
    <path fill='#f6f4ea' d='M0 60H1100V84H0ZM0 170H1100V194H0ZM530 20H566V330H530Z'/>
    </pattern>
    <g fill='url(#fence)'>{strip(length, -490, 490)}</g>
    """
}

pub fn ground(length: Int) -> Html { "{ground_pattern()}\n{ground_strip(length)}" }

// A file needs the pattern once, however many strips it has.
pub fn ground_strip(length: Int) -> Html { "<g fill='url(#ground)'>{strip(length, -70, 300)}</g>" }

// The pebbles are spaced unevenly, so that they don't seem to run backward at a gallop.
pub fn ground_pattern() -> Html {
  """
    <pattern id='ground' patternUnits='userSpaceOnUse' y='-80' width='{ground_period}' height='320'>
    <path fill='#e6d3a8' d='M0 0H2300V320H0Z'/>
    <path stroke='#c2a874' stroke-width='12' stroke-linecap='round' d='M60 96h30m170 60h14m120-118h22
      m90 62h44m210 74h18m70-82h12m160-52h36m130 96h50m150-40h16m190 78h28m60-134h14m140 58h40
      m170 46h16m110-54h22'/>
    </pattern>
    """
}
