// The whole SVG file.
import markup
import ./footfall_bar { width }
import ./planner
import ./scene { Scene }

pub fn draw(scene: Scene) -> Text {
  plan = planner.plan(scene)
  height = footfall_bar.height
  picture: Html = """
    <svg xmlns='http://www.w3.org/2000/svg' viewBox='0 0 {width} {height}' font-family='sans-serif'>
    <title>A horse changing gait</title>
    {footfall_bar.draw(scene, plan)}
    </svg>
    """

  picture.xml() + "\n"
}
