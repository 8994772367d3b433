// The whole SVG file.
import markup
import ./footfall_bar { Bar, width }
import ./planner
import ./scene { Scene }
import ./stage

pub fn draw(scene: Scene) -> Text {
  plan = planner.plan(scene)
  height = stage.height + footfall_bar.height
  picture: Html = """
    <svg xmlns='http://www.w3.org/2000/svg' viewBox='0 0 {width} {height}' font-family='sans-serif'>
    <title>A horse changing gait</title>
    <clipPath id='frame'><rect width='{width}' height='{height}'/></clipPath>
    <g clip-path='url(#frame)'>
    {stage.draw(scene, plan)}
    <g transform='translate(0 {stage.height})'>{Bar(scene, plan).draw()}</g>
    </g>
    </svg>
    """

  picture.xml() + "\n"
}
