// Puts the whole SVG file together.
import markup
import ./cards
import ./diagram
import ./layout
import ./survey { Survey }

const style: Html = embed "style.html"
const margin = 28

pub fn svg(known: Survey) -> Text {
  faces = cards.describe(known)
  drawn = layout.arrange(known, faces)
  width = drawn.width + 2 * margin
  height = drawn.height + 2 * margin
  page: Html = """
    <svg xmlns="http://www.w3.org/2000/svg" width="{width}" height="{height}" viewBox="0 0 {width} {height}">
    {style}<rect width="{width}" height="{height}" fill="#fff"/>
    <g transform="translate({margin} {margin})">
    {diagram.draw(known, faces, drawn)}</g>
    </svg>

    """
  page.xml()
}
