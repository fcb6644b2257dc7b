// An SVG image that's filled from the top down, and grows to fit what's put on it.
import markup
import ./layout { margin, text_width }

const style: Html = embed "style.html"

// Each is a class in style.html.
pub table Line | font_size: Int | height: Int {
  title        | 24             | 20
  subheading   | 18             | 48
  summary      | 14             | 22
  warning      | 13             | 20
}

pub type Page { parts: List<Html>, pub readonly bottom: Int, right: Int }

pub fn Page.new(right: Int) -> Page { Page { parts: [], bottom: margin, right } }

// What's added later is drawn on top. A background takes up no height.
pub fn Page.add(edit self, take part: Html, height: Int = 0) {
  @parts.push(part)
  @bottom += height
}

pub fn Page.add_space(edit self, height: Int) { @bottom += height }

pub fn Page.widen_to(edit self, right: Int) { @right = max(@right, right) }

pub fn Page.add_line(edit self, line: Line, text: Str) {
  baseline = @bottom + line.height
  @add("<text class='{line.name}' x='{margin}' y='{baseline}'>{text}</text>\n", line.height)
  @widen_to(margin + text_width(text, line.font_size))
}

pub fn Page.svg(self, title: Str) -> Text {
  width = @right + margin
  height = @bottom + margin
  image: Html = """
    <svg xmlns="http://www.w3.org/2000/svg" width="{width}" height="{height}" viewBox="0 0 {width} {height}">
    <title>{title}</title>
    {style}<rect class="paper" width="{width}" height="{height}"/>
    {@parts}</svg>

    """

  image.xml()
}
