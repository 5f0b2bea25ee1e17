// Puts the whole SVG together.
import ./analysis { Analysis }
import ./drawing { Page }
import ./overview
import ./recording { Recording }
import ./wording

pub fn draw(recording: Recording, analysis: Analysis) -> Text {
  var page = Page {}
  page.write("title", 24.0, wording.headline(recording, analysis))
  page.write("note", 24.0, wording.comparison(recording, analysis))
  overview.draw(edit page, recording, analysis)
  page.svg()
}
