// Text that has been read. Nothing in it is dimmed, so a link always lands on a legible sentence.
import ../rules/article { Body }
import ./spotlight { Spotlight }

pub view PlainText(body: Body, spotlight: Int?) {
  for paragraph in body.paragraphs {
    <p class="copy">
      for i in paragraph.start..paragraph.end {
        <Spotlight is_on={spotlight == i}>{body.sentences[i].text}</Spotlight>
        " "
      }
    </p>
  }
}
