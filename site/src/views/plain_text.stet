// Text that has been read. Nothing in it is dimmed, so a link always lands on a legible sentence.
import ../rules/article { Body }
import ./placed { EndPrint, Placed }

pub view PlainText(body: Body, spotlight: Int?) {
  for paragraph in body.paragraphs {
    <p class="copy">
      for i in paragraph.start..paragraph.end {
        <Placed body={body} position={i} spotlight={spotlight}>
          view words(run) { <span>{run.text(body.sentences[i])}</span> }
        </Placed>
      }
    </p>
  }
  <EndPrint body={body}/>
}
