// Text that has been read. Nothing in it is dimmed, so a link always lands on a legible sentence.
import ../rules/article { Body }

pub view PlainText(body: Body, spotlight: Int?) {
  task show_spotlight {
    run while spotlight is some(position) and 0 <= position < body.sentences.size
    restart on spotlight

    Window.focus("spotlight")
  }

  for paragraph in body.paragraphs {
    <p class="copy">
      for i in paragraph.start..paragraph.end {
        text = body.sentences[i].text
        if spotlight == i { <span id="spotlight" tabindex="-1">{text}</span> } else { {text} }
        " "
      }
    </p>
  }
}
