// Puts an article's small print where it stands among the sentences.
import ../rules/article { Body, Run }
import ./spotlight { Spotlight }

// A sentence, with any small print that's before it or inside it. `words` draws the rest.
pub view Placed(body: Body, position: Int, spotlight: Int?, words: view(Run)) {
  <PrintAt body={body} position={position} word={0}/>
  <Spotlight is_on={spotlight == position}>
    for run in body.runs(position) {
      if run.start > 0 {
        " " <PrintAt body={body} position={position} word={run.start}/>
      }
      words(run)
    }
  </Spotlight>
  " "
}

// The small print that's after the last sentence.
pub view EndPrint(body: Body) {
  position = body.sentences.size

  if body.small_print_at(position, 0).is_empty() { return }

  <p class="copy"><PrintAt body={body} position={position} word={0}/></p>
}

view PrintAt(body: Body, position: Int, word: Int) {
  for i, it in body.small_print_at(position, word) key i {
    <small class="small-print" class.apart={it.kind != :dateline}>{it.text}</small>
    " "
  }
}
