// The form for adding or editing an article of her own.
import text_search
import widgets/combobox
import ../clippings
import ../rules/clipping { Refusal }
import ../rules/details { Details, Fault, Field, is_same_story }

// `refusal` is why the last try wasn't saved, and `children` are the buttons.
pub view ArticleForm(
  details: Details,
  refusal: Refusal?,
  on.edit: Details,
  on.save,
  children: view(),
) {
  live stories = offered(clipping.stories(clippings.all), details.tidied().story)

  fn set(field: Field, value: Str) { on.edit(details.having(field, value)) }

  // Faults aren't pointed out until she has tried to save.
  fn fault(field: Field) -> Fault? {
    if refusal is none { none } else { details.tidied().fault(field) }
  }

  // No field has a `maxlength`, since that would cut what she pastes without telling her.
  <form novalidate on.submit={on.save()}>
    <div class="pair">
      <div class="field">
        <label for="story">"Story"</label>
        <combobox.Combobox
          id="story"
          aria-invalid={fault(:story) is not none}
          text={details.story}
          options={@stories}
          on.input={set(:story, value)}
          on.pick={set(:story, value)}
        >
          view row(story) { {story} }
        </combobox.Combobox>
      </div>
      <label>
        "Outlet"
        <input
          id="outlet"
          aria-invalid={fault(:outlet) is not none}
          value={details.outlet}
          on.input={set(:outlet, value)}
        />
      </label>
    </div>
    <label>
      "Headline"
      <input
        aria-invalid={fault(:headline) is not none}
        value={details.headline}
        on.input={set(:headline, value)}
      />
    </label>
    <div class="pair">
      <label>
        "Date"
        <input
          type="date"
          aria-invalid={fault(:date) is not none}
          value={details.date}
          on.input={set(:date, value)}
        />
      </label>
      <label>
        "Time"
        <input
          type="time"
          aria-invalid={fault(:time) is not none}
          value={details.time}
          on.input={set(:time, value)}
        />
      </label>
    </div>
    <label>
      "Text"
      <textarea
        aria-invalid={fault(:text) is not none}
        value={details.text}
        on.input={set(:text, value)}
      ></textarea>
    </label>
    <div class="refusal" role="alert">
      if refusal is some(why) and reason(why) is some(words) { <p>{words}</p> }
      for field in Field.all {
        if fault(field) is some(found) { <p>{complaint(field, found)}</p> }
      }
    </div>
    <footer>children()</footer>
  </form>
}

// Once the field holds a whole name, they're all offered again, so that she can choose another.
fn offered(stories: [Text], typed: Str) -> List<Text> {
  is_whole = stories.any(story => is_same_story(story, typed))
  stories.filter(story => is_whole or text_search.contains(story, typed))
}

table reason(refusal: Refusal) -> Str? {
  :invalid => none  // Each field's own fault says it better.
  :full    => "You already have 50 articles, which is the limit. Remove one to make room."
  :unsaved => "This browser couldn’t save it. Its storage may be full, or turned off."
  :gone    => "This article is gone, since it was removed in another tab. Nothing was saved."
  :changed => "Another tab has just changed this article, so nothing was saved. Try again."
}

fn complaint(field: Field, fault: Fault) -> Text {
  match fault {
    :missing => "The {field.name} is needed."
    :malformed => "The {field.name} isn’t valid."
    :too_long(characters) => "The {field.name} has {characters.with_commas()} characters, and the limit is {field.most_characters.with_commas()}."
  }
}
