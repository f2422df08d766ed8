// What she types about an article of her own, and what can be wrong with it.
import json { Json }
import time
import unicode

pub table Field | label: Str | most_characters: Int {
  story         | "Story"    | 40
  outlet        | "Outlet"   | 40
  headline      | "Headline" | 200
  date          | "Date"     | 10
  time          | "Time"     | 5
  text          | "Text"     | 20_000
}

// The date and time are as a browser's fields give them, such as "2027-01-05" and "06:10".
pub data Details {
  story: Text = "",
  outlet: Text = "",
  headline: Text = "",
  date: Text = "",
  time: Text = "",
  text: Text = "",
}

pub Details is Json

pub fn Details.get(self, field: Field) -> Str {
  match field {
    :story => @story
    :outlet => @outlet
    :headline => @headline
    :date => @date
    :time => @time
    :text => @text
  }
}

pub fn Details.having(self, field: Field, value: Str) -> Details {
  claim every other: Field {
    result.get(other) == if other == field { value } else { @get(other) }
  }

  match field {
    :story => Details { ..self, story: value }
    :outlet => Details { ..self, outlet: value }
    :headline => Details { ..self, headline: value }
    :date => Details { ..self, date: value }
    :time => Details { ..self, time: value }
    :text => Details { ..self, text: value }
  }
}

// The same without stray spaces in its names. The text is kept exactly as she gave it.
pub fn Details.tidied(self) -> Details {
  Details {
    ..self,
    story: unicode.words(@story).join(" "),
    outlet: unicode.words(@outlet).join(" "),
    headline: unicode.words(@headline).join(" "),
  }
}

// Two names are the same story if they differ only in capitals or spacing.
pub fn is_same_story(a: Str, b: Str) -> Bool {
  unicode.name_key(unicode.words(a).join("")) == unicode.name_key(unicode.words(b).join(""))
}

pub type Fault = missing | malformed | too_long(characters: Int)

pub fn Details.fault(self, field: Field) -> Fault? {
  value = @get(field)
  if unicode.trim(value).is_empty() { return :missing }
  if field == :date and time.Date.parse(value) is none { return :malformed }
  if field == :time and time.TimeOfDay.parse(value) is none { return :malformed }
  if value.char_count() > field.most_characters { return :too_long(value.char_count()) }
  none
}

pub fn Details.is_valid(self) -> Bool {
  claim result
    == (Field.all.all(field => not unicode.trim(@get(field)).is_empty())
      and @story.char_count() <= 40
      and @outlet.char_count() <= 40
      and @headline.char_count() <= 200
      and @text.char_count() <= 20_000
      and (time.Date.parse(@date) is not none and @date.char_count() <= 10)
      and (time.TimeOfDay.parse(@time) is not none and @time.char_count() <= 5))

  Field.all.all(field => @fault(field) is none)
}
