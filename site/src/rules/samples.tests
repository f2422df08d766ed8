import ./article { Article, Body }
import ./clipping { Clipping }
import ./details { Details }
import ./ranking

pub fn sample(id: Str, text: Str, filed: Str = "09:00", topic: Str = "Bridge") -> Article {
  Article {
    id,
    text_id: id,
    topic,
    outlet: "The {id}",
    filed,
    headline: "News from {id}",
    body: Body(text),
  }
}

// Whether all of `text` is dimmed for someone who has read `seen`, however the two are split.
pub fn is_hidden(text: Str, seen: Str) -> Bool {
  ranking.assess(sample("next", text), [sample("seen", seen)]).new_count() == 0
}

pub fn are_both_shown(a: Str, b: Str) -> Bool { not is_hidden(a, b) and not is_hidden(b, a) }

// Generated articles are built from these few parts, so that their sentences often nearly match.
pub type Subject = bridge | tunnel
pub type Count = Int where 1 <= it <= 3
pub data Line { subject: Subject, count: Count, is_negated: Bool }

pub fn Line.text(self) -> Text {
  verb = if @is_negated { "will not open" } else { "will open" }
  "The {@subject.name} {verb} in {@count} days."
}

pub fn generated(drafts: [List<Line>]) -> List<Article> {
  List.filled_by(drafts.size, i => sample("{i}", drafts[i].map(line => line.text()).join(" ")))
}

// The headline of Port Averil's first article, the wire report that most outlets copy.
pub const bridge_headline = "Kestrel Bridge closed after 14 cracks are found"

pub const derailed = "A train derailed outside Holbeck on Monday, injuring 34 people."

pub const fire = "A fire broke out at the old mill on Monday night."

// Three reports of one story, as a reader would type them in.
pub const mill_a = Details {
  story: "Mill fire",
  outlet: "Wire",
  headline: "Fire at the mill",
  date: "2027-01-04",
  time: "23:40",
  text: "{fire} Crews rescued 12 people from the building. The road is open.",
}

pub const mill_b = Details {
  story: "Mill fire",
  outlet: "Herald",
  headline: "Mill fire latest",
  date: "2027-01-05",
  time: "06:10",
  text: "{fire} Crews rescued 15 people from the building. The road is not open.",
}

pub const mill_c = Details {
  story: "Mill fire",
  outlet: "Post",
  headline: "Twelve saved",
  date: "2027-01-05",
  time: "09:00",
  text: "{fire} Crews rescued twelve people from the building.",
}

// The clippings that adding these one after another would make.
pub fn clipped(all: [Details]) -> List<Clipping> {
  var own = List<Clipping>()
  for i, details in all { own.push(clipping.added(details, own, "{i}")) }
  own
}

// A sentence of eight words for each room.
pub fn searched(first_room: Int, last_room: Int) -> Details {
  rooms = List.filled_by(last_room - first_room + 1, i => first_room + i)
  text = rooms.map(room => "Crews searched room {room} of the old mill.").join(" ")
  Details { ..mill_a, headline: "Rooms {first_room} to {last_room}", text }
}

// `filed` is a day in January 2027 and a time, such as "04 21:30".
pub fn report(story: Str, outlet: Str, filed: Str, text: Str) -> Details {
  (day, some(time)) = filed.cut(' ') else panic("it has a day and a time")
  Details { story, outlet, headline: "{outlet} reports", date: "2027-01-{day}", time, text }
}
