// How minutes, places, dates and people are put, so that every screen puts them the same way.
import icons { Icon }
import locale
import time
import ../../src/cards { Person, Status }
import ../../src/sharing { Place }

pub fn span(minutes: Int) -> Text {
  match (minutes / 60, minutes % 60) {
    (0, rest) => "{rest} min"
    (hours, 0) => "{hours} h"
    (hours, rest) => "{hours} h {rest} min"
  }
}

expect [0, 59, 60, 135].map(span) == ["0 min", "59 min", "1 h", "2 h 15 min"]

pub table place_name(place: Place) -> Str {
  :anywhere  => "From anywhere"
  :in_person => "In person"
}

fn name_or_you(person: Person) -> Text {
  if person.is_me { "you" } else { person.name }
}

pub fn status_text(status: Status) -> Text {
  match status {
    :unclaimed => "Needs a volunteer"
    :suggested(person) => "Suggested for {name_or_you(person)}"
    :accepted(person) => "Accepted by {name_or_you(person)}"
    :done(person, _, _) => "Done by {name_or_you(person)}"
  }
}

pub view PlaceIcon(place: Place) {
  <Icon name={if place is :in_person { icons.house } else { icons.phone }}/>
}

pub view Terms(place: Place, minutes: Int) {
  <span class="terms {place.name}">"{place_name(place)} · {span(minutes)}"</span>
}

var today = locale.local_date(Clock.now())

// A tab may be left open overnight.
task follow_the_date {
  loop {
    @today = locale.local_date(Clock.now())
    await sleep(10m)
  }
}

pub view DueDate(due: time.Date?) {
  day = due else return
  now = @today else day
  written = locale.date(day, if day.year == now.year { :month_and_day } else { :medium })

  if day < now {
    <span class="badge danger due">"Was needed by {written}"</span>
  } else if day == now {
    <span class="badge warning due">"Needed today"</span>
  } else {
    <span class="badge due">"Needed by {written}"</span>
  }
}

pub view FromRoutine() { <span class="badge from-routine">"From a routine"</span> }
